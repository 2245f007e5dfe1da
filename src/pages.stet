// The two parts in which an issue is printed. Each has only what's on its pages.
import server/backend { Staff }
import ../share/clues { Clues }
import ../share/house_rules { Stars }
import ../share/picture { Picture }
import ./issue { Issue }
import ./issues { saved_issue }
import ./lineup { grade_at, is_credit }
import ./state { State }

pub data Heading { issue: Int, is_final: Bool }

fn Heading.of(saved: Issue) -> Heading {
  Heading { issue: saved.number, is_final: saved.is_printed() }
}

// A puzzle as readers get it. It has no stars if it gets stuck.
pub data Teaser { key number: Int, author: Text, stars: Stars?, clues: Clues }
pub data PuzzlePages { heading: Heading, teasers: List<Teaser> }

export query puzzles(_: Staff, db: State, id: Text) -> PuzzlePages {
  // Once it has gone to press, nothing here comes from anywhere but the issue's own row.
  claim if succeeds {
    db.issues.row(id) is some(stored)
      and result.heading == Heading { issue: stored.number, is_final: stored.imprints is not none }
      and result.teasers.size == stored.features.size
      and every at, feature in stored.features {
        teaser = result.teasers[at]
        teaser.number == at + 1
          and is_credit(db, stored, at, teaser.author)
          and teaser.clues == Clues.of(feature.design.picture)
          and match grade_at(db, stored, at) {
            :solved(_, stars) => teaser.stars == stars
            :stuck(_) => teaser.stars is none
          }
      }
  }

  saved = saved_issue(db, id)
  teasers = lineup.of(db, saved).map(slot => Teaser {
    number: slot.number,
    author: slot.credit,
    stars: if slot.grade() is :solved(_, stars) { stars } else { none },
    clues: Clues.of(slot.design.picture),
  })

  PuzzlePages { heading: Heading.of(saved), teasers }
}

pub data Answer { key number: Int, title: Text, author: Text, picture: Picture }
pub data AnswerPages { heading: Heading, answers: List<Answer> }

export query answers(_: Staff, db: State, id: Text) -> AnswerPages {
  claim if succeeds {
    db.issues.row(id) is some(stored)
      and result.heading == Heading { issue: stored.number, is_final: stored.imprints is not none }
      and result.answers.size == stored.features.size
      and every at, feature in stored.features {
        answer = result.answers[at]
        answer.number == at + 1
          and is_credit(db, stored, at, answer.author)
          and (answer.title, answer.picture) == (feature.design.title, feature.design.picture)
      }
  }

  saved = saved_issue(db, id)
  in_order = lineup.of(db, saved).map(slot => Answer {
    number: slot.number,
    title: slot.design.title,
    author: slot.credit,
    picture: slot.design.picture,
  })

  AnswerPages { heading: Heading.of(saved), answers: in_order }
}
