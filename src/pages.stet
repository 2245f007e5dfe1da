// The two parts in which an issue is printed. Each has only what's on its pages.
import server/backend { Staff }
import ../share/clues { Clues }
import ../share/house_rules { Stars }
import ../share/picture { Picture }
import ./issue { Issue }
import ./issues { credits, is_credit, saved_issue }
import ./state { State }

pub data Heading { issue: Int, is_final: Bool }

fn Heading.of(saved: Issue) -> Heading {
  Heading { issue: saved.number, is_final: saved.is_printed() }
}

// A puzzle as readers get it. It has no stars if it gets stuck.
pub data Teaser { key number: Int, author: Text, stars: Stars?, clues: Clues }
pub data PuzzlePages { heading: Heading, teasers: List<Teaser> }

export query puzzles(_: Staff, db: State, id: Text) -> PuzzlePages {
  // Once it has gone to press, nothing here comes from anywhere but the issue's own row.
  claim if succeeds {
    db.issues.row(id) is some(stored)
      and result.heading
        == Heading { issue: stored.number, is_final: stored.printed_grades is not none }
      and result.teasers.size == stored.features.size
      and every at, feature in stored.features {
        teaser = result.teasers[at]
        teaser.number == at + 1
          and is_credit(db, stored, feature, teaser.author)
          and teaser.clues == Clues.of(feature.design.picture)
          and match stored.grades(db.house_rules)[at] {
            :solved(_, stars) => teaser.stars == stars
            :stuck(_) => teaser.stars is none
          }
      }
  }

  saved = saved_issue(db, id)
  (grades, authors) = (saved.grades(db.house_rules), credits(db, saved))
  teasers = List.filled_by(saved.features.size, at => Teaser {
    number: at + 1,
    author: authors[at],
    stars: if grades[at] is :solved(_, stars) { stars } else { none },
    clues: Clues.of(saved.features[at].design.picture),
  })

  PuzzlePages { heading: Heading.of(saved), teasers }
}

pub data Answer { key number: Int, title: Text, author: Text, picture: Picture }
pub data AnswerPages { heading: Heading, answers: List<Answer> }

export query answers(_: Staff, db: State, id: Text) -> AnswerPages {
  claim if succeeds {
    db.issues.row(id) is some(stored)
      and result.heading
        == Heading { issue: stored.number, is_final: stored.printed_grades is not none }
      and result.answers.size == stored.features.size
      and every at, feature in stored.features {
        answer = result.answers[at]
        answer.number == at + 1
          and is_credit(db, stored, feature, answer.author)
          and (answer.title, answer.picture) == (feature.design.title, feature.design.picture)
      }
  }

  saved = saved_issue(db, id)
  authors = credits(db, saved)
  in_order = List.filled_by(saved.features.size, at => Answer {
    number: at + 1,
    title: saved.features[at].design.title,
    author: authors[at],
    picture: saved.features[at].design.picture,
  })

  AnswerPages { heading: Heading.of(saved), answers: in_order }
}
