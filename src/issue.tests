// Scenes in which editors choose an issue's puzzles.
import tasks
import test_tabs { css }
import server/scenarios { becomes_true }
import ../share/house_rules { scoring }
import ../share/samples { gate, plus, stair }
import ./helpers {
  accepted, as_shown, change_rules, design, drafted, invited, joined, made_up, sending_back, sent,
  signed_in, started, stocked, titles_in,
}
import ./issues
import ./main { play }

with scenarios

test "an issue numbers its puzzles as they're added, and closes a gap" with test_tabs {
  play(() => {
    editor = signed_in("admin")
    stock = stocked(joined("ann"), editor)
    id = made_up(editor, 12, [stock.heart, stock.tee, stock.stair])
    editor.send(Server.issues.add(id, accepted(joined("bo"), editor, "Gate", gate)))
    tab = editor.open_tab("/issues")
    expect tab.texts(css("tbody td:nth-child(2)")) == ["4"]
    tab.click("Issue 12")
    tab.click("Take out Tee")
    expect tab.texts(css(".item")) == [
      "1 Heart 5 × 5, by ann ★☆☆☆☆ Gentle · 20 pts",
      "2 Stair 3 × 3, by ann ★☆☆☆☆ Gentle · 11 pts",
      "3 Gate 3 × 2, by bo ★☆☆☆☆ Gentle · 7 pts",
    ]
    expect tab.count(css(".item .thumbnail rect")) == 16 + 6 + 4
    expect editor.send(Server.issues.take_out(id, stock.tee)) fails e
      and e.message == "That puzzle isn't in this issue any more."
  })
}

test "an issue follows the house rules, counts its stars and flags what's stuck" with test_tabs {
  play(() => {
    editor = signed_in("admin")
    stock = stocked(joined("ann"), editor)
    id = made_up(editor, 12, [stock.stair, stock.block, stock.heart, stock.tee, stock.plus])
    tab = editor.open_tab("/issues/{id}")
    expect tab.texts(css(".star-counts b")) == ["5", "0", "0", "0", "0"]
    change_rules(editor, HouseRules { ..scoring(1, 2, 3), points_per_star: 4 })
    expect becomes_true(15s, () => tab.texts(css(".star-counts b")) == ["0", "1", "3", "0", "1"])

    change_rules(editor, scoring(none, 2, 3))
    expect becomes_true(15s, () => tab.texts(css(".star-counts .danger")) == ["Stuck 4"])
    expect tab.texts(css(".star-counts b")) == ["1", "0", "0", "0", "0", "4"]
    expect tab.texts(css(".item"))[0].contains("Stair 3 × 3, by ann Stuck")
  })
}

test "only an accepted puzzle can be added, and a draft is refused as if it were missing" {
  play(() => {
    (ann, editor) = (joined("ann"), signed_in("admin"))
    (id, returned) = (started(editor, 12), sent(ann, "Returned"))
    editor.send(sending_back(editor, returned, "Too plain"))
    for puzzle_id in [sent(ann, "Waiting"), returned, drafted(editor, "Own draft")] {
      expect editor.send(Server.issues.add(id, puzzle_id)) fails e
        and e.message == "Only an accepted puzzle can go in an issue."
    }

    for puzzle_id in [drafted(ann, "Secret"), "missing"] {
      expect editor.send(Server.issues.add(id, puzzle_id)) fails e
        and e.kind is :not_found
        and e.message == "That puzzle isn't here. It may have been withdrawn or deleted."
    }
  })
}

test "an issue takes a 100th puzzle, but not a 101st, even if they come together" {
  set_time_limit(2m)
  play(() => {
    (ann, editor) = (joined("ann"), signed_in("admin"))
    var ids = List<Text>()
    for width in 2..=15 {
      for height in 2..=width {
        ids.push(accepted(ann, editor, "Slab", "{"#".repeat(width)} ".repeat(height)))
      }
    }

    id = made_up(editor, 12, ids[..99])
    replies = simulate(only: [], () => {
      tasks.map(ids[99..101], puzzle_id => editor.post_call(Server.issues.add(id, puzzle_id)))
    })

    expect replies.map(reply => reply.status()).sorted() == [200, 400]
    expect editor.send(Server.issues.add(id, ids[101])) fails e
      and e.message == "An issue can have at most 100 puzzles."
    expect titles_in(editor, id).size == 100
  })
}

test "a picture that's in an issue can be accepted again, but not added until it's freed" {
  is_deleted = each(false, true)
  play(() => {
    (bo, editor) = (joined("bo"), signed_in("admin"))
    stock = stocked(joined("ann"), editor)
    (first, second) =
      (made_up(editor, 12, [stock.block, stock.tee, stock.stair]), started(editor, 13))
    twins = ["..# .## ###", ".... #... ##.. ###."].map(it => accepted(bo, editor, "Twin", it))
    for id in [first, second] {
      for puzzle_id in twins + [stock.stair] {
        expect editor.send(Server.issues.add(id, puzzle_id)) fails e
          and e.message == "That picture is already in issue 12, no. 3."
      }
    }

    editor.send(Server.issues.add(second, accepted(bo, editor, "Gate", gate)))
    if is_deleted {
      editor.send(Server.issues.delete(first, as_shown(editor, first)))
    } else {
      editor.send(Server.issues.take_out(first, stock.stair))
    }

    editor.send(Server.issues.add(second, twins[1]))
    expect titles_in(editor, second) == ["Gate", "Twin"]
  })
}

test "when two editors add the same picture at once, exactly one succeeds" {
  (racers, is_same_issue) = (each([0, 1], [1, 0]), each(false, true))
  play(() => {
    (editor, (colleague, _)) = (signed_in("admin"), invited("eri", :editor))
    heart_id = stocked(joined("ann"), editor).heart
    turned = accepted(joined("bo"), editor, "On its side", ".##.. ####. .#### ####. .##..")
    (first, second) = (started(editor, 12), started(editor, 13))
    simulate(only: [], () => {
      replies = tasks.map(racers, racer => match racer {
        0 => editor.post_call(Server.issues.add(first, turned))
        else => colleague.post_call(
          Server.issues.add(if is_same_issue { first } else { second }, heart_id)
        )
      })

      expect replies.map(reply => reply.status()).sorted() == [200, 400]
      expect replies.any(reply => reply.contains("already in issue"))
      expect (titles_in(editor, first) + titles_in(editor, second)).size == 1
    })
  })
}

test "an issue from an earlier release keeps its names just if it had gone to press" {
  (first, second) = (Feature("1", design("Plus", plus)), Feature("2", design("Stair", stair)))
  features: List<FeatureV1> = [
    FeatureV1 { puzzle_id: "1", design: first.design, author: "Bo", shape: first.shape },
    FeatureV1 { puzzle_id: "2", design: second.design, author: "Zelda", shape: second.shape },
  ]
  open = Issue { number: 12, features: [first, second] }
  expect Issue.upgrade(IssueV1 { number: 12, features }) == open

  printed = IssueV1 { number: 12, features, printed_grades: [:solved(8, 1), :solved(11, 1)] }
  expect Issue.upgrade(printed) == Issue {
    ..open,
    imprints: [
      Imprint { credit: "Bo", grade: :solved(8, 1) },
      Imprint { credit: "Zelda", grade: :solved(11, 1) },
    ],
  }
}
