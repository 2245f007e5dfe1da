// Scenes in which an editor prints an issue.
import test_tabs { BrowserTab, css }
import server/scenarios { becomes_true, kill, start }
import ../share/house_rules { scoring, usual_rules }
import ./helpers {
  accepted, change_rules, joined, made_up, send_to_press, signed_in, started, steep_rules, stocked,
}
import ./issues
import ./main { play }

with scenarios

// Returns the picture in this answer, as text.
fn answer_on(tab: BrowserTab, number: Int) -> Text {
  figure = "figure:nth-of-type({number})"
  (width, height) = (tab.count(css("{figure} .down")) - 1, tab.count(css("{figure} .across")) - 1)
  picture = Picture.drawn_by(width, height, (x, y) => {
    tab.count(css("{figure} rect[x='{x * 10}'][y='{y * 10}']")) == 1
  })

  "{picture}"
}

test "the puzzle pages give nothing away, and the answer pages have it all" with test_tabs {
  play(() => {
    editor = signed_in("admin")
    heart_id = stocked(joined("ann"), editor).heart
    id = made_up(editor, 12, [accepted(joined("bo"), editor, "Notch", "##. ### ###"), heart_id])
    puzzles = editor.open_tab("/issues/{id}/puzzles")
    expect puzzles.texts(css(".masthead")) == ["Issue 12 Not final Puzzles"]
    expect puzzles.texts(css("figcaption")) == ["1 By bo 3 × 3 ★☆☆☆☆", "2 By ann 5 × 5 ★☆☆☆☆"]
    expect puzzles.texts(css(".row-clue")) == ["2", "3", "3", "1 1", "5", "5", "3", "1"]
    expect puzzles.texts(css(".column-clue")) == ["3", "3", "2", "2", "4", "4", "4", "2"]
    expect puzzles.count(css(".sheet line")) == 8 + 12 and puzzles.count(css(".sheet rect")) == 0
    sent = "{puzzles.title()} {puzzles.screen()} {puzzles.received_text()}"
    for secret in ["Notch", "Heart", "##", "pts", "solved", "@example"] {
      expect not sent.contains(secret)
    }

    answers = editor.open_tab("/issues/{id}/answers")
    expect answers.texts(css(".masthead")) == ["Issue 12 Not final Answers"]
    expect answers.texts(css("figcaption")) == ["1 Notch By bo", "2 Heart By ann"]
    expect answer_on(answers, 1) == "##. ### ###"
    expect answer_on(answers, 2) == ".#.#. ##### ##### .###. ..#.."

    send_to_press(editor, id)
    expect becomes_true(15s, () => puzzles.texts(css(".masthead")) == ["Issue 12 Puzzles"])
    expect becomes_true(15s, () => answers.texts(css(".masthead")) == ["Issue 12 Answers"])
  })
}

test "the pages follow the house rules until they go to press, and then always read the same"
    with test_tabs {
  play(() => {
    editor = signed_in("admin")
    id = made_up(editor, 12, [stocked(joined("ann"), editor).stair])
    change_rules(editor, scoring(none, 2, 3))
    tab = editor.open_tab("/issues/{id}/puzzles")
    expect tab.texts(css("figcaption")) == ["1 By ann 3 × 3 Stuck"]
    change_rules(editor, steep_rules)
    send_to_press(editor, id)
    printed = (editor.send(Server.pages.puzzles(id)), editor.send(Server.pages.answers(id)))

    change_rules(editor, usual_rules)
    kill()
    start([])
    tab.reload()
    expect tab.texts(css("figcaption")) == ["1 By ann 3 × 3 ★★★☆☆"]
    expect (editor.send(Server.pages.puzzles(id)), editor.send(Server.pages.answers(id))) == printed
  })
}

test "every fifth line is heavy, and an empty line has the clue 0" with test_tabs {
  play(() => {
    editor = signed_in("admin")
    picture = "{"###########. ".repeat(5)}............"
    id = made_up(editor, 12, [accepted(joined("ann"), editor, "Slab", picture)])
    tab = editor.open_tab("/issues/{id}/puzzles")
    expect tab.texts(css(".row-clue")) == ["11", "11", "11", "11", "11", "0"]
    expect tab.has_text(css("figcaption"), "12 × 6")
    for part in ["puzzles", "answers"] {
      tab.visit("/issues/{id}/{part}")
      lines = List.filled_by(13, at => at)
      expect lines.filter(x => tab.count(css(".down.heavy[x1='{x * 10}']")) == 1) == [0, 5, 10, 12]
      expect lines.filter(y => tab.count(css(".across.heavy[y1='{y * 10}']")) == 1) == [0, 5, 6]
    }
  })
}

test "every page is headed, and has as many puzzles as fit it in their order" with test_tabs {
  play(() => {
    (ann, editor) = (joined("ann"), signed_in("admin"))
    heights = [2, 3, 4, 5, 6, 11, 16, 15, 12, 7, 8, 9, 10]
    id = made_up(editor, 7, heights.map(it => accepted(ann, editor, "Post", "## ".repeat(it))))
    tab = editor.open_tab("/issues/{id}/puzzles")
    expect List.filled_by(
      5,
      at => tab.texts(css(".sheet:nth-of-type({at + 1}) .numeral")).join(" "),
    ) == ["1 2 3 4", "5 6", "7", "8 9", "10 11 12 13"]
    expect tab.texts(css(".masthead")) == List.filled(5, Text("Issue 7 Not final Puzzles"))

    tab.visit("/issues/{id}/answers")
    expect tab.texts(css(".folio")) == ["1 / 2", "2 / 2"] and tab.count(css("figure")) == 13
    expect tab.texts(css(".sheet:nth-of-type(2) .numeral")) == ["13"]
    tab.visit("/issues/{started(editor, 8)}/answers")
    expect tab.texts(css(".masthead")) == ["Issue 8 Not final Answers"]
  })
}

test "a contributor is refused both sets of pages, even with a puzzle printed on them" {
  play(() => {
    (ann, editor) = (joined("ann"), signed_in("admin"))
    id = made_up(editor, 12, [stocked(ann, editor).heart])
    send_to_press(editor, id)
    expect ann.send(Server.pages.puzzles(id)) fails e and e.kind is :forbidden
    expect ann.send(Server.pages.answers(id)) fails e and e.kind is :forbidden
    expect ann.send(Server.issues.one(id)) fails e and e.kind is :forbidden
  })
}
