// The helpers that the test files in src/ share. Only `play` is elsewhere, in main.tests, and the
// pictures are in share/samples.tests.
//
// `Server.FILE.NAME(…)` makes the call that the page would. A client's `send` sends it and returns
// the result, or fails as it would on the page. `post_call` returns the whole reply.
import calls { Edit, ExportCall, Seen }
import test_tabs { BrowserTab, css }
import server/private_rows { Private }
import server/scenarios {
  Checkpoint, Reply, TestClient, anonymous, as_user, becomes_true, checkpoint, last_as_reply,
}
import ../share/grading { Grade }
import ../share/house_rules { HouseRules, scoring }
import ../share/joining { anyone_may_join }
import ../share/picture { sketch }
import ../share/samples { block, corner, heart, plus, stair, tee }
import ./account { UserName }
import ./authoring
import ./desk
import ./house
import ./issue { IssueNumber, Makeup }
import ./issues
import ./people
import ./puzzle { Design, Note, Puzzle, Status, Title }
import ./puzzles
import ./reset
import ./roles { Role }
import ./state { State }

// ## People

pub fn joined(name: Str, shown_as: Str? = none) -> TestClient {
  if not anyone_may_join { return invited(name).0 }
  since = checkpoint()
  _ = post_join(name, none, shown_as: shown_as)
  as_user(name).with_login(post_join(name, mailed_code(name, since), shown_as: shown_as))
}

pub fn post_join(name: Str, code: Text?, shown_as: Str? = none) -> Reply {
  anonymous()
    .post_call(Server.account.join(shown_as else name, "{name}@example.com", "a-password", code))
}

// Returns the code in the newest mail to them, which starts with that or with a link that ends in
// it.
pub fn mailed_code(name: Str, since: Checkpoint) -> Text {
  to_them: Text = "MAIL {name.lower_ascii()}@example.com"
  expect becomes_true(20s, () => not since.outgoing_calls(to_them).is_empty())
  line = copy last_as_reply(since.outgoing_calls(to_them)).body.lines()[0]
  Text(line.cut('#').1 else line)
}

// The settings in `play` add an admin, who is `signed_in("admin")`.
pub fn signed_in(name: Str) -> TestClient {
  signing_in = Server.account.sign_in("{name}@example.com", "a-password")
  as_user(name).with_login(anonymous().post_call(signing_in))
}

pub fn join_by_form(tab: BrowserTab, name: Str) {
  if not anyone_may_join {
    _ = invited(name)
    return sign_in_by_form(tab, name, "a-password")
  }

  tab.click("Create an account")
  tab.type("Email", "{name}@example.com")
  tab.type("Name", name)
  tab.type("Password", "a-password")
  since = checkpoint()
  tab.click("Join")
  tab.type("Code", mailed_code(name, since))
  tab.click("Join")
}

pub fn sign_in_by_form(tab: BrowserTab, name: Str, password: Str) {
  tab.type("Email", "{name}@example.com")
  tab.type("Password", password)
  tab.click("Sign in")
}

// Returns the code in the link that they're mailed.
pub fn invite(sender: TestClient, name: Str, role: Role = :contributor) -> Text {
  since = checkpoint()
  sender.send(Server.people.invite(name, "{name}@example.com", role))
  mailed_code(name, since)
}

pub fn accept_invitation(code: Str) {
  anonymous().send(Server.reset.set_password(code, "a-password"))
}

// Returns someone who has accepted the admin's invitation, and their account's id.
pub fn invited(name: Str, role: Role = :contributor) -> (TestClient, Text) {
  admin = signed_in("admin")
  accept_invitation(invite(admin, name, role))
  (signed_in(name), id_of(admin, name))
}

pub fn id_of(staff: TestClient, name: Str) -> Text {
  everyone = staff.send(Server.people.list())
  copy (everyone.first_where(it => it.email == "{name}@example.com") else panic("not listed")).id
}

pub fn rename(person: TestClient, name: UserName) { person.send(Server.account.change_name(name)) }

// Returns the editor Flo.
pub fn flo_joined() -> TestClient {
  (flo, _) = invited("flo", :editor)
  rename(flo, "Flo")
  flo
}

// ## Puzzles

pub fn design(title: Title, picture: Str) -> Design { Design { title, picture: sketch(picture) } }

// These two return the puzzle's id.
pub fn drafted(author: TestClient, title: Title, picture: Str = corner) -> Text {
  author.send(Server.authoring.create(design(title, picture)))
}

pub fn sent(author: TestClient, title: Title, picture: Str = corner) -> Text {
  id = drafted(author, title, picture)
  author.send(Server.authoring.send(id, Seen.of(1)))
  id
}

pub fn redraw(author: TestClient, id: Str, picture: Str) {
  was = author.send(Server.puzzles.one(id)).design
  _ = author.send(Server.authoring.revise(id, Edit.of(was, design(was.title, picture))))
}

// The one that was edited last comes first.
pub fn saved_designs(author: TestClient) -> List<Design> {
  author.send(Server.puzzles.mine(1)).puzzles.map(it => it.design)
}

// These two open the puzzle now, and return a call that can be sent later.
pub fn acceptance(editor: TestClient, id: Str, note: Note = "") -> ExportCall<()> {
  Server.desk.accept(id, Seen.of(editor.send(Server.puzzles.one(id)).version), note)
}

pub fn sending_back(editor: TestClient, id: Str, note: Note) -> ExportCall<()> {
  Server.desk.send_back(id, Seen.of(editor.send(Server.puzzles.one(id)).version), note)
}

// Returns the puzzle's id.
pub fn accepted(author: TestClient, editor: TestClient, title: Title, picture: Str) -> Text {
  id = sent(author, title, picture)
  editor.send(acceptance(editor, id))
  id
}

// The ids of Ann's accepted puzzles, whose scores are 11, 20, 8, 8 and 6.
pub data Stock { stair: Text, heart: Text, plus: Text, tee: Text, block: Text }

pub fn stocked(ann: TestClient, editor: TestClient) -> Stock {
  Stock {
    stair: accepted(ann, editor, "Stair", stair),
    heart: accepted(ann, editor, "Heart", heart),
    plus: accepted(ann, editor, "Plus", plus),
    tee: accepted(ann, editor, "Tee", tee),
    block: accepted(ann, editor, "Block", block),
  }
}

pub fn draft_many(author: TestClient, count: Size) -> List<Text> {
  List.filled_by(count, number => drafted(author, "No. {number}"))
}

pub const too_many_saved =
  "You can have at most 500 puzzles that aren't accepted. Delete one to make room."

// Ann's puzzles have the ids 0, 1 and so on, and the waiting ones come first.
pub fn holding(waiting_count: Int, draft_count: Int) -> State {
  var db = State {}
  for id in 0..waiting_count + draft_count {
    status = if id < waiting_count { Status.waiting } else { Status.draft }
    saved = Puzzle { design: design("Corner", corner), status, edited_at: Moment.epoch() }
    db.puzzles.put("{id}", Private("ann", saved))
  }

  db
}

// ## House rules

// These give Stair 29 points and three stars.
pub const steep_rules: HouseRules = HouseRules { ..scoring(1, 2, 9), points_per_star: 10 }

pub fn change_rules(editor: TestClient, new_rules: HouseRules) {
  _ = editor.send(Server.house.set_rules(Edit.of(editor.send(Server.house.rules()), new_rules)))
}

// ## Issues

// These two return the issue's id.
pub fn started(editor: TestClient, number: IssueNumber) -> Text {
  editor.send(Server.issues.start(number))
}

pub fn made_up(editor: TestClient, number: IssueNumber, puzzle_ids: [Text]) -> Text {
  id = started(editor, number)
  for puzzle_id in puzzle_ids { editor.send(Server.issues.add(id, puzzle_id)) }
  id
}

pub fn titles_in(editor: TestClient, id: Str) -> List<Text> {
  editor.send(Server.issues.one(id)).items.map(item => item.design.title)
}

// The issue as it is now, for a call that can be sent later.
pub fn as_shown(editor: TestClient, id: Str) -> Seen<Makeup> {
  Seen.of(editor.send(Server.issues.one(id)).makeup)
}

pub fn credits_as_shown(editor: TestClient, id: Str) -> Seen<List<Text>> {
  Seen.of(editor.send(Server.issues.one(id)).items.map(item => item.author))
}

pub fn send_to_press(editor: TestClient, id: Str) {
  editor.send(Server.issues.go_to_press(id, as_shown(editor, id), credits_as_shown(editor, id)))
}

// ## Screens

// Reads the grid back, with a word for each row. # is filled, x is blank, and a dot is neither.
pub fn grid_on(tab: BrowserTab) -> Text { read_grid(tab, [("is-filled", "#"), ("is-blank", "x")]) }

// The same, with a * for each square that has this class.
pub fn marked_on(tab: BrowserTab, class: Str) -> Text { read_grid(tab, [(class, "*")]) }

fn read_grid(tab: BrowserTab, symbols: [(Str, Str)]) -> Text {
  (width, height) = (tab.count(css(".column-clues li")), tab.count(css(".row-clues li")))
  rows = List.filled_by(height, y => List.filled_by(width, x => square_on(tab, x, y, symbols)))
  rows.map(row => row.join("")).join(" ")
}

fn square_on(tab: BrowserTab, x: Int, y: Int, symbols: [(Str, Str)]) -> Text {
  square = css(".puzzle .squares-row:nth-child({y + 1}) .square:nth-child({x + 1})")
  classes = tab.attribute(square, "class") else panic("every square has a class")
  for (class, symbol) in symbols {
    if classes.contains(class) { return symbol }
  }

  "."
}

// Reads a grade back from its card, or from the top of a proof.
pub fn grade_on(tab: BrowserTab) -> Grade {
  shown = tab.texts(css(".grade p, .masthead > span")).last() else panic("there's no grade")
  number = shown.words().list().filter_map(word => word.to_int())[0]
  if tab.count(css(".stars")) == 0 { return :stuck(number) }
  :solved(number, tab.texts(css(".stars"))[0].replace("☆", "").char_count())
}

// Whether the screen warns of a change, and so won't let the editor decide.
pub fn is_warned(tab: BrowserTab) -> Bool {
  has_warning = tab.screen().contains("since you opened")
  expect tab.is_disabled("Accept") == has_warning and tab.is_disabled("Send back") == has_warning
  has_warning
}

pub fn titles_on(tab: BrowserTab) -> List<Text> { tab.texts(css(".item a")) }

// Lifts a puzzle by its handle, presses these keys and puts it down.
pub fn move_by_keys(tab: BrowserTab, title: Str, keys: [Str]) {
  tab.press_in("Move {title}", "space")
  for key in keys { tab.press(key) }
  tab.press("space")
}

// ## Races

// Whether a model gives these replies, in some order, and then ends as the server did. A reply is a
// call and whether it went through, which is also what `apply` returns.
pub fn is_explained<Model: Copy, Call: Copy>(
  model: Model,
  replies: [(Call, Bool)],
  apply: fn(edit Model, Call) -> Bool,
  is_as_saved: fn(Model) -> Bool,
) -> Bool {
  if replies.is_empty() { return is_as_saved(model) }
  for at, (call, went_through) in replies {
    var next = copy model
    if apply(edit next, call) == went_through
        and is_explained(next, replies[..at] + replies[at + 1..], apply, is_as_saved) {
      return true
    }
  }

  false
}
