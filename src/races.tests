// Calls that cross on one waiting puzzle, compared with a plain model of NOTES.md.
import calls { Edit, Seen }
import random
import tasks
import server/scenarios { TestClient }
import ../share/grading { Grade }
import ../share/house_rules { HouseRules, scoring, usual_rules }
import ../share/samples { corner, slope }
import ./authoring
import ./desk
import ./helpers { design, is_explained, joined, sent, signed_in }
import ./house
import ./main { play }
import ./puzzle { Status, Version }
import ./puzzles

with scenarios

// All but `send_edited` come from a screen that shows the puzzle and the rules as they first were.
type Action =
  | accept
  | send_back
  | edit_design
  | withdraw
  | send
  | send_edited
  | delete
  | change_rules

const new_rules: HouseRules = scoring(10, 20, 55)
const opened: Version = Version { revision: 1, rules: usual_rules }

// The status is none once the puzzle has been deleted.
data Model {
  status: Status? = Status.waiting,
  is_edited: Bool = false,
  has_new_rules: Bool = false,
}

// Returns whether the action goes through.
fn Model.apply(edit self, action: Action) -> Bool {
  is_open = @status is some(:draft | :waiting | :returned)
  is_as_opened = @status is some(:waiting) and not @is_edited and not @has_new_rules
  match action {
    :accept if is_as_opened => @status = Status.accepted
    :send_back if is_as_opened => @status = Status.returned
    :edit_design if is_open and not @is_edited => {
      @is_edited = true
      if @status is some(:returned) { @status = Status.draft }
    }
    :withdraw if is_open => @status = Status.draft
    :send if is_open and not @is_edited => @status = Status.waiting
    :send_edited if is_open and @is_edited => @status = Status.waiting
    :delete if is_open and not @is_edited => @status = none
    :change_rules if not @has_new_rules => @has_new_rules = true
    else => return false
  }

  true
}

// Returns the status and grade that its author's list has to show.
fn Model.listing(self) -> (Status, Grade)? {
  status = try @status
  if @is_edited { return (status, Grade.stuck(4)) }
  (
    status,
    if @has_new_rules and status is not :accepted {
      Grade.solved(120, 3)
    } else {
      Grade.solved(7, 1)
    },
  )
}

fn post(action: Action, author: TestClient, editor: TestClient, id: Str) -> Bool {
  reply = match action {
    :accept => editor.post_call(Server.desk.accept(id, Seen.of(opened), ""))
    :send_back => editor.post_call(Server.desk.send_back(id, Seen.of(opened), "Too small"))
    :edit_design => author.post_call(
      Server.authoring.revise(id, Edit.of(design("Corner", corner), design("Corner", slope)))
    )
    :withdraw => author.post_call(Server.authoring.withdraw(id))
    :send => author.post_call(Server.authoring.send(id, Seen.of(1)))
    :send_edited => author.post_call(Server.authoring.send(id, Seen.of(2)))
    :delete => author.post_call(Server.authoring.delete(id, Seen.of(1)))
    :change_rules => editor.post_call(Server.house.set_rules(Edit.of(usual_rules, new_rules)))
  }

  expect reply.status() < 500
  reply.status() == 200
}

fn listing_of(author: TestClient) -> (Status, Grade)? {
  author.send(Server.puzzles.mine(1)).puzzles.first().map(it => (it.status, it.grade))
}

fn race(actions: [Action]) {
  play(() => {
    (ann, editor) = (joined("ann"), signed_in("admin"))
    id = sent(ann, "Corner")
    replies = simulate(only: [], () => {
      tasks.map(actions, action => (action, post(action, ann, editor, id)))
    })

    listing = listing_of(ann)
    expect is_explained(Model {}, replies, Model.apply, it => it.listing() == listing)
  })
}

test "any three calls, in any order, can come between opening a puzzle and accepting it" {
  set_time_limit(5m)
  actions = [each(Action.all), each(Action.all), each(Action.all), :accept]
  play(() => {
    (ann, editor) = (joined("ann"), signed_in("admin"))
    id = sent(ann, "Corner")
    var model = Model {}
    for action in actions {
      expect post(action, ann, editor, id) == model.apply(action)
      expect listing_of(ann) == model.listing()
    }
  })
}

test "an acceptance that races another call comes wholly before it or after it" {
  race([:accept, each(Action.all)])
}

test "when all the calls race, they end as if they had come in turn" (seed: u32) {
  set_time_limit(5m)
  var actions: List<Action> = Action.all, generator = random.new(seed)
  generator.shuffle(edit actions)
  race(actions)
}
