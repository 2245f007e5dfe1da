// Editors at work on two issues, from screens that may be out of date, compared with a plain model
// of NOTES.md.
import calls { Edit, Seen }
import random
import tasks
import server/scenarios { TestClient }
import ../share/grading { Grade, grade }
import ../share/house_rules { HouseRules, scoring, usual_rules }
import ../share/picture { sketch }
import ../share/samples
import ./account { UserName }
import ./helpers {
  accepted, change_rules, is_explained, joined, rename, signed_in, started, steep_rules,
}
import ./house
import ./issue { IssueNumber, Makeup }
import ./issues
import ./main { play }

with scenarios

// Those with the same family have the same picture.
table Sample | picture: Str  | family: Int {
  stair      | samples.stair | 1
  mirrored   | "..# .## ###" | 1
  block      | samples.block | 2
  framed     | "... .## .##" | 2
  tee        | samples.tee   | 3
  plus       | samples.plus  | 4
}

const all_rules: List<HouseRules> = [usual_rules, steep_rules, scoring(none, 2, 3)]

type Action =
  | add(Sample)
  | take_out(Sample)
  | move(Sample, Int)
  | sort
  | renumber(IssueNumber)
  | delete
  | press
  | change_rules(HouseRules)
  | rename(UserName)  // The puzzles' author does this.

data Plan {
  number: IssueNumber,
  samples: List<Sample> = [],
  final_rules: HouseRules? = none,
  final_author: Text? = none,
}

// A plan is none once its issue has been deleted.
data Model { plans: List<Plan?>, rules: HouseRules = usual_rules, author: Text = "ann" }

// `shown`, `shown_rules` and `shown_author` are what the caller's screen has.
data Call { at: Size, action: Action, shown: Plan, shown_rules: HouseRules, shown_author: Text }

fn score(sample: Sample, rules: HouseRules) -> Int? {
  if grade(sketch(sample.picture), rules) is :solved(points, _) { points } else { none }
}

// Returns whether the call goes through.
fn Model.apply(edit self, call: Call) -> Bool {
  if call.action is :change_rules(rules) {
    if @rules != call.shown_rules { return false }
    @rules = rules
    return true
  }

  if call.action is :rename(name) {
    @author = name
    return true
  }

  var plan = @plans[call.at] else return false
  if plan.final_rules is not none { return false }
  is_as_shown = plan == call.shown and @rules == call.shown_rules
  used = @plans.flat_map(it => it?.samples else []).map(it => it.family)
  match call.action {
    :add(sample) if not used.has(sample.family) => plan.samples.push(sample)
    :take_out(sample) if plan.samples.has(sample) => plan.samples.retain(it => it != sample)
    :move(sample, place)
        if is_as_shown and plan.samples.has(sample) and place <= plan.samples.size => {
      others = plan.samples.filter(it => it != sample)
      plan.samples = others[..place - 1] + [sample] + others[place - 1..]
    }
    :sort if is_as_shown => plan.samples.sort_by(it => score(it, @rules) else 1_000)
    :renumber(number)
      if plan.number == call.shown.number and @plans[1 - call.at]?.number != number =>
        plan.number = number
    :delete if is_as_shown => {
      @plans[call.at] = none
      return true
    }
    :press if is_as_shown and @author == call.shown_author and not plan.samples.is_empty() => {
      if plan.samples.any(it => score(it, @rules) is none) { return false }
      plan.final_rules = @rules
      plan.final_author = @author
    }
    else => return false
  }

  @plans[call.at] = plan
  true
}

// An issue's number, whether it's printed, and its puzzles' titles, credits and grades.
type Reading = (Int, Bool, List<(Text, Text, Grade)>)

fn Model.readings(self) -> List<Reading?> {
  @plans.map(kept => kept.map(plan => {
    (rules, author) = (plan.final_rules else @rules, plan.final_author else @author)
    rows = plan.samples.map(it => (Text(it.name), Text(author), grade(sketch(it.picture), rules)))
    (Int(plan.number), plan.final_rules is not none, rows)
  }))
}

data Desk { ann: TestClient, editor: TestClient, issue_ids: List<Text>, puzzle_ids: List<Text> }

fn set_up() -> (Desk, Model) {
  (ann, editor) = (joined("ann"), signed_in("admin"))
  puzzle_ids = Sample.all.map(it => accepted(ann, editor, it.name, it.picture))
  desk = Desk { ann, editor, issue_ids: [started(editor, 1), started(editor, 2)], puzzle_ids }
  (desk, Model { plans: [Plan { number: 1 }, Plan { number: 2 }] })
}

fn Desk.readings(self) -> List<Reading?> {
  @issue_ids.map(id => {
    contents = @editor.send(Server.issues.one(id)) catch _ { return none }
    rows = contents.items.map(item => (Text(item.design.title), item.author, item.grade))
    some((Int(contents.makeup.number), contents.is_printed, rows))
  })
}

fn Desk.post(self, call: Call) -> Bool {
  id = @issue_ids[call.at]
  puzzle_ids = call.shown.samples.map(it => @puzzle_ids[Int(it)])
  shown = Seen.of(Makeup { number: call.shown.number, puzzle_ids, rules: call.shown_rules })
  credits = Seen.of(List.filled(puzzle_ids.size, call.shown_author))
  reply = match call.action {
    :add(sample) => @editor.post_call(Server.issues.add(id, @puzzle_ids[Int(sample)]))
    :take_out(sample) => @editor.post_call(Server.issues.take_out(id, @puzzle_ids[Int(sample)]))
    :move(sample, place) =>
      @editor.post_call(Server.issues.move(id, shown, @puzzle_ids[Int(sample)], place))
    :sort => @editor.post_call(Server.issues.put_easiest_first(id, shown))
    :renumber(number) =>
      @editor.post_call(Server.issues.renumber(id, Edit.of(call.shown.number, number)))
    :delete => @editor.post_call(Server.issues.delete(id, shown))
    :press => @editor.post_call(Server.issues.go_to_press(id, shown, credits))
    :change_rules(rules) =>
      @editor.post_call(Server.house.set_rules(Edit.of(call.shown_rules, rules)))
    :rename(name) => @ann.post_call(Server.account.change_name(name))
  }

  expect reply.status() < 500
  reply.status() == 200
}

// Of the 22 choices, those from 20 on end an issue's making up.
fn any_call(edit generator: random.Rng, screen: Model, choice: Int) -> Call {
  (at, sample) = (generator.below(2), Sample.all[generator.below(Sample.all.size)])
  shown = screen.plans[at] else Plan { number: 1 }
  listed = shown.samples.get(generator.below(max(1, shown.samples.size))) else sample
  action: Action = match choice {
    0..=6 => :add(sample)
    7 | 8 => :take_out(listed)
    9..=12 => :move(listed, 1 + generator.below(3))
    13 | 14 => :sort
    15 => :renumber(1 + generator.below(3))
    16 | 17 => :change_rules(all_rules[generator.below(3)])
    18 => :rename("Zelda")
    19 => :rename("Yuki")
    20 => :press
    else => :delete
  }

  Call { at, action, shown, shown_rules: screen.rules, shown_author: screen.author }
}

test "calls from screens of any age do what the model does" (seed: u32) {
  set_time_limit(5m)
  play(() => {
    (desk, first) = set_up()
    var generator = random.new(seed), history: List<Model> = [first]
    for turn in 0..30 {
      age = if generator.below(3) == 0 { generator.below(history.size) } else { 0 }
      choice = generator.below(if turn < 15 { 20 } else { 22 })
      call = any_call(edit generator, history[history.size - 1 - age], choice)
      var model = copy history[history.size - 1]
      expect desk.post(call) == model.apply(call)
      expect desk.readings() == model.readings()
      history.push(model)
    }
  })
}

fn Model.current_call(self, action: Action) -> Call {
  shown = @plans[0] else panic("the first issue isn't deleted")
  Call { at: 0, action, shown, shown_rules: @rules, shown_author: @author }
}

// The test above seldom goes to press from a screen that's only a little out of date.
test "an issue is printed as the question showed it or not at all, whatever comes in between" {
  set_time_limit(5m)
  changes: List<Action> = [
    :rename("Zelda"),
    :rename("ann"),
    :move(:tee, 1),
    :move(:tee, 2),
    :change_rules(steep_rules),
  ]
  (first, second) = (each(changes), each(changes))
  play(() => {
    (desk, empty) = set_up()
    var model = copy empty
    carry_out(desk, edit model, [:add(:stair), :add(:tee)])
    (pressing, asked_about) = (model.current_call(:press), desk.readings()[0])
    carry_out(desk, edit model, [first, second])
    went_through = desk.post(pressing)
    if went_through { expect desk.readings()[0]?.2 == asked_about?.2 }
    expect went_through == model.apply(pressing)
  })
}

fn carry_out(desk: Desk, edit model: Model, actions: [Action]) {
  for action in actions {
    call = model.current_call(action)
    expect desk.post(call) and model.apply(call)
  }
}

test "calls that race end as if they had come in turn" (seed: u32) {
  set_time_limit(5m)
  play(() => {
    (desk, first) = set_up()
    var generator = random.new(seed), model = copy first
    for _ in 0..4 {
      adding = any_call(edit generator, model, 0)
      expect desk.post(adding) == model.apply(adding)
    }

    racers = [0, 0, 7, 9, 13, 15, 16, 18, 20, 21].filter(_ => generator.below(3) > 0)
    var calls = racers.map(choice => any_call(edit generator, model, choice))
    generator.shuffle(edit calls)
    replies = simulate(only: [], () => tasks.map(calls, call => (call, desk.post(call))))
    readings = desk.readings()
    expect is_explained(model, replies, Model.apply, it => it.readings() == readings)
  })
}
