import calls { Edit, Seen }
import server/access_test { Customer }
import server/scenarios { TestClient, anonymous, wait }
import server/two_worlds
import ../share/samples { corner, slope }
import ./authoring
import ./helpers {
  acceptance, accepted, as_shown, credits_as_shown, design, drafted, invited, joined, made_up,
  redraw, sending_back, sent, signed_in, started,
}
import ./issue { Makeup }
import ./issues
import ./main { play }
import ./people
import ./puzzles

// This fails if a user can see or change what's another's, or use what's only for staff. It finds
// each export by itself.
test "each route keeps users apart" with scenarios {
  set_time_limit(5m)
  access_test.run(play, set_up_users, [
    :shared("/_calls/account/join"),
    :shared("/_calls/reset/*"),
    :shared("/_calls/house/rules"),
  ])
}

// The test above lets a `:shared` route send anything. This one plays a scene twice, changing only
// a secret, and fails if any route then sends an outsider something different.
test "only staff can tell what a member's email address is" with scenarios {
  set_time_limit(5m)
  two_worlds.run(play, worlds => {
    (admin, (bo, _)) = (signed_in("admin"), invited("bo"))
    _ = worlds.secretly_either(
      owner: admin,
      outsiders: [bo, anonymous()],
      () => admin.post_call(Server.people.invite("Ann", "ann@example.com", :contributor)),
      () => admin.post_call(Server.people.invite("Ann", "amy@example.com", :contributor)),
    )

    redraw(bo, drafted(bo, "Corner"), slope)
  })
}

test "nobody else can tell that Ann has a draft" with scenarios {
  set_time_limit(5m)
  two_worlds.run(play, worlds => {
    (ann, bo, (editor, _)) = (joined("ann"), joined("bo"), invited("eri", :editor))
    _ = worlds.secretly(
      owner: ann,
      outsiders: [bo, editor, anonymous()],
      () => ann.post_call(Server.authoring.create(design("Corner", corner))),
    )

    for outsider in [bo, editor] { redraw(outsider, sent(outsider, "Corner"), slope) }
  })
}

test "another contributor can't tell that Ann has had a puzzle accepted" with scenarios {
  set_time_limit(5m)
  two_worlds.run(play, worlds => {
    (ann, bo, (editor, _)) = (joined("ann"), joined("bo"), invited("eri", :editor))
    _ = worlds.secretly(owner: ann, outsiders: [bo, anonymous()], () => {
      _ = sent(ann, "Slope", slope)
      editor.post_call(acceptance(editor, sent(ann, "Corner")))
    })

    redraw(bo, sent(bo, "Corner"), slope)
  })
}

test "another contributor can't tell what the note on Ann's puzzle says" with scenarios {
  set_time_limit(5m)
  two_worlds.run(play, worlds => {
    (ann, bo, (editor, _)) = (joined("ann"), joined("bo"), invited("eri", :editor))
    id = sent(ann, "Corner")
    _ = worlds.secretly_either(
      owner: ann,
      outsiders: [bo, anonymous()],
      () => editor.post_call(sending_back(editor, id, "Too small")),
      () => editor.post_call(sending_back(editor, id, "We printed one like it in May")),
    )

    try_to_change(bo, id)
    redraw(bo, sent(bo, "Corner"), slope)
    editor.send(sending_back(editor, sent(bo, "Corner"), "Too small"))
  })
}

test "not even an editor can tell what Ann does with a puzzle that she has withdrawn"
    with scenarios {
  set_time_limit(5m)
  is_deleted = each(false, true)
  two_worlds.run(play, worlds => {
    (ann, bo, (editor, _)) = (joined("ann"), joined("bo"), invited("eri", :editor))

    // The editor has written on it, and still has it open.
    id = sent(ann, "Corner")
    decisions = [sending_back(editor, id, "Too small"), acceptance(editor, id)]
    editor.send(decisions[0])
    ann.send(Server.authoring.send(id, Seen.of(1)))
    ann.send(Server.authoring.withdraw(id))
    wait(1m)
    _ = worlds.secretly(owner: ann, outsiders: [bo, editor, anonymous()], () => {
      if is_deleted {
        return ann.post_call(Server.authoring.delete(id, Seen.of(1)))
      }

      change = Edit.of(design("Corner", corner), design("Slope", slope))
      ann.post_call(Server.authoring.revise(id, change))
    })

    for decision in decisions { _ = editor.post_call(decision) }
    _ = editor.post_call(Server.issues.add(started(editor, 12), id))
    for outsider in [bo, editor] {
      try_to_change(outsider, id)
      redraw(outsider, sent(outsider, "Corner"), slope)
    }
  })
}

test "an author can't tell that their puzzle is in an issue that hasn't gone to press"
    with scenarios {
  set_time_limit(5m)
  two_worlds.run(play, worlds => {
    (ann, (editor, _)) = (joined("ann"), invited("eri", :editor))
    (id, puzzle_id) = (started(editor, 12), accepted(ann, editor, "Corner", corner))
    (shown, credits) = (as_shown(editor, id), credits_as_shown(editor, id))
    _ = worlds.secretly(owner: editor, outsiders: [ann, anonymous()], () => {
      editor.post_call(Server.issues.add(id, puzzle_id))
    })

    _ = ann.send(Server.puzzles.one(puzzle_id))
    for outsider in [copy ann, anonymous()] {
      try_to_make_up(outsider, id, shown, credits, puzzle_id)
    }

    _ = accepted(ann, editor, "Corner again", corner)
  })
}

test "an author can't tell that someone else's puzzle was printed, even with the same picture"
    with scenarios {
  set_time_limit(5m)
  two_worlds.run(play, worlds => {
    (ann, bo, (editor, _)) = (joined("ann"), joined("bo"), invited("eri", :editor))
    twin = accepted(ann, editor, "Twin", corner)
    id = made_up(editor, 12, [accepted(bo, editor, "Corner", corner)])
    (shown, credits) = (as_shown(editor, id), credits_as_shown(editor, id))
    _ = worlds.secretly(owner: editor, outsiders: [ann, anonymous()], () => {
      editor.post_call(Server.issues.go_to_press(id, shown, credits))
    })

    _ = ann.send(Server.puzzles.one(twin))
    for outsider in [copy ann, anonymous()] { try_to_make_up(outsider, id, shown, credits, twin) }
  })
}

fn try_to_make_up(
  outsider: TestClient,
  id: Str,
  shown: Seen<Makeup>,
  credits: Seen<List<Text>>,
  puzzle_id: Str,
) {
  changes = [
    Server.issues.add(id, puzzle_id),
    Server.issues.move(id, shown, puzzle_id, 1),
    Server.issues.take_out(id, puzzle_id),
    Server.issues.put_easiest_first(id, shown),
    Server.issues.go_to_press(id, shown, credits),
    Server.issues.delete(id, shown),
  ]
  for change in changes { _ = outsider.post_call(change) }
}

// The writes that `two_worlds` makes up wouldn't have both the right id and the right version.
fn try_to_change(outsider: TestClient, id: Str) {
  change = Edit.of(design("Corner", corner), design("Mine", corner))
  _ = outsider.post_call(Server.authoring.revise(id, change))
  _ = outsider.post_call(Server.authoring.send(id, Seen.of(1)))
  _ = outsider.post_call(Server.authoring.delete(id, Seen.of(1)))
}

// List what a lower role may use after `except`, so that a route that's added later is refused too.
const only_for_admins = """
  /_calls/people/* except /_calls/people/list /_calls/people/invite /_calls/people/withdraw
  /_calls/people/set_disabled
  """

// This is called for each of two users, on one server. If the test can't make an export work, it
// prints a line to add here, and a release waits for that.
fn set_up_users(name: Str) -> Customer {
  (user, signed_out, admin) = (joined(name), joined("old-{name}"), signed_in("admin"))
  expect signed_out.post("/_calls/sign_out", "").status() == 204
  ((clerk, _), (leaver, leaver_id)) =
    (invited("clerk-{name}", :editor), invited("left-{name}", :editor))
  _ = (drafted(user, "Draft of {name}"), sent(user, "Puzzle of {name}"))
  Customer {
    people: [user],
    staff: [copy admin, copy clerk],  // They may see every user's data.
    staff_only: [
      "/_calls/people/*", "/_calls/desk/*", "/_calls/trays/*", "/_calls/issues/*",
      "/_calls/pages/*", "/_calls/house/set_rules",
    ],
    refused: [(signed_out, "/_calls/account/my_name"), (clerk, only_for_admins)],
    leavers: [(leaver, admin.new_call(Server.people.set_disabled(leaver_id, true)))],
  }
}
