import calls { Seen }
import server/access_test { Customer }
import server/scenarios { TestClient, anonymous }
import server/two_worlds
import ../share/line { usual_stages }
import ./account { signed_in }
import ./helpers {
  cancelling, clerk, last_shift, listed_in, removing, reporting, send_tally, slot, striking,
  this_shift,
}
import ./main { play }
import ./people { invited }
import ./shift_detail
import ./slips
import ./stages

// This fails if a user can see or change what's another's, or use what's only for supervisors. It
// finds each export by itself. What's meant to be shared is listed here.
test "each route keeps users apart" with scenarios {
  set_time_limit(5m)
  access_test.run(play, set_up_users, [
    :shared("/_calls/reset/*"),
    // Everyone sees the totals. The tests below show that these give away no one clerk's tally.
    :shared_reply("/_calls/board/*"),
    :shared_reply("/_calls/shift_detail/get"),
    :shared_reply("/_calls/shift_log/list"),
    :shared_reply("/_calls/slips/check"),
    :shared_reply("/shifts.csv"),
  ])
}

// The test above lets a `:shared` route send anything. This one plays a scene twice, changing only
// a secret, and fails if any route then sends an outsider something different. The tests after it
// do the same for tallies, strikes and removals.
test "only staff can tell what a member's email address is" with scenarios {
  set_time_limit(5m)
  two_worlds.run(play, worlds => {
    (admin, (bo, _)) = (signed_in("admin"), invited("bo"))
    _ = worlds.secretly_either(
      owner: admin,
      outsiders: [bo, anonymous()],
      () => admin.post_call(Server.people.invite("Ann", "ann@example.com", :clerk)),
      () => admin.post_call(Server.people.invite("Ann", "amy@example.com", :clerk)),
    )

    expect bo.post_call(removing(bo, this_shift, 1, 5)).status() == 403
    probe_question(bo, 1)
  })
}

test "a clerk can't tell how a stage's total is shared among their colleagues" with scenarios {
  set_time_limit(5m)
  two_worlds.run(play, worlds => {
    (ann, bo, cy) = (clerk("ann", 1), clerk("bo", 1), clerk("cy", 1))
    _ = worlds.secretly_either(
      owner: ann,
      outsiders: [cy, anonymous()],
      () => {
        send_tally(bo, this_shift, 30)
        ann.post_call(reporting(ann, this_shift, 70))
      },
      () => {
        send_tally(bo, this_shift, 90)
        ann.post_call(reporting(ann, this_shift, 10))
      },
    )

    _ = cy.send(Server.shift_detail.get(slot(cy, this_shift).shift.starts))
    probe_question(cy, 1)
    send_tally(cy, this_shift, 40)
    probe_question(cy, 1)
  })
}

// Tries counts for the next shift, on both sides of three times each secret tally in these scenes.
fn probe_question(client: TestClient, stage_id: Int) {
  next = slot(client, this_shift).shift.ends
  for count in [100, 211, 271, 30_000] {
    _ = client.send(Server.slips.check(next, stage_id, count))
  }
}

test "a clerk can't tell which colleague reported, or what they put right, or what was struck"
    with scenarios {
  set_time_limit(5m)
  two_worlds.run(play, worlds => {
    (ann, bo, cy, admin) = (clerk("ann", 1), clerk("bo", 1), clerk("cy", 1), signed_in("admin"))
    starts = slot(cy, this_shift).shift.starts
    _ = worlds.secretly_either(
      owner: ann,
      outsiders: [cy, anonymous()],
      () => ann.post_call(reporting(ann, this_shift, 70)),
      () => {
        send_tally(ann, this_shift, 9000)
        for count in [7, 70] { send_tally(bo, this_shift, count) }
        admin.post_call(striking(admin, "ann", this_shift, 1, 9000, "Made up"))
      },
    )

    _ = cy.send(Server.shift_detail.get(starts))
    probe_question(cy, 1)
    send_tally(cy, this_shift, 5)
  })
}

test "a clerk can't tell a removal's cause, note or author, or that one was cancelled"
    with scenarios {
  set_time_limit(5m)
  two_worlds.run(play, worlds => {
    (sue, admin, cy) = (invited("sue", :supervisor).0, signed_in("admin"), clerk("cy", 2))
    _ = worlds.secretly_either(
      owner: sue,
      outsiders: [cy, anonymous()],
      () => sue.post_call(removing(sue, this_shift, 2, 130, note: "Case 4471")),
      () => {
        sue.send(removing(sue, last_shift, 1, 9))
        admin.send(cancelling(listed_in(admin, "2027-02")[0], "Typo"))
        admin.post_call(removing(admin, this_shift, 2, 130, cause: :abandoned))
      },
    )

    _ = cy.send(Server.shift_detail.get(slot(cy, this_shift).shift.starts))
    probe_question(cy, 2)
    send_tally(cy, this_shift, 5)
    for call in [
      Server.stages.add("X-ray"),
      Server.stages.move(1, none),
      Server.stages.remove(Seen.of(usual_stages[2])),
    ] {
      expect cy.post_call(call).status() == 403
    }
  })
}

// List what a lower role may use after `except`, so that a route that's added later is refused too.
const only_for_admins = """
  /_calls/people/* except /_calls/people/list /_calls/people/invite /_calls/people/withdraw
  /_calls/people/set_disabled /_calls/people/assign
  """

// This is called for each of two users, on one server. If the test can't make an export work, it
// prints a line to add here, and a release waits for that.
fn set_up_users(name: Str) -> Customer {
  (user, signed_out, admin) = (clerk(name, 1), invited("old-{name}").0, signed_in("admin"))
  expect signed_out.post("/_calls/sign_out", "").status() == 204
  ((supervisor, _), (leaver, leaver_id)) =
    (invited("boss-{name}", :supervisor), invited("left-{name}", :supervisor, stage_id: 2))
  for reporter in [copy user, copy leaver] { send_tally(reporter, this_shift, 12) }
  send_tally(user, last_shift, 13)
  admin.send(striking(admin, name, last_shift, 1, 13, "Ask {name}"))
  supervisor.send(removing(supervisor, this_shift, 1, 3, note: "Case of {name}"))
  Customer {
    people: [user],
    staff: [copy admin, copy supervisor],  // They may see every user's data.
    staff_only: [
      "/_calls/people/*", "/_calls/removals/*", "/_calls/schedule/*", "/_calls/stages/*",
      "/_calls/strikes/*",
    ],
    refused: [(signed_out, "/_calls/account/me"), (supervisor, only_for_admins)],
    leavers: [(leaver, admin.new_call(Server.people.set_disabled(leaver_id, true)))],
  }
}
