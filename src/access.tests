import calls { Edit, Seen }
import server/access_test { Customer }
import server/scenarios { TestClient, anonymous }
import server/two_worlds
import ../share/tally { Direction }
import ../share/terms { Terms }
import ./account { joined, signed_in }
import ./cooperative { Cooperative, details_for, enrolled, linked, seen_meeting }
import ./hall
import ./instructions
import ./links
import ./main { play }
import ./meetings
import ./motions
import ./people { id_of, invited }
import ./projector
import ./proxies
import ./state { Wording }
import ./votes

// This fails if a user can see or change what's another's, or use what's only for staff. It finds
// each export by itself.
test "each route keeps users apart" with scenarios {
  set_time_limit(5m)
  access_test.run(play, set_up_users, [
    :shared("/_calls/account/join"),
    :shared("/_calls/reset/*"),
    :shared("/_calls/growers/list"),
    :shared("/_calls/meetings/list /_calls/meetings/one /_calls/hall/roll"),
    :shared("/_calls/motions/list /_calls/motions/one /_calls/journal/page"),
    :shared("/_calls/projector/screen"),
    :shared_input("/_calls/proxies/mine /_calls/proxies/file /_calls/proxies/withdraw", "id"),
    :shared_input("/_calls/votes/cast /_calls/instructions/*", "id"),
    :shared_input("/_calls/votes/cast /_calls/instructions/*", "motion_id"),

    // Every member sees a closed motion's votes. Tests below see that an open one's stay secret.
    :shared("/_calls/votes/poll"),

    // A grower may name anyone on the register.
    :shared_input("/_calls/proxies/file", "now"),
  ])
}

// The test above lets a `:shared` route send anything. This one plays a scene twice, changing only
// a secret, and fails if any route then sends an outsider something different.
test "only staff can tell what a member's email address is" with scenarios {
  set_time_limit(5m)
  two_worlds.run(play, worlds => {
    (admin, (bo, _)) = (signed_in("admin"), invited("bo"))
    coop = cooperative.planned()
    _ = worlds.secretly_either(
      owner: admin,
      outsiders: [bo, anonymous()],
      () => admin.post_call(Server.people.invite("Ann", "ann@example.com", :member)),
      () => admin.post_call(Server.people.invite("Ann", "amy@example.com", :member)),
    )

    for outsider in [copy bo, anonymous()] { try_to_run_meeting(outsider, coop) }
  })
}

test "a neighbor can't tell whom a grower has named, beyond who carries the vote" with scenarios {
  set_time_limit(5m)
  two_worlds.run(play, worlds => {
    coop = cooperative.in_session()
    (anne, bruno) = (coop.grower("Anne"), coop.grower("Bruno"))
    coop.check_in(["Bruno", "Claire"])
    _ = invited("gilles")  // This shows two_worlds how a password is set.
    _ = worlds.secretly_either(
      owner: anne,
      outsiders: [bruno, anonymous()],
      () => anne.post_call(coop.first_filing("Anne", ["Claire", "Bruno"])),
      () => anne.post_call(coop.first_filing("Anne", ["Denis", "Claire", "Flore"])),
    )

    guess = Seen.of(["Claire", "Bruno"].map(name => coop.id(name)))
    for outsider in [copy bruno, anonymous()] {
      expect outsider.send(Server.proxies.withdraw(coop.meeting, coop.id("Anne"), guess)) fails _
      try_to_run_meeting(outsider, coop)
    }
  })
}

test "while a motion is open, nobody else can tell which way a holder cast a vote" with scenarios {
  set_time_limit(5m)
  two_worlds.run(play, worlds => {
    coop = cooperative.with_six_votes()
    (denis, outsiders) =
      (coop.grower("Denis"), [coop.grower("Anne"), coop.grower("Bruno"), anonymous()])
    _ = invited("gilles")
    id = coop.opened_by_name("New press")
    _ = worlds.secretly_either(
      owner: denis,
      outsiders: outsiders,
      () => denis.post_call(coop.casting(id, "Denis", ["Denis", "Flore"], :in_favor)),
      () => denis.post_call(coop.casting(id, "Denis", ["Denis", "Flore"], :against)),
    )

    for outsider in outsiders { try_to_learn_votes(outsider, coop, id) }
  })
}

test "until a motion opens, nobody else can tell that a grower has given an instruction"
    with scenarios {
  set_time_limit(5m)
  two_worlds.run(play, worlds => {
    coop = cooperative.with_six_votes()
    (flore, denis, id) =
      (coop.grower("Flore"), coop.grower("Denis"), coop.proposed_by_name("Merger"))
    _ = invited("gilles")
    instructing = coop.instructing(id, "Flore", :against)
    _ = worlds.secretly(owner: flore, outsiders: [denis], () => flore.post_call(instructing))
    try_to_learn_votes(denis, coop, id)
  })
}

test "while a motion is open, only its holder can tell that a vote was instructed" with scenarios {
  set_time_limit(5m)
  two_worlds.run(play, worlds => {
    coop = cooperative.with_six_votes()
    (flore, bruno, id) =
      (coop.grower("Flore"), coop.grower("Bruno"), coop.proposed_by_name("Merger"))
    _ = invited("gilles")
    (instructing, other) =
      (coop.instructing(id, "Flore", :against), coop.instructing(id, "Élise", :in_favor))
    _ = worlds.secretly_either(
      owner: flore,
      outsiders: [bruno],
      () => flore.post_call(instructing),
      () => coop.secretary.post_call(other),
    )
    coop.open(id)
    try_to_learn_votes(bruno, coop, id)
  })
}

test "an instruction that did nothing stays private once the motion has closed" with scenarios {
  set_time_limit(5m)
  two_worlds.run(play, worlds => {
    coop = cooperative.with_six_votes()
    (claire, denis, id) =
      (coop.grower("Claire"), coop.grower("Denis"), coop.proposed_by_name("Merger"))
    _ = invited("gilles")
    (in_person, unrepresented) =
      (coop.instructing(id, "Claire", :against), coop.instructing(id, "Gaston", :against))
    _ = worlds.secretly(owner: claire, outsiders: [denis], () => {
      coop.secretary.send(unrepresented)
      claire.post_call(in_person)
    })

    coop.open(id)
    coop.close(id)
    try_to_learn_votes(denis, coop, id)
  })
}

fn try_to_learn_votes(outsider: TestClient, coop: Cooperative, id: Str) {
  _ = outsider.post_call(Server.instructions.list(coop.meeting, id))
  _ = outsider.post_call(Server.votes.poll(coop.meeting, id))
  _ = outsider.post_call(Server.motions.one(coop.meeting, id))
  _ = outsider.post_call(Server.projector.screen(coop.meeting))
  for holder in ["Anne", "Bruno", "Denis"] {
    expect outsider.send(coop.casting(id, holder, ["Flore"], :against)) fails _
  }

  try_to_run_meeting(outsider, coop, name: "Flore")
}

// two_worlds can't make up arguments for these calls.
fn try_to_run_meeting(outsider: TestClient, coop: Cooperative, name: Str = "Anne") {
  (id, meeting) = (coop.meeting, seen_meeting(coop.secretary, coop.meeting))
  (details, motion) = (meeting.value.details, coop.seen_motion(coop.proposed("Accounts")))
  _ = outsider.post_call(Server.motions.one(id, motion.value.id))
  _ = outsider.post_call(Server.votes.poll(id, motion.value.id))
  _ = outsider.post_call(Server.instructions.list(id, motion.value.id))
  replies = [
    outsider.post_call(Server.meetings.plan(details)),
    outsider.post_call(Server.meetings.update(id, Edit.of(details, details))),
    outsider.post_call(Server.meetings.open_doors(meeting)),
    outsider.post_call(Server.meetings.adjourn(meeting)),
    outsider.post_call(Server.meetings.cancel(meeting)),
    outsider.post_call(Server.motions.open(id, motion)),
    outsider.post_call(Server.motions.remove(id, motion, 0)),
    outsider.post_call(Server.motions.record_count(id, motion.value.id, Edit.of(none, none))),
    outsider.post_call(Server.votes.close(id, motion.value.id, 6)),
    outsider.post_call(
      Server.votes.correct(id, motion.value.id, coop.id(name), Edit.of(none, none))
    ),
    outsider.post_call(coop.instructing(motion.value.id, name, :against)),
    outsider.post_call(coop.casting(motion.value.id, name, [name], :against)),
    outsider.post_call(Server.hall.set_present(id, coop.id(name), true)),
    outsider.post_call(coop.first_filing(name, ["Bruno"])),
  ]

  expect replies.all(reply => reply.status() is 401 | 403)
}

// List what a lower role may use after `except`, so that a route that's added later is refused too.
const not_for_newcomers = """
  /_calls/* except /_calls/account/* /_calls/reset/* /_calls/session /_calls/sign_out
  """

const not_for_growers = """
  {not_for_newcomers} /_calls/growers/list /_calls/growers/own_id
  /_calls/meetings/list /_calls/meetings/one /_calls/motions/list /_calls/motions/one
  /_calls/hall/roll /_calls/proxies/mine /_calls/proxies/file /_calls/proxies/withdraw
  /_calls/journal/page /_calls/votes/poll /_calls/votes/cast
  /_calls/instructions/list /_calls/instructions/give /_calls/projector/screen
  """

const only_for_admins = """
  /_calls/people/* except /_calls/people/list /_calls/people/invite /_calls/people/withdraw
  /_calls/people/set_disabled
  """

// This is called for each of two users, on one server. If the test can't make an export work, it
// prints a line to add here, and a release waits for that.
fn set_up_users(name: Str) -> Customer {
  (newcomer, signed_out, admin) = (joined("new-{name}"), joined("old-{name}"), signed_in("admin"))
  grower_id = enrolled(admin, "Grower {name}")
  neighbors: List<Text> = [enrolled(admin, "Uphill {name}"), enrolled(admin, "Downhill {name}")]
  grower = linked(admin, name, grower_id)
  unlinked = linked(admin, "uphill-{name}", neighbors[0])
  admin.send(Server.links.unlink(id_of(admin, "uphill-{name}"), neighbors[0]))
  expect signed_out.post("/_calls/sign_out", "").status() == 204
  ((clerk, _), (leaver, leaver_id)) =
    (invited("clerk-{name}", :secretary), invited("left-{name}", :secretary))
  coming = admin.send(Server.meetings.plan(details_for("2027-03-12")))
  sitting = admin.send(Server.meetings.plan(details_for("2027-03-01")))
  admin.send(Server.meetings.open_doors(seen_meeting(admin, sitting)))
  _ = admin.send(Server.motions.add(sitting, Wording { title: "Thank {name}", text: "" }))
  for id in [sitting, coming] {
    _ = grower.send(Server.proxies.file(id, grower_id, Edit.of([], neighbors)))
  }

  grower.send(Server.proxies.withdraw(coming, grower_id, Seen.of(neighbors)))
  vote_by_name(admin, grower, grower_id)
  Customer {
    people: [copy grower],
    staff: [copy admin, copy clerk],  // They may see every user's data.
    staff_only: [
      "/_calls/people/*",
      "/_calls/links/*",
      "/_calls/growers/* except /_calls/growers/list /_calls/growers/own_id",
      "/_calls/hall/set_present",
      "/_calls/proxies/queue",
      "/_calls/votes/* except /_calls/votes/poll /_calls/votes/cast",
      "/_calls/motions/* except /_calls/motions/list /_calls/motions/one",
      "/_calls/meetings/* except /_calls/meetings/list /_calls/meetings/one",
    ],
    refused: [
      (signed_out, "/_calls/account/my_name"),
      (newcomer, not_for_newcomers),
      (unlinked, not_for_newcomers),
      (grower, not_for_growers),
      (clerk, only_for_admins),
    ],
    leavers: [(leaver, admin.new_call(Server.people.set_disabled(leaver_id, true)))],
  }
}

fn vote_by_name(admin: TestClient, grower: TestClient, grower_id: Text) {
  meeting =
    admin.send(Server.meetings.plan(details_for("2027-03-01", Terms { quorum: :second_call })))
  coop = Cooperative {
    secretary: admin,
    meeting,
    ids: Map.of([grower_id], id => (Text("own"), id)),
  }

  coop.open_doors()
  coop.check_in(["own"])
  drafted = coop.proposed_by_name("Merger")
  for direction in Direction.all { grower.send(coop.instructing(drafted, "own", direction)) }
  closed = coop.opened_by_name("Sale")
  coop.close(closed)
  coop.correct(closed, "own", :in_favor)
  grower.send(coop.casting(coop.opened_by_name("Loan"), "own", ["own"], :against))
}
