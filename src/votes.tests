import test_tabs { css }
import server/scenarios { becomes_true, wait }
import ../share/tally { Tally }
import ../share/terms { Terms }
import ./cooperative { Cooperative }
import ./links
import ./main { play }
import ./people { invited }
import ./scenes { take_on_screens }
import ./screens { expect_motion, four, rows_in }
import ./state { Event }

with scenarios

const not_the_holder = "A vote can only be cast by its holder on this motion's roll."

test "holders and the secretary cast, change and clear votes, and closing adds them up" {
  play(() => {
    coop = cooperative.with_six_votes()
    (denis, claire, earlier) = (coop.grower("Denis"), coop.grower("Claire"), coop.events())
    id = coop.opened_by_name("New press")
    denis.send(coop.casting(id, "Denis", ["Denis", "Flore", "Bruno"], :in_favor))
    denis.send(coop.casting(id, "Denis", ["Bruno"], :against))
    coop.secretary.send(coop.casting(id, "Anne", ["Anne", "Élise"], :abstaining))
    claire.send(coop.casting(id, "Claire", ["Claire"], :against))
    claire.send(coop.casting(id, "Claire", ["Claire"], none))
    expect coop.poll(id, claire) is Poll { cast: 5, votes: 6, is_closed: false, .. }
    expect coop.votes_seen(id, claire) == ["Claire"]

    coop.close(id)
    expect coop.outcome(id) == (2, 1, 2, true)
    expect coop.votes_seen(id, claire) == [
      "Anne abstaining secretary",
      "Bruno against holder",
      "Claire",
      "Denis in_favor holder",
      "Élise abstaining secretary",
      "Flore in_favor holder",
    ]

    count = Tally { in_favor: 2, against: 1, abstaining: 2 }
    expect coop.events()
      == earlier + [Event.motion_opened("New press"), :counted("New press", count)]
  })
}

test "only a vote's holder on the frozen roll casts it, whoever comes and goes" {
  play(() => {
    coop = cooperative.with_six_votes()
    (anne, denis, flore) = (coop.grower("Anne"), coop.grower("Denis"), coop.grower("Flore"))
    (gaston, id) = (coop.grower("Gaston"), coop.opened_by_name("New press"))
    for (client, holder, name) in [
      (copy flore, "Flore", "Flore"),
      (copy anne, "Anne", "Flore"),
      (copy gaston, "Gaston", "Gaston"),
      (copy coop.secretary, "Gaston", "Gaston"),
      (copy coop.secretary, "Flore", "Gaston"),
    ] {
      expect client.send(coop.casting(id, holder, [name], :in_favor)) fails e
        and e.message == not_the_holder
    }

    expect flore.send(coop.casting(id, "Denis", ["Flore"], :in_favor)) fails e
      and e.message == "You can only cast the votes that you hold."
    expect coop.count(id, 1, 0) fails e and e.message.contains("added up from the votes")
    expect denis.send(Server.votes.close(coop.meeting, id, 6)) fails e and e.kind is :forbidden
    expect coop.adjourn() fails e and e.message == "“New press” is still open. Close it first."

    coop.check_in(["Flore"])
    coop.check_out("Denis")
    expect coop.carried() == ["Bruno by Anne", "Élise by Anne", "Gaston by Flore"]
    expect anne.send(coop.casting(id, "Anne", ["Anne", "Bruno"], :against)) fails e
      and e.message == not_the_holder
    for name in ["Flore", "Gaston"] {
      expect flore.send(coop.casting(id, "Flore", [name], :against)) fails e
        and e.message == not_the_holder
    }

    denis.send(coop.casting(id, "Denis", ["Denis", "Flore", "Bruno"], :in_favor))
    coop.close(id)
    expect coop.outcome(id) == (3, 0, 0, true)
  })
}

test "votes are only taken while a motion by name is open, and each motion has its own" {
  play(() => {
    coop = cooperative.with_six_votes()
    (by_hands, first, second) =
      (coop.opened("Accounts"), coop.proposed_by_name("Loan"), coop.proposed_by_name("Sale"))
    refusal = "This motion is taken by show of hands."
    expect coop.secretary.send(coop.casting(by_hands, "Anne", ["Anne"], :against)) fails e
      and e.message == refusal
    expect coop.secretary.send(Server.votes.close(coop.meeting, by_hands, 6)) fails e
      and e.message == refusal
    coop.count(by_hands, 6, 0)

    casting = coop.casting(first, "Anne", ["Anne"], :in_favor)
    expect coop.secretary.send(casting) fails e
      and e.message == "This motion hasn't been opened yet."
    coop.open(first)
    coop.secretary.send(casting)
    coop.close(first)
    expect coop.secretary.send(casting) fails e and e.message == "This motion has been closed."
    expect coop.close(first) fails e and e.message == "This motion has been closed."
    expect coop.count(first, 0, 1) fails e and e.message.contains("added up from the votes")

    coop.open(second)
    coop.close(second)
    expect coop.outcome(first) == (1, 0, 0, true) and coop.outcome(second) == (0, 0, 0, false)
  })
}

test "a motion isn't closed with more votes uncast than the secretary was told" {
  play(() => {
    coop = cooperative.with_six_votes()
    id = coop.opened_by_name("New press")
    coop.secretary.send(coop.casting(id, "Anne", ["Anne"], :in_favor))
    closing = Server.votes.close(coop.meeting, id, 5)
    coop.secretary.send(coop.casting(id, "Anne", ["Anne"], none))
    expect coop.secretary.send(closing) fails e
      and e.message.starts_with("A vote has just been cleared.")
    coop.secretary.send(coop.casting(id, "Anne", ["Anne", "Élise"], :against))
    coop.secretary.send(closing)
    expect coop.outcome(id) == (0, 2, 0, false)
  })
}

test "a secretary who is a grower casts their own vote as its holder" {
  play(() => {
    coop = cooperative.with_six_votes()
    (clerk, account_id) = invited("clerk", :secretary)
    coop.secretary.send(Server.links.link(account_id, coop.id("Claire")))
    id = coop.opened_by_name("New press")
    for name in ["Anne", "Claire"] { clerk.send(coop.casting(id, name, [name], :against)) }
    expect coop.votes_seen(id, clerk)[..3]
      == ["Anne against secretary", "Bruno", "Claire against holder"]
  })
}

test "only a secretary corrects a vote, once the motion is closed and from what it now is" {
  play(() => {
    coop = cooperative.with_six_votes()
    (claire, id) = (coop.grower("Claire"), coop.opened_by_name("New press"))
    claire.send(coop.casting(id, "Claire", ["Claire"], :in_favor))
    expect coop.correct(id, "Claire", :against) fails e
      and e.message == "This motion is still open."
    coop.close(id)
    earlier = coop.events()

    coop.correct(id, "Claire", :in_favor)
    expect coop.events() == earlier and coop.votes_seen(id, claire)[2] == "Claire in_favor holder"
    expect coop.correct(id, "Gaston", :against) fails e
      and e.message == "That vote isn't on this motion's roll."
    correcting = Server.votes.correct(
      coop.meeting,
      id,
      coop.id("Claire"),
      Edit.of(some(Direction.in_favor), some(Direction.against)),
    )
    expect claire.send(correcting) fails e and e.kind is :forbidden

    // A later motion is open, and the corrected one stays closed.
    _ = coop.opened_by_name("Loan")
    coop.correct(id, "Claire", none)
    expect coop.secretary.send(correcting) fails e and e.code == "changed_elsewhere"
    expect coop.outcome(id) == (0, 0, 0, false) and coop.poll(id, claire).is_closed
    tally = Tally { in_favor: 0, against: 0, abstaining: 0 }
    correction = Correction { title: "New press", name: "Claire", from: :in_favor, to: none, tally }
    expect coop.events() == earlier + [Event.motion_opened("Loan"), :vote_corrected(correction)]
  })
}

// ## Through the page

test "holders vote on their phones, and the secretary enters the rest and closes" with test_tabs {
  set_time_limit(2m)
  play(() => {
    coop = cooperative.with_six_votes()
    take_on_screens(coop, coop.proposed("New press"))
  })
}

test "the secretary corrects votes until adjournment, and the result and the journal follow"
    with test_tabs {
  play(() => {
    coop = cooperative.with_six_votes()
    id = coop.opened_by_name("New press")
    coop.secretary.send(coop.casting(id, "Claire", ["Claire"], :in_favor))
    coop.close(id)
    address = "/meetings/{coop.meeting}/motions/{id}"
    desk = coop.secretary.open_tab(address)
    expect desk.is_visible("Adopted") and not desk.is_visible("Correct the count")
    expect not coop.grower("Claire").open_tab(address).is_visible("Correct Claire's vote")
    for (name, direction) in [("Anne", "against"), ("Claire", "")] {
      desk.click("Correct {name}'s vote")
      desk.type("It should be", direction)
      desk.click("Save the correction")
      expect desk.is_visible("Rejected")
    }

    expect rows_in(desk, ".vote-table", 4)[..3] == [
      "Anne|Against|Anne|Entered by a secretary",
      "Bruno|Not cast|Denis|",
      "Claire|Not cast|Claire|",
    ]
    desk.click("Journal")
    expect desk.texts(css(".journal strong"))[..2] == [
      "Claire's vote on “New press” was corrected from “for” to “not cast”. The count is now 0 for, 1 against, 0 abstaining",
      "Anne's vote on “New press” was corrected from “not cast” to “against”. The count is now 1 for, 1 against, 0 abstaining",
    ]

    coop.adjourn()
    desk.visit(address)
    expect not desk.is_visible("Correct Anne's vote")
    expect coop.correct(id, "Anne", :in_favor) fails e
      and e.message == "This meeting has been adjourned."
  })
}

test "the list, the motion's page and the hall screen agree as a correction reaches two thirds"
    with test_tabs {
  set_time_limit(2m)
  play(() => {
    coop = cooperative.with_six_votes()
    coop.check_in(["Gaston"])
    id = coop.proposed_by_name("Merger", majority: :two_thirds)
    coop.open(id)
    coop.grower("Denis").send(coop.casting(id, "Denis", ["Denis", "Flore", "Bruno"], :in_favor))
    coop.grower("Claire").send(coop.casting(id, "Claire", ["Claire"], :in_favor))
    coop.close(id)

    desk = coop.secretary.open_tab("/")
    wall = coop.secretary.open_tab("/meetings/{coop.meeting}/hall")
    terms = "Two-thirds majority, by name. It needs 5 of the 7 votes on its roll."
    expect coop.result_shown(desk, id) == "Rejected"
    expect desk.is_visible("It needs 5 votes in favor, two thirds of the 7 on its roll.")
    expect desk.is_visible("4 for, 0 against, 0 abstaining, 3 not cast")
    expect_motion(wall, ["Merger", terms, "Rejected"], four(4, 0, 0, 3))

    coop.correct(id, "Gaston", :in_favor)
    expect coop.result_shown(desk, id) == "Adopted"
    expect_motion(wall, ["Merger", terms, "Adopted"], four(5, 0, 0, 2))

    ignored = coop.opened_by_name("Loan")
    coop.close(ignored)
    expect coop.result_shown(desk, ignored) == "Rejected"
    expect desk.is_visible("0 for, 0 against, 0 abstaining, 7 not cast")
    simple = "Simple majority, by name. It has 7 votes on its roll."
    expect_motion(wall, ["Loan", simple, "Rejected"], four(0, 0, 0, 7))
  })
}

test "the search reaches every page of holders, and the printed sheet has every vote"
    with test_tabs {
  set_time_limit(2m)
  play(() => {
    coop = cooperative.numbered(150, Terms {})
    coop.open_doors()
    coop.check_in_numbers(1, 150)
    id = coop.opened_by_name("Merger")
    desk = coop.secretary.open_tab("/meetings/{coop.meeting}/motions/{id}")
    desk.type("Find a holder", "149")
    expect becomes_true(5s, () => rows_in(desk, ".holder-list", 1) == ["149"])
    desk.click("149's vote: Against")
    desk.click("Close the motion")
    expect desk.is_visible("149 votes aren't cast, and will stay not cast.")
    desk.click("Close it")

    desk.set_printing(true)
    printed = rows_in(desk, ".vote-table", 2)
    expect printed.size == 150
      and printed.filter(row => not row.ends_with("|Not cast")) == ["149|Against"]
  })
}
