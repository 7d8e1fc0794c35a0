import calls { Edit }
import test_tabs { css }
import server/scenarios { TestClient, becomes_true, wait }
import ../share/tally { Tally }
import ./cooperative { Cooperative }
import ./journal
import ./main { play }
import ./proxies
import ./screens { rows_in }
import ./state { Correction, Event }

with scenarios

// A two-thirds motion by name, on which Flore, Claire and Gaston have instructed against, and
// Élise for, on paper.
data Merger { coop: Cooperative, id: Text, phones: Map<Text, TestClient> }

fn instructed_merger() -> Merger {
  coop = cooperative.with_six_votes()
  names: List<Text> = ["Anne", "Bruno", "Claire", "Denis", "Flore", "Gaston"]
  phones = Map.of(names, name => (copy name, coop.grower(name)))
  merger = Merger { coop, id: coop.proposed_by_name("Merger", majority: :two_thirds), phones }
  hall = merger.hall()
  for name in ["Flore", "Claire", "Gaston"] {
    merger.phone(name).send(coop.instructing(merger.id, name, :against))
  }

  coop.secretary.send(coop.instructing(merger.id, "Élise", :in_favor))
  expect merger.hall() == hall
  merger
}

fn Merger.phone(self, name: Str) -> TestClient {
  @phones.get(name) else panic("they have no account")
}

// The queue, the carriers and the journal.
fn Merger.hall(self) -> (List<proxies.Request>, List<Text>, List<Event>) {
  (@coop.secretary.send(Server.proxies.queue(@coop.meeting)), @coop.carried(), @coop.events())
}

const all_four: List<Text> = ["Claire against", "Élise in_favor", "Flore against", "Gaston against"]

test "a carried vote is cast as instructed, and nobody can change or correct it" {
  play(() => {
    merger = instructed_merger()
    (coop, id, denis) = (merger.coop, merger.id, merger.phone("Denis"))
    coop.open(id)
    expect coop.seen_motion(id).value.opened?.needed == 4 and coop.poll(id, denis).cast == 2
    denis.send(coop.casting(id, "Denis", ["Denis", "Bruno"], :in_favor))

    fixed = "Flore's vote was cast as instructed, and can't be changed."
    for change in [some(Direction.in_favor), none] {
      changing = coop.casting(id, "Denis", ["Flore"], change)
      expect denis.send(changing) fails e and e.message == fixed
      expect coop.secretary.send(changing) fails e and e.message == fixed
      expect merger.phone("Flore").send(coop.casting(id, "Flore", ["Flore"], change)) fails e
        and e.kind is :forbidden
      expect merger.phone("Flore").send(coop.instructing(id, "Flore", change)) fails e
        and e.message == "This motion has already been opened."
    }

    merger.phone("Claire").send(coop.casting(id, "Claire", ["Claire"], :in_favor))
    coop.close(id)
    expect coop.outcome(id) == (4, 1, 0, true)

    expect denis.send(coop.casting(id, "Denis", ["Denis"], :against)) fails e
      and e.message == "This motion has been closed."
    coop.correct(id, "Claire", :against)
    tally = Tally { in_favor: 3, against: 2, abstaining: 0 }
    expect coop.outcome(id) == (3, 2, 0, false)
    expect coop.events().last() == Event.vote_corrected(Correction {
      title: "Merger",
      name: "Claire",
      from: :in_favor,
      to: :against,
      tally,
    })

    coop.correct(id, "Anne", :in_favor)
    expect coop.outcome(id) == (4, 2, 0, true)
    expect coop.correct(id, "Flore", :in_favor) fails e and e.message == fixed

    coop.adjourn()
    for name in coop.ids.keys() {
      expect coop.correct(id, name, :abstaining) fails e
        and e.message == "This meeting has been adjourned."
    }
  })
}

test "an instruction reaches other growers only as the vote that it casts" {
  play(() => {
    merger = instructed_merger()
    (coop, id) = (merger.coop, merger.id)
    coop.open(id)
    expect merger.phones.map((_, phone) => coop.votes_seen(id, phone).join(", ")) == [
      "Anne, Élise in_favor instruction",
      "Bruno",
      "Claire",
      "Bruno, Denis, Flore against instruction",
      "Flore against instruction",
      "",
    ]

    coop.close(id)
    expect coop.votes_seen(id, merger.phone("Gaston")) == [
      "Anne",
      "Bruno",
      "Claire",
      "Denis",
      "Élise in_favor instruction",
      "Flore against instruction",
    ]
    expect coop.instructions_seen(id, coop.secretary) == all_four
    expect merger.phones.map((_, phone) => coop.instructions_seen(id, phone).join(", "))
      == ["", "", "Claire against", "", "Flore against", "Gaston against"]
  })
}

test "a member changes or withdraws their own instruction, and only on a motion by name" {
  play(() => {
    merger = instructed_merger()
    (coop, id, flore) = (merger.coop, merger.id, merger.phone("Flore"))
    flore.send(coop.instructing(id, "Flore", :abstaining))
    merger.phone("Claire").send(coop.instructing(id, "Claire", none))
    expect flore.send(coop.instructing(id, "Gaston", none)) fails e and e.kind is :forbidden
    expect coop.instructions_seen(id, coop.secretary)
      == ["Élise in_favor", "Flore abstaining", "Gaston against"]
    expect flore.send(coop.instructing(coop.proposed("Accounts"), "Flore", :against)) fails e
      and e.message == "This motion is taken by show of hands."
  })
}

test "an instruction goes with its grower's membership, unless its meeting has adjourned" {
  play(() => {
    past = cooperative.with_six_votes()
    coming = past.another_meeting()
    (shelved, id, flore) =
      (past.proposed_by_name("Sale"), coming.proposed_by_name("Merger"), past.grower("Flore"))
    flore.send(past.instructing(shelved, "Flore", :against))
    for name in ["Flore", "Gaston"] {
      coming.secretary.send(coming.instructing(id, name, :against))
    }

    past.adjourn()
    expect flore.send(past.instructing(shelved, "Flore", none)) fails e
      and e.message == "This meeting has been adjourned."

    past.secretary.send(Server.growers.end_membership(past.id("Flore")))
    for client in [copy flore, copy past.secretary] {
      expect client.send(coming.instructing(id, "Flore", :against)) fails e
        and e.message == "Flore is no longer a member."
    }

    past.secretary.send(Server.growers.restore_membership(past.id("Flore")))
    expect coming.instructions_seen(id, coming.secretary) == ["Gaston against"]
    expect past.instructions_seen(shelved, flore) == ["Flore against"]

    coming.cancel()
    expect coming.instructions_seen(id, coming.secretary) == []
  })
}

test "any change to the wording drops the instructions, if that's as many as the secretary was told" {
  play(() => {
    coop = cooperative.planned()
    (id, other) = (coop.proposed_by_name("Merger"), coop.proposed_by_name("Sale"))
    for motion_id in [id, other] {
      coop.secretary.send(coop.instructing(motion_id, "Flore", :against))
    }

    was = coop.seen_motion(id).value.wording
    change = Edit.of(
      was,
      each(
        Wording { ..was, title: "Merger, amended" },
        Wording { ..was, majority: :two_thirds },
        Wording { ..was, method: :show_of_hands },
      ),
    )

    refusal = "This would now drop 1 instruction. Try again to go on."
    expect coop.secretary.send(Server.motions.reword(coop.meeting, id, 0, change)) fails e
      and e.message == refusal
    expect coop.secretary.send(Server.motions.remove(coop.meeting, coop.seen_motion(id), 2)) fails e
      and e.message == refusal
    _ = coop.secretary.send(Server.motions.reword(coop.meeting, id, 1, change))
    expect coop.instructions_seen(id, coop.secretary) == []
    expect coop.instructions_seen(other, coop.secretary) == ["Flore against"]

    // With none left to drop, the journal has nothing to add.
    coop.secretary.send(Server.motions.remove(coop.meeting, coop.seen_motion(id), 0))
    expect coop.events() == [Event.instructions_dropped("Merger", 1)]
    coop.cancel()
  })
}

// ## Through the page

test "the secretary is told how many instructions a rewording or a removal drops" with test_tabs {
  play(() => {
    merger = instructed_merger()
    (coop, id, flore) = (merger.coop, merger.id, merger.phone("Flore"))
    on_old_text = coop.instructing(id, "Flore", :against)
    desk = coop.secretary.open_tab("/meetings/{coop.meeting}/motions")
    desk.click("More for Merger")
    desk.click("Reword")
    desk.click("Save")
    expect not desk.is_visible("Save") and coop.instructions_seen(id, coop.secretary) == all_four

    desk.click("More for Merger")
    desk.click("Reword")
    desk.type("Full text", "It costs 90,000 euros.")
    desk.click("Save")
    expect desk.is_visible("4 instructions will be dropped.")
    desk.click(css("dialog.confirm button", text: "Cancel"))
    expect coop.instructions_seen(id, coop.secretary) == all_four
    wait(1s)
    desk.click("Save")
    desk.click("Change it")
    expect coop.seen_motion(id).value.wording.text == "It costs 90,000 euros."
    expect coop.instructions_seen(id, coop.secretary) == []
    expect flore.send(on_old_text) fails e and e.code == "changed_elsewhere"
    flore.send(coop.instructing(id, "Flore", :against))

    wait(1s)
    desk.click("More for Merger")
    desk.click("Remove")
    expect desk.is_visible("1 instruction will be dropped.")
    desk.click("Remove it")
    expect coop.instructions_seen(id, coop.secretary) == []
    desk.click("Journal")
    expect desk.texts(css(".journal strong"))[..2] == [
      "“Merger” was reworded or removed, which dropped 1 instruction",
      "“Merger” was reworded or removed, which dropped 4 instructions",
    ]
    expect coop.secretary.send(Server.journal.page(coop.meeting, none)).entries[..2]
      .all(entry => { entry.moves.is_empty() and entry.recorded_by == "Admin" })
  })
}

test "growers instruct from their phones and the secretary from paper, and the sheet marks those that count"
    with test_tabs {
  set_time_limit(2m)
  play(() => {
    coop = cooperative.with_six_votes()
    id = coop.proposed_by_name("Merger", majority: :two_thirds)
    address = "/meetings/{coop.meeting}/motions/{id}"
    (flore, claire) =
      (coop.grower("Flore").open_tab(address), coop.grower("Claire").open_tab(address))
    flore.click("Your instruction: For")
    flore.click("Your instruction: Withdraw")
    expect coop.instructions_seen(id, coop.secretary) == []
    for tab in [copy flore, copy claire] { tab.click("Your instruction: Against") }
    expect flore.texts(css("[aria-pressed=true]")) == ["Against"]
    expect not flore.is_visible("Find an instruction")

    desk = coop.secretary.open_tab(address)
    desk.click("Élise's instruction: For")
    desk.click("Gaston's instruction: Against")
    expect desk.is_visible("4 instructions")
      and coop.instructions_seen(id, coop.secretary) == all_four

    coop.open(id)
    denis = coop.grower("Denis").open_tab(address)
    expect denis.is_visible("2 of 6 votes cast")
      and denis.has_text(css(".motion"), "It needs 4 votes")
    expect denis.is_visible("Against, as instructed") and not denis.is_visible("Flore's vote: For")
    denis.click("All of Denis's votes: For")
    wait(5s)
    claire.click("Claire's vote: For")
    expect claire.is_visible(
      "Your instruction was “against”. It did nothing, and only you and the secretaries see it."
    )
    expect flore.is_visible("Denis holds your vote, and it's cast: against.")
    expect flore.is_visible("Your instruction was “against”. Your vote was cast that way.")

    coop.close(id)
    expect becomes_true(5s, () => desk.is_visible("4 for, 1 against, 0 abstaining, 1 not cast"))
    expect rows_in(desk, ".instruction-list", 2)
      == ["Claire|Against", "Élise|For", "Flore|Against", "Gaston|Against"]
    expect desk.is_visible("Correct Bruno's vote") and not desk.is_visible("Correct Flore's vote")
    for tab in [coop.grower("Gaston").open_tab(address), copy desk] {
      tab.set_printing(true)
      expect tab.is_visible("Adopted") and not tab.screen().contains("instruction")
      expect rows_in(tab, ".vote-table", 4) == [
        "Anne|Not cast|Anne|",
        "Bruno|For|Denis|Cast by Denis",
        "Claire|For|Claire|Cast by Claire",
        "Denis|For|Denis|Cast by Denis",
        "Élise|For|Anne|Instructed",
        "Flore|Against|Denis|Instructed",
      ]
    }
  })
}

test "a grower whose screen was reworded under them is stopped once" with test_tabs {
  play(() => {
    coop = cooperative.with_six_votes()
    id = coop.proposed_by_name("Merger")
    flore = coop.grower("Flore").open_tab("/meetings/{coop.meeting}/motions/{id}")
    was = coop.seen_motion(id).value.wording
    change = Edit.of(was, Wording { ..was, text: "It costs 90,000 euros." })
    _ = coop.secretary.send(Server.motions.reword(coop.meeting, id, 0, change))
    wait(5s)
    flore.click("Your instruction: Against")
    expect coop.instructions_seen(id, coop.secretary) == []
      and flore.is_visible("It costs 90,000 euros.")
    wait(1s)
    flore.click("Your instruction: Against")
    expect coop.instructions_seen(id, coop.secretary) == ["Flore against"]
  })
}
