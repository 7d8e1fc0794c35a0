import server/scenarios
import ../share/tally { Tally }
import ./cooperative
import ./links
import ./main { play }
import ./people { invited }
import ./state { Event }

with scenarios

const not_the_holder = "A vote can only be cast by its holder on this motion's roll."

test "holders and the secretary cast, change and clear votes, and closing adds them up" {
  play(() => {
    coop = cooperative.with_six_votes()
    (denis, claire, earlier) = (coop.grower("Denis"), coop.grower("Claire"), coop.events())
    id = coop.opened_by_name("New press")
    denis.send(coop.casting(id, "Denis", ["Denis", "Flore", "Bruno"], :in_favor))
    denis.send(coop.casting(id, "Denis", ["Bruno"], :against))
    coop.secretary.send(coop.casting(id, "Anne", ["Anne", "Élise"], :abstaining))
    claire.send(coop.casting(id, "Claire", ["Claire"], :against))
    claire.send(coop.casting(id, "Claire", ["Claire"], none))
    expect coop.poll(id, claire) is Poll { cast: 5, votes: 6, is_closed: false, .. }
    expect coop.votes_seen(id, claire) == ["Claire"]

    coop.close(id)
    expect coop.outcome(id) == (2, 1, 2, true)
    expect coop.votes_seen(id, claire) == [
      "Anne abstaining secretary",
      "Bruno against holder",
      "Claire",
      "Denis in_favor holder",
      "Élise abstaining secretary",
      "Flore in_favor holder",
    ]

    count = Tally { in_favor: 2, against: 1, abstaining: 2 }
    expect coop.events()
      == earlier + [Event.motion_opened("New press"), :counted("New press", count)]
  })
}

test "only a vote's holder on the frozen roll casts it, whoever comes and goes" {
  play(() => {
    coop = cooperative.with_six_votes()
    (anne, denis, flore) = (coop.grower("Anne"), coop.grower("Denis"), coop.grower("Flore"))
    (gaston, id) = (coop.grower("Gaston"), coop.opened_by_name("New press"))
    for (client, holder, name) in [
      (copy flore, "Flore", "Flore"),
      (copy anne, "Anne", "Flore"),
      (copy gaston, "Gaston", "Gaston"),
      (copy coop.secretary, "Gaston", "Gaston"),
      (copy coop.secretary, "Flore", "Gaston"),
    ] {
      expect client.send(coop.casting(id, holder, [name], :in_favor)) fails e
        and e.message == not_the_holder
    }

    expect flore.send(coop.casting(id, "Denis", ["Flore"], :in_favor)) fails e
      and e.message == "You can only cast the votes that you hold."
    expect coop.count(id, 1, 0) fails e and e.message.contains("added up from the votes")
    expect denis.send(Server.votes.close(coop.meeting, id, 6)) fails e and e.kind is :forbidden
    expect coop.adjourn() fails e and e.message == "“New press” is still open. Close it first."

    coop.check_in(["Flore"])
    coop.check_out("Denis")
    expect coop.carried() == ["Bruno by Anne", "Élise by Anne", "Gaston by Flore"]
    expect anne.send(coop.casting(id, "Anne", ["Anne", "Bruno"], :against)) fails e
      and e.message == not_the_holder
    for name in ["Flore", "Gaston"] {
      expect flore.send(coop.casting(id, "Flore", [name], :against)) fails e
        and e.message == not_the_holder
    }

    denis.send(coop.casting(id, "Denis", ["Denis", "Flore", "Bruno"], :in_favor))
    coop.close(id)
    expect coop.outcome(id) == (3, 0, 0, true)
  })
}

test "votes are only taken while a motion by name is open, and each motion has its own" {
  play(() => {
    coop = cooperative.with_six_votes()
    (by_hands, first, second) =
      (coop.opened("Accounts"), coop.proposed_by_name("Loan"), coop.proposed_by_name("Sale"))
    refusal = "This motion is taken by show of hands."
    expect coop.secretary.send(coop.casting(by_hands, "Anne", ["Anne"], :against)) fails e
      and e.message == refusal
    expect coop.secretary.send(Server.votes.close(coop.meeting, by_hands, 6)) fails e
      and e.message == refusal
    coop.count(by_hands, 6, 0)

    casting = coop.casting(first, "Anne", ["Anne"], :in_favor)
    expect coop.secretary.send(casting) fails e
      and e.message == "This motion hasn't been opened yet."
    coop.open(first)
    coop.secretary.send(casting)
    coop.close(first)
    expect coop.secretary.send(casting) fails e and e.message == "This motion has been closed."
    expect coop.close(first) fails e and e.message == "This motion has been closed."
    expect coop.count(first, 0, 1) fails e and e.message.contains("added up from the votes")

    coop.open(second)
    coop.close(second)
    expect coop.outcome(first) == (1, 0, 0, true) and coop.outcome(second) == (0, 0, 0, false)
  })
}

test "a motion isn't closed with more votes uncast than the secretary was told" {
  play(() => {
    coop = cooperative.with_six_votes()
    id = coop.opened_by_name("New press")
    coop.secretary.send(coop.casting(id, "Anne", ["Anne"], :in_favor))
    closing = Server.votes.close(coop.meeting, id, 5)
    coop.secretary.send(coop.casting(id, "Anne", ["Anne"], none))
    expect coop.secretary.send(closing) fails e
      and e.message.starts_with("A vote has just been cleared.")
    coop.secretary.send(coop.casting(id, "Anne", ["Anne", "Élise"], :against))
    coop.secretary.send(closing)
    expect coop.outcome(id) == (0, 2, 0, false)
  })
}

test "a secretary who is a grower casts their own vote as its holder" {
  play(() => {
    coop = cooperative.with_six_votes()
    (clerk, account_id) = invited("clerk", :secretary)
    coop.secretary.send(Server.links.link(account_id, coop.id("Claire")))
    id = coop.opened_by_name("New press")
    for name in ["Anne", "Claire"] { clerk.send(coop.casting(id, name, [name], :against)) }
    expect coop.votes_seen(id, clerk)[..3]
      == ["Anne against secretary", "Bruno", "Claire against holder"]
  })
}
