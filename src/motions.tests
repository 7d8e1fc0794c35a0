import server/scenarios
import ./cooperative { carried_on }
import ./growers { enrolled }
import ./main { play }
import ./meetings
import ./state { GrowerDetails }

with scenarios

test "a motion's roll stays as it opened, whoever comes, goes or changes their choices" {
  play(() => {
    coop = cooperative.with_quorum()
    accounts = coop.opened("Accounts")
    frozen = coop.roll_of(accounts)
    expect carried_on(frozen) == ["Flore by Denis"]

    coop.file("Flore", ["Anne"])
    coop.check_in(["Bruno", "Claire"])
    coop.check_out("Denis")
    _ = enrolled(coop.secretary, "Gilles")
    renaming = Edit.of(
      GrowerDetails { name: "Flore", estate: "" },
      GrowerDetails { name: "Flora", estate: "" },
    )
    _ = coop.secretary.send(Server.growers.update(coop.id("Flore"), renaming))
    coop.count(accounts, 2, 1)
    expect coop.roll_of(accounts) == frozen
    expect carried_on(coop.roll_of(coop.opened("New press"))) == ["Flora by Anne"]
  })
}

test "a motion opens only once, with a quorum, and after the last one has been counted" {
  play(() => {
    coop = cooperative.planned()
    (accounts, press) = (coop.proposed("Accounts"), coop.proposed("New press"))
    expect coop.open(accounts) fails e and e.message == "The doors haven't been opened yet."
    coop.open_doors()
    coop.check_in(["Anne", "Bruno"])
    expect coop.open(accounts) fails e
      and e.message == "There's no quorum. It takes 3, and the hall has 2."
    coop.check_in(["Claire"])
    coop.open(accounts)

    still_open = "“Accounts” is still open. Record its count first."
    expect coop.open(press) fails e and e.message == still_open
    expect coop.adjourn() fails e and e.message == still_open
    coop.count(accounts, 3, 0)
    expect coop.open(accounts) fails e and e.message == "This motion has already been opened."
    coop.open(press)
  })
}

test "a motion isn't opened in words that the secretary hasn't seen, or reworded once it's open" {
  play(() => {
    coop = cooperative.with_quorum()
    id = coop.proposed("Borrow 80")
    (seen, reworded) = (coop.seen_motion(id), Wording { title: "Borrow 8,000", text: "" })
    _ = coop.secretary.send(
      Server.motions.reword(coop.meeting, id, Edit.of(seen.value.wording, reworded))
    )
    expect coop.secretary.send(Server.motions.open(coop.meeting, seen)) fails e
      and e.code == "changed_elsewhere"

    coop.open(id)
    rewording = Server.motions.reword(coop.meeting, id, Edit.of(reworded, seen.value.wording))
    removing = Server.motions.remove(coop.meeting, coop.seen_motion(id))
    expect coop.secretary.send(rewording) fails e and e.message.contains("already been opened")
    expect coop.secretary.send(removing) fails e and e.message.contains("already been opened")
  })
}

test "a count is limited by the frozen roll, and not by who is in the hall now" {
  play(() => {
    coop = cooperative.with_quorum()
    id = coop.proposed("Accounts")
    expect coop.count(id, 1, 0) fails e and e.message == "This motion hasn't been opened yet."
    coop.open(id)
    coop.check_in(["Bruno"])
    expect coop.count(id, 3, 1) fails e
      and e.message == "That makes 4 votes, but this motion's roll has only 3."
  })
}

test "the terms are fixed once a motion has opened, though the other details aren't" {
  play(() => {
    coop = cooperative.with_quorum()
    coop.count(coop.opened("Accounts"), 3, 0)
    details = coop.secretary.send(Server.meetings.one(coop.meeting)).details
    var loosened = copy details, moved = copy details
    loosened.terms.limit = 5
    moved.place = "The cellar"
    expect coop.secretary.send(
      Server.meetings.update(coop.meeting, Edit.of(details, loosened))
    ) fails e and e.message.contains("once a motion has opened")
    expect coop.secretary.send(Server.meetings.update(coop.meeting, Edit.of(details, moved)))
      == moved
  })
}
