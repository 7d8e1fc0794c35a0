import test_tabs { css }
import server/scenarios { becomes_true }
import ./cooperative { enrolled }
import ./main { play }
import ./screens { column }

with scenarios

test "the secretary opens the doors, and checks people in and out" with test_tabs {
  play(() => {
    coop = cooperative.planned()
    tab = coop.secretary.open_tab("/meetings/{coop.meeting}/door")
    expect not tab.is_visible("Check in Anne")
    tab.click("Open the doors")
    tab.click("Open them")
    for name in ["Anne", "Claire", "Élise"] { tab.click("Check in {name}") }
    tab.click("Check out Claire")
    expect column(tab, 1) == ["Anne", "Bruno", "Claire", "Denis", "Élise", "Flore"]
    expect column(tab, 4) == ["1", "", "", "", "1", ""]

    tab.type("Find a grower", "elise")
    expect column(tab, 2) == ["In person"] and tab.is_visible("Showing 1 of 6 members")
  })
}

test "only a secretary checks people in, and only while the meeting is in session" {
  play(() => {
    coop = cooperative.planned()
    expect coop.check_in(["Anne"]) fails e and e.message == "The doors haven't been opened yet."
    coop.open_doors()
    arriving = Server.hall.set_present(coop.meeting, coop.id("Anne"), true)
    expect coop.grower("Anne").send(arriving) fails e and e.kind is :forbidden
    expect coop.secretary.send(Server.hall.set_present(coop.meeting, "nobody", true)) fails e
      and e.kind is :not_found
    coop.adjourn()
    expect coop.check_in(["Anne"]) fails e and e.message == "This meeting has been adjourned."
  })
}

test "an adjourned meeting keeps its last roll, and can't be reopened or canceled" {
  play(() => {
    coop = cooperative.in_session()
    coop.check_in(["Anne", "Bruno"])
    last = coop.secretary.send(Server.hall.roll(coop.meeting))
    coop.adjourn()
    _ = enrolled(coop.secretary, "Gilles")
    expect coop.secretary.send(Server.hall.roll(coop.meeting)) == last

    expect coop.open_doors() fails e and e.message == "This meeting has been adjourned."
    expect coop.cancel() fails e and e.message.contains("stays on record")
  })
}

test "a grower's screen follows the hall" with test_tabs {
  play(() => {
    coop = cooperative.in_session()
    tab = coop.grower("Flore").open_tab("/meetings/{coop.meeting}")
    expect tab.is_visible("If you're away, nobody will vote for you.")
    expect tab.is_visible("3 more needed for a quorum")

    coop.file("Flore", ["Denis"])
    coop.file("Bruno", ["Denis"])
    coop.check_in(["Anne"])
    expect becomes_true(5s, () => tab.is_visible("2 more needed for a quorum"))
    expect tab.is_visible("1 of 6 members represented") and tab.is_visible("Quorum 3")
    expect tab.has_text(css(".own-vote"), "Nobody carries your vote until")

    coop.check_in(["Denis"])
    expect becomes_true(5s, () => tab.is_visible("Denis carries your vote."))
    coop.check_in(["Flore"])
    expect becomes_true(5s, () => tab.is_visible("You hold your own vote, in person."))
    expect tab.texts(css(".holder p")) == ["for Bruno"]
  })
}

test "the roll's figures, drawings and lists agree with the hall" with test_tabs {
  play(() => {
    coop = cooperative.in_session()
    coop.file("Flore", ["Denis"])
    coop.file("Bruno", ["Denis"])
    coop.check_in(["Anne", "Denis"])
    tab = coop.grower("Denis").open_tab("/meetings/{coop.meeting}")

    expect tab.is_visible("You hold 2 votes: your own, and by proxy for Flore.")
    expect tab.is_visible("3 of 6 members represented") and tab.is_visible("Quorum reached")
    expect tab.texts(css(".quorum dd")) == ["2", "1", "3"]
    expect tab.count(css("circle.in_person")) == 2 and tab.count(css("circle.by_proxy")) == 1
    expect tab.count(css("circle.unrepresented")) == 3
    for (part, share) in [("in_person", "33.3%"), ("by_proxy", "16.6%"), ("threshold", "50")] {
      expect tab.attribute(css(".bar .{part}"), "style")?.contains(share) == true
    }

    expect tab.texts(css(".holder h3")) == ["Denis", "Anne"]
    expect tab.texts(css(".holder strong")) == ["2 votes", "1 vote"]
    expect tab.texts(css(".holder small")) == ["Full", "Room for 1 more"]
    expect tab.texts(css(".missing li")) == ["Bruno", "Claire", "Élise"]

    tab.type("Find a vote", "flore")
    expect tab.texts(css(".holder h3")) == ["Denis"] and tab.count(css(".missing li")) == 0
  })
}
