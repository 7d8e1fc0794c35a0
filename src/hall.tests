import test_tabs { css }
import server/scenarios
import ./cooperative { column }
import ./growers { enrolled }
import ./main { play }
import ./meetings { seen_meeting }

with scenarios

test "the secretary opens the doors, and checks people in and out" with test_tabs {
  play(() => {
    coop = cooperative.planned()
    tab = coop.secretary.open_tab("/meetings/{coop.meeting}/door")
    expect not tab.is_visible("Check in Anne")
    tab.click("Open the doors")
    tab.click("Open them")
    for name in ["Anne", "Claire", "Élise"] { tab.click("Check in {name}") }
    tab.click("Check out Claire")
    expect column(tab, 1) == ["Anne", "Bruno", "Claire", "Denis", "Élise", "Flore"]
    expect column(tab, 4) == ["1", "", "", "", "1", ""]

    tab.type("Find a grower", "elise")
    expect column(tab, 2) == ["In person"]
  })
}

test "only a secretary checks people in, and only while the meeting is in session" {
  play(() => {
    coop = cooperative.planned()
    expect coop.check_in(["Anne"]) fails e and e.message == "The doors haven't been opened yet."
    coop.open_doors()
    arriving = Server.hall.set_present(coop.meeting, coop.id("Anne"), true)
    expect coop.grower("Anne").send(arriving) fails e and e.kind is :forbidden
    expect coop.secretary.send(Server.hall.set_present(coop.meeting, "nobody", true)) fails e
      and e.kind is :not_found
    coop.adjourn()
    expect coop.check_in(["Anne"]) fails e and e.message == "This meeting has been adjourned."
  })
}

test "an adjourned meeting keeps its last roll, and can't be reopened or canceled" {
  play(() => {
    coop = cooperative.in_session()
    coop.check_in(["Anne", "Bruno"])
    last = coop.secretary.send(Server.hall.roll(coop.meeting))
    coop.adjourn()
    _ = enrolled(coop.secretary, "Gilles")
    expect coop.secretary.send(Server.hall.roll(coop.meeting)) == last

    expect coop.open_doors() fails e and e.message == "This meeting has been adjourned."
    canceling = Server.meetings.cancel(seen_meeting(coop.secretary, coop.meeting))
    expect coop.secretary.send(canceling) fails e and e.message.contains("stays on record")
  })
}
