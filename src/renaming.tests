// Renaming a grower changes no page of an adjourned meeting whose roll has them.
import test_tabs { BrowserTab, css }
import server/scenarios
import ./cooperative { Cooperative, column }
import ./growers
import ./main { play }
import ./meetings
import ./votes { rows_in }

with scenarios, test_tabs

// For a cooperative that's like `with_six_votes`, once Élise has instructed against "New press".
pub fn expect_denis_and_elise(coop: Cooperative) {
  desk = coop.secretary.open_tab("/meetings/{coop.meeting}/requests")
  expect rows_in(desk, "main", 3)[..3]
    == ["Flore|1|1. Denis ✓", "Bruno|2|1. Denis ✓ 2. Anne", "Élise|3|1. Denis 2. Anne ✓"]
  desk.click("Motions")
  desk.click("New press")
  expect rows_in(desk, ".instruction-list", 2) == ["Élise|Against"]
}

test "an adjourned meeting keeps the names that it had, and the next one has the new ones" {
  play(() => {
    coop = cooperative.with_six_votes()
    (flore, id) = (coop.grower("Flore"), coop.proposed_by_name("New press"))
    coop.secretary.send(coop.instructing(id, "Élise", :against))
    coop.open(id)
    coop.close(id)
    coop.adjourn()
    coop.rename("Denis", "Paul")
    coop.rename("Élise", "Hugo")
    expect_denis_and_elise(coop)
    expect flore.open_tab("/meetings/{coop.meeting}/proxies").texts(css(".on-file div"))
      == ["1. Denis"]

    today: List<Text> = ["Anne", "Bruno", "Claire", "Flore", "Gaston", "Hugo", "Paul"]
    next = Cooperative {
      ..coop,
      meeting: coop.secretary.send(Server.meetings.plan(coop.details())),
    }

    next.file("Élise", ["Denis"])
    desk = coop.secretary.open_tab("/growers")
    expect column(desk, 1) == today
    desk.visit("/meetings/{next.meeting}/requests")
    expect rows_in(desk, "main", 3) == ["Hugo|1|1. Paul"]
    desk.visit("/meetings/{next.meeting}/motions/{next.proposed_by_name("Loan")}")
    expect rows_in(desk, ".instruction-list", 1) == today
  })
}
