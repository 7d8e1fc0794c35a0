// Renaming a grower changes no page of an adjourned meeting whose roll has them.
import calls { Edit }
import test_tabs { BrowserTab, css }
import server/scenarios
import ./cooperative { Cooperative }
import ./growers
import ./main { play }
import ./scenes { expect_denis_and_elise }
import ./screens { column, rows_in }
import ./state { GrowerDetails, UserName }

with scenarios, test_tabs

test "an adjourned meeting keeps the names that it had, and the next one has the new ones" {
  play(() => {
    coop = cooperative.with_six_votes()
    (flore, id) = (coop.grower("Flore"), coop.proposed_by_name("New press"))
    coop.secretary.send(coop.instructing(id, "Élise", :against))
    coop.open(id)
    coop.close(id)
    coop.adjourn()
    coop.rename("Denis", "Paul")
    coop.rename("Élise", "Hugo")
    expect_denis_and_elise(coop)
    expect flore.open_tab("/meetings/{coop.meeting}/proxies").texts(css(".on-file div"))
      == ["1. Denis"]

    today: List<Text> = ["Anne", "Bruno", "Claire", "Flore", "Gaston", "Hugo", "Paul"]
    next = coop.another_meeting()
    next.file("Élise", ["Denis"])
    desk = coop.secretary.open_tab("/growers")
    expect column(desk, 1) == today
    desk.visit("/meetings/{next.meeting}/requests")
    expect rows_in(desk, "main", 3) == ["Hugo|1|1. Paul"]
    desk.visit("/meetings/{next.meeting}/motions/{next.proposed_by_name("Loan")}")
    expect rows_in(desk, ".instruction-list", 1) == today
  })
}

test "a motion keeps the name that it opened with, and its meeting the one that it adjourned with" {
  set_time_limit(2m)
  play(() => {
    coop = cooperative.with_six_votes()
    (denis, id) = (coop.grower("Denis"), coop.opened_by_name("New press"))
    coop.rename("Denis", "Paul")
    denis.send(coop.casting(id, "Denis", ["Denis", "Flore", "Bruno"], :in_favor))
    coop.close(id)
    coop.correct(id, "Denis", :against)

    desk = coop.secretary.open_tab("/meetings/{coop.meeting}/motions/{id}")
    expect rows_in(desk, ".vote-table", 4).filter(row => row.contains("Denis")) == [
      "Bruno|For|Denis|Cast by Denis",
      "Denis|Against|Denis|Entered by a secretary",
      "Flore|For|Denis|Cast by Denis",
    ]
    desk.click("Journal")
    expect desk.texts(css(".journal strong"))[0]
      .starts_with("Denis's vote on “New press” was corrected")
    expect_paul(coop, desk)

    coop.adjourn()
    renaming =
      Edit.of(GrowerDetails { name: "Paul", estate: "" }, GrowerDetails { name: "Luc", estate: "" })
    _ = coop.secretary.send(Server.growers.update(coop.id("Denis"), renaming))
    expect_paul(coop, desk)
  })
}

fn expect_paul(coop: Cooperative, desk: BrowserTab) {
  desk.visit("/meetings/{coop.meeting}")
  expect desk.texts(css(".holder h3")) == ["Paul", "Anne", "Claire"]
  desk.click("Requests")
  expect column(desk, 3)[..3] == ["1. Paul ✓", "1. Paul ✓ 2. Anne", "1. Paul 2. Anne ✓"]
}

// All that each page shows, for every address that links lead to from the meeting's own.
fn every_page(tab: BrowserTab, meeting_id: Str) -> List<Text> {
  links = "a[href^='/meetings/{meeting_id}']"
  var addresses: List<Text> = ["/meetings/{meeting_id}"], screens = List<Text>()
  while screens.size < addresses.size {
    tab.visit(addresses[screens.size])
    screens.push(tab.screen())
    for label in tab.texts(css(links)) {
      address = tab.attribute(css(links, text: label), "href") else panic("it's a link")
      if not addresses.has(address) { addresses.push(address) }
    }
  }

  screens
}

test "renaming everyone on an adjourned meeting's roll changes none of its pages" {
  set_time_limit(5m)
  play(() => {
    coop = cooperative.with_six_votes()
    flore = coop.grower("Flore")
    (taken, shelved) = (coop.proposed_by_name("New press"), coop.proposed_by_name("Sale"))
    for id in [taken, shelved] {
      for name in ["Claire", "Élise", "Flore"] {
        coop.secretary.send(coop.instructing(id, name, :against))
      }
    }

    coop.count(coop.opened("Accounts"), 4, 2)
    coop.open(taken)
    coop.close(taken)
    coop.correct(taken, "Bruno", :in_favor)
    coop.adjourn()

    tabs = [coop.secretary.open_tab("/"), flore.open_tab("/")]
    minutes = tabs.map(tab => every_page(tab, coop.meeting))
    expect minutes.map(pages => pages.size) == [13, 8]

    // The new names sort the other way around.
    for at, name in coop.ids.keys() {
      coop.rename(
        UserName.of(name) else panic("it's a name"),
        UserName.of("Heir {9 - at}") else panic("it's a name"),
      )
    }

    for at, tab in tabs { expect every_page(tab, coop.meeting) == minutes[at] }
  })
}

test "someone who had left before the meeting goes by their present name" {
  play(() => {
    coop = cooperative.planned()
    coop.file("Flore", ["Bruno", "Denis"])
    coop.secretary.send(Server.growers.end_membership(coop.id("Bruno")))
    coop.open_doors()
    coop.rename("Denis", "Dennis")
    coop.adjourn()
    coop.rename("Bruno", "Hugo")
    desk = coop.secretary.open_tab("/meetings/{coop.meeting}/requests")
    expect column(desk, 3) == ["1. Hugo 2. Dennis"]
  })
}
