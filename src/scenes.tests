// Scenes that are played both on a new cooperative and on data that an earlier release saved.
import test_tabs { css }
import server/scenarios { becomes_true, wait }
import ../share/tally { Tally }
import ./cooperative { Cooperative }
import ./screens { rows_in }
import ./state { Event }

// Takes a drafted simple motion, "New press", in a cooperative that's like `with_six_votes`.
pub fn take_on_screens(coop: Cooperative, id: Str) {
  (address, earlier) = ("/meetings/{coop.meeting}/motions", coop.events())
  desk = coop.secretary.open_tab(address)
  desk.click("More for New press")
  desk.click("Reword")
  expect desk.value("Taken") == "show_of_hands"
  desk.type("Taken", "by_name")
  desk.click("Save")
  expect desk.is_visible("Simple majority, by name")
  desk.click("Open New press")
  desk.click("Freeze the roll")
  expect desk.is_visible("0 of 6 votes cast") and not desk.is_visible("Record the count")

  denis = coop.grower("Denis").open_tab("/meetings/{coop.meeting}")
  denis.click("Go to the vote.")
  expect denis.texts(css("main h2"))[0] == "Your votes on “New press”"
  denis.click("All of Denis's votes: For")
  denis.click("Bruno's vote: Against")
  expect denis.texts(css(".ballot li > span")) == ["Denis", "Bruno", "Flore"]
  expect denis.texts(css(".ballot [aria-pressed=true]")) == ["For", "Against", "For"]
  expect not denis.is_visible("Close the motion") and not denis.is_visible("Find a holder")

  desk.type("Find a holder", "elise")
  expect becomes_true(5s, () => rows_in(desk, ".holder-list", 1) == ["Anne"])
  wait(1s)
  desk.click("All of Anne's votes: Abstaining")
  desk.type("Find a holder", "")

  claire = coop.grower("Claire").open_tab("{address}/{id}")
  claire.click("Claire's vote: Against")
  expect claire.is_visible("6 of 6 votes cast")
  claire.click("Claire's vote: Clear")
  bruno = coop.grower("Bruno").open_tab("{address}/{id}")
  expect bruno.is_visible("Denis holds your vote, and it's cast: against.")
  wait(5s)
  expect [copy desk, copy denis, copy claire, copy bruno].all(
    tab => tab.is_visible("5 of 6 votes cast")
  )
  expect rows_in(desk, ".holder-list", 1) == ["Anne", "Claire", "Denis"]
  desk.click("Still to cast")
  expect rows_in(desk, ".holder-list", 1) == ["Claire"]

  desk.click("Close the motion")
  expect desk.is_visible("1 vote isn't cast, and will stay not cast.")
  desk.click("Close it")
  expect desk.is_visible("2 for, 1 against, 2 abstaining, 1 not cast")
    and desk.is_visible("Adopted")
  expect becomes_true(5s, () => claire.is_visible("Adopted") and claire.count(css(".ballot")) == 0)
  claire.set_printing(true)
  expect rows_in(claire, ".vote-table", 4) == [
    "Anne|Abstaining|Anne|Entered by a secretary",
    "Bruno|Against|Denis|Cast by Denis",
    "Claire|Not cast|Claire|",
    "Denis|For|Denis|Cast by Denis",
    "Élise|Abstaining|Anne|Entered by a secretary",
    "Flore|For|Denis|Cast by Denis",
  ]

  count = Tally { in_favor: 2, against: 1, abstaining: 2 }
  links = ["Denis", "Claire", "Bruno"].map(name => Event.account_linked(name))
  expect coop.events()
    == earlier + [Event.motion_opened("New press")] + links + [Event.counted("New press", count)]
}

// For a cooperative that's like `with_six_votes`, once Élise has instructed against "New press".
pub fn expect_denis_and_elise(coop: Cooperative) {
  desk = coop.secretary.open_tab("/meetings/{coop.meeting}/requests")
  expect rows_in(desk, "main", 3)[..3]
    == ["Flore|1|1. Denis ✓", "Bruno|2|1. Denis ✓ 2. Anne", "Élise|3|1. Denis 2. Anne ✓"]
  desk.click("Motions")
  desk.click("New press")
  expect rows_in(desk, ".instruction-list", 2) == ["Élise|Against"]
}
