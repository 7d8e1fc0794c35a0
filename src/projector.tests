import test_tabs { BrowserTab, css }
import server/scenarios { anonymous, becomes_true, move_clock, wait }
import ../share/terms { Terms }
import ./account { joined }
import ./cooperative { Cooperative, enrolled }
import ./growers
import ./main { play }
import ./screens { expect_motion, expect_texts, four }
import ./state { MeetingDetails, Title }

with scenarios

fn address(coop: Cooperative) -> Text { "/meetings/{coop.meeting}/hall" }

const six_of_seven: List<Text> = [
  "6 of 7 members represented",
  "3 in person, 3 by proxy",
  "Quorum of 4 reached",
]

const of_simple = "Simple majority. It has 6 votes on its roll."
const of_two_thirds = "Two-thirds majority. It needs 4 of the 6 votes on its roll."
const of_press = "Two-thirds majority, by name. It needs 4 of the 6 votes on its roll."
const after_closing = "The count is shown once the vote closes."

test "the hall screen follows a meeting from before its doors open until after it's adjourned"
    with test_tabs {
  set_time_limit(2m)
  play(() => {
    coop = cooperative.seven_members()
    loan = coop.proposed("Loan", majority: :two_thirds)
    accounts = coop.proposed("Accounts")
    press = coop.proposed_by_name("New press", majority: :two_thirds)
    wall = coop.secretary.open_tab("/meetings/{coop.meeting}/journal")
    wall.click("Hall screen")
    expect wall.address() == address(coop) and wall.texts(css("h1, h2")) == ["Annual meeting"]
    expect_texts(wall, "p", ["Monday, March 1, 2027 at 6:00 PM", "The doors aren't open yet."])

    coop.open_doors()
    coop.check_in(["Anne"])
    expect_texts(wall, "p", [
      "3 of 7 members represented",
      "1 in person, 2 by proxy",
      "Quorum of 4 not reached",
    ])
    coop.check_in(["Claire", "Denis"])
    expect_texts(wall, "p", six_of_seven)

    coop.open(accounts)
    expect_motion(wall, ["Accounts", of_simple, "Being voted on"], [])
    coop.count(accounts, 3, 2)
    expect_motion(wall, ["Accounts", of_simple, "Adopted"], four(3, 2, 0, 1))

    // This one is earlier on the agenda.
    coop.open(loan)
    coop.check_out("Denis")
    expect_texts(wall, ".attendance p", [
      "4 of 7 members represented",
      "2 in person, 2 by proxy",
      "Quorum of 4 reached",
    ])
    expect_motion(wall, ["Loan", of_two_thirds, "Being voted on"], [])
    coop.count(loan, 3, 1, abstaining: 2)
    coop.count(accounts, 2, 3)
    wait(5s)
    expect_motion(wall, ["Loan", of_two_thirds, "Rejected"], four(3, 1, 2, 0))

    coop.check_in(["Denis"])
    coop.open(press)
    coop.secretary.send(coop.casting(press, "Anne", ["Anne", "Élise"], :in_favor))
    coop.secretary.send(coop.casting(press, "Denis", ["Denis", "Bruno"], :in_favor))
    coop.secretary.send(coop.casting(press, "Denis", ["Flore"], :against))
    coop.close(press)
    gaston = coop.grower("Gaston").open_tab(address(coop))
    expect_motion(gaston, ["New press", of_press, "Adopted"], four(4, 1, 0, 1))
    coop.correct(press, "Anne", :abstaining)
    for tab in [copy gaston, copy wall] {
      expect_motion(tab, ["New press", of_press, "Rejected"], four(3, 1, 1, 1))
      expect tab.texts(css("a, button, input, select, nav")) == ["Back to the meeting"]
    }

    expect wall.screen() == gaston.screen()

    coop.adjourn()
    journaled = coop.events()
    _ = enrolled(coop.secretary, "Hélène")
    gaston.reload()
    for tab in [copy gaston, copy wall] {
      expect_texts(tab, ".attendance p", six_of_seven + ["The meeting is adjourned."])
      expect_motion(tab, ["New press", of_press, "Rejected"], four(3, 1, 1, 1))
      expect tab.texts(css("h1")) == ["Annual meeting"]
    }

    expect coop.events() == journaled
    wall.click("Back to the meeting")
    expect wall.address() == "/meetings/{coop.meeting}"
  })
}

test "while a motion is open by name, even a secretary's screen only tells how many votes are cast"
    with test_tabs {
  play(() => {
    coop = cooperative.with_six_votes()
    id = coop.proposed_by_name("New press", majority: :two_thirds)
    for name in ["Flore", "Claire"] { coop.secretary.send(coop.instructing(id, name, :against)) }
    coop.open(id)
    (wall, gaston) =
      (coop.secretary.open_tab(address(coop)), coop.grower("Gaston").open_tab(address(coop)))
    voting: List<Text> = ["New press", of_press, "Being voted on", after_closing]
    expect_motion(wall, voting, ["Cast 1", "Not cast 5"])

    // Enough are in favor to adopt it, but it isn't decided until it closes.
    coop.secretary.send(coop.casting(id, "Anne", ["Anne", "Élise"], :in_favor))
    coop.secretary.send(coop.casting(id, "Denis", ["Denis", "Bruno"], :in_favor))
    for tab in [copy wall, copy gaston] { expect_motion(tab, voting, ["Cast 5", "Not cast 1"]) }
    expect wall.screen() == gaston.screen()
    expect not gaston.received_text().contains(`"in_favor":4`)

    coop.secretary.send(coop.casting(id, "Anne", ["Anne"], none))
    expect_motion(wall, voting, ["Cast 4", "Not cast 2"])
    coop.close(id)
    expect_motion(gaston, ["New press", of_press, "Rejected"], four(3, 1, 0, 2))
    expect gaston.received_text().contains(`"in_favor":3`)
  })
}

// The store's time stands still through a small step back, and follows a large one.
test "the motion that opened last is shown, even if the server's clock is set back" {
  play(() => {
    coop = cooperative.with_six_votes()
    ids = ["Loan", "Accounts", "Sale"].map(title => coop.proposed(title))
    step = each(0s, 30s, 1h)
    for at in [1, 2, 0] {
      coop.open(ids[at])
      expect coop.secretary.send(Server.projector.screen(coop.meeting)).motion?.id == ids[at]
      coop.count(ids[at], 1, 0)
      expect coop.secretary.send(Server.projector.screen(coop.meeting)).motion?.id == ids[at]
      move_clock(0s - step)
    }
  })
}

test "a motion that's put again under the same title takes the place of the first" {
  play(() => {
    coop = cooperative.with_six_votes()
    ids = [coop.proposed("Loan"), coop.proposed("Loan")]
    for id in each(copy ids, [ids[1], ids[0]]) {
      coop.open(id)
      coop.count(id, 1, 0)
      expect coop.secretary.send(Server.projector.screen(coop.meeting)).motion?.id == id
    }
  })
}

test "each meeting's screen has only its own motions" {
  play(() => {
    coop = cooperative.with_six_votes()
    other = coop.another_meeting()
    other.open_doors()
    other.check_in(["Anne", "Bruno", "Claire", "Denis"])
    id = coop.opened("Loan")
    expect coop.secretary.send(Server.projector.screen(other.meeting)).motion is none
    _ = other.opened("Sale")
    expect coop.secretary.send(Server.projector.screen(coop.meeting)).motion?.id == id
  })
}

test "the day and the time read the same in any browser" with test_tabs {
  play(() => {
    coop = cooperative.seven_members()
    abroad = test_tabs.open_blank_tab(browser: "abroad")
    abroad.set_language(each("fr-FR", "en-GB"))
    abroad.set_time_zone("Pacific/Honolulu")
    abroad.visit(address(coop))
    abroad.type("Email", "admin@example.com")
    abroad.type("Password", "a-password")
    abroad.click("Sign in")
    expect abroad.texts(css("main"))
      == coop.grower("Anne").open_tab(address(coop)).texts(css("main"))
  })
}

test "a visitor, a newcomer and a former member are sent nothing of the meeting" with test_tabs {
  play(() => {
    coop = cooperative.with_six_votes()
    gaston = coop.grower("Gaston")
    coop.count(coop.opened("New press"), 4, 1)
    coop.adjourn()
    coop.secretary.send(Server.growers.end_membership(coop.id("Gaston")))
    for (outsider, heading) in [
      (anonymous(), "Welcome"),
      (joined("hugo"), "Ask the secretary to link your account to your name on the register."),
      (copy gaston, "Your membership has ended."),
    ] {
      tab = outsider.open_tab(address(coop))
      expect tab.texts(css("h1")) == [heading]
      for secret in ["Annual meeting", "New press", "2027-03-01"] {
        expect not tab.received_text().contains(secret)
      }

      expect outsider.send(Server.projector.screen(coop.meeting)) fails e
        and e.kind is :signed_out | :forbidden
    }
  })
}

test "a screen that's left open goes when its member's membership ends" with test_tabs {
  play(() => {
    coop = cooperative.seven_members()
    wall = coop.grower("Gaston").open_tab(address(coop))
    coop.secretary.send(Server.growers.end_membership(coop.id("Gaston")))
    expect_texts(wall, "h1", ["Your membership has ended."])
  })
}

// ## In a real browser

fn expect_to_fit(tab: BrowserTab) {
  tab.resize(390, 800)
  expect not tab.overflows_horizontally(css("html, main, h1, h2, p, dt, dd"))

  tab.resize(1280, 720)
  expect not tab.overflows_horizontally(css("html, main, h1, h2, p, dt, dd"))
  for box in tab.bounding_boxes(css("html, main, main *")) {
    expect box.x >= 0.0 and box.x + box.width <= 1280.0
    expect box.y >= 0.0 and box.y + box.height <= 720.0
  }

  // A figure has one line, which is as high as its type.
  expect tab.bounding_boxes(css("dd")).all(box => box.height >= 72.0)
}

const long_title = "Assemblée générale extraordinaire de la cave coopérative des vignerons réunis de Saint-Maurice-sur-Eygues, Vinsobres et Mirabel-aux-Baronnies, seconde séance 27"

expect long_title.char_count() == 160

test "a meeting of 2,000 with the longest titles fits the projector and a phone" with test_tabs {
  set_time_limit(5m)
  play(() => {
    coop = cooperative.numbered(2000, Terms { limit: 20, quorum: :half })
    coop.set_details(MeetingDetails { ..coop.details(), title: long_title })
    for number in 91..=1800 {
      _ = coop.secretary.send(coop.first_filing("{number}", ["{number % 90 + 1}"]))
    }

    coop.open_doors()
    coop.check_in_numbers(1, 90)
    coop.count(coop.opened(long_title, majority: :two_thirds), 1200, 450, abstaining: 100)
    coop.adjourn()
    wall = coop.secretary.open_tab(address(coop))
    expect_to_fit(wall)
    expect wall.texts(css("h1")) == [long_title]
      and wall.is_visible("1800 of 2000 members represented")
    terms = "Two-thirds majority. It needs 1200 of the 1800 votes on its roll."
    expect_motion(wall, [long_title, terms, "Adopted"], four(1200, 450, 100, 50))

    whole = wall.bounding_box(css(".bar")).width
    shares = wall.bounding_boxes(css(".bar > *")).map(part => (1800.0 * part.width / whole).round())
    expect shares == [1200.0, 450.0, 100.0, 50.0]
  })
}

test "titles in the widest letter fit too, at the most that each size of type takes"
    with test_tabs {
  set_time_limit(2m)
  play(() => {
    coop = cooperative.with_six_votes()
    wall = coop.secretary.open_tab(address(coop))
    for length in [40, 90, 160] {
      title: Title = "W".repeat(length)
      coop.set_details(MeetingDetails { ..coop.details(), title })
      id = coop.proposed_by_name(title, majority: :two_thirds)
      coop.open(id)
      expect_motion(
        wall,
        [title, of_press, "Being voted on", after_closing],
        ["Cast 0", "Not cast 6"],
      )
      expect_to_fit(wall)
      coop.close(id)
      expect_motion(wall, [title, of_press, "Rejected"], four(0, 0, 0, 6))
      expect_to_fit(wall)
    }
  })
}
