import test_tabs { BrowserTab, css }
import server/scenarios { anonymous, becomes_true }
import ../share/terms { Terms }
import ./account { joined }
import ./cooperative { Cooperative }
import ./growers { enrolled }
import ./main { play }
import ./meetings { details_for }

with scenarios

// Four of the seven members make a quorum, and each may carry two proxies.
fn seven_members() -> Cooperative {
  details = details_for("2027-03-01", Terms { limit: 2, quorum: :half })
  coop = cooperative.founded("Anne\nBruno\nClaire\nDenis\nÉlise\nFlore\nGaston", details)
  coop.file("Flore", ["Denis"])
  coop.file("Bruno", ["Denis", "Anne"])
  coop.file("Élise", ["Denis", "Anne"])
  coop
}

fn address(coop: Cooperative) -> Text { "/meetings/{coop.meeting}/hall" }

// Waits, with no reload, until the matches read like this.
fn expect_texts(tab: BrowserTab, selector: Str, expected: List<Text>) {
  _ = becomes_true(5s, () => tab.texts(css(selector)) == expected)
  expect tab.texts(css(selector)) == expected
}

const six_of_seven: List<Text> = [
  "6 of 7 members represented",
  "3 in person, 3 by proxy",
  "Quorum of 4 reached",
]

test "the hall screen follows a meeting from before its doors open until after it's adjourned"
    with test_tabs {
  play(() => {
    coop = seven_members()
    wall = coop.secretary.open_tab("/meetings/{coop.meeting}/journal")
    wall.click("Hall screen")
    expect wall.address() == address(coop) and wall.texts(css("h1")) == ["Annual meeting"]
    expect_texts(wall, "p", ["Monday, March 1, 2027 at 6:00 PM", "The doors aren't open yet."])
    expect wall.texts(css("a, button, input, select, nav")) == ["Back to the meeting"]

    coop.open_doors()
    coop.check_in(["Anne"])
    expect_texts(wall, "p", [
      "3 of 7 members represented",
      "1 in person, 2 by proxy",
      "Quorum of 4 not reached",
    ])
    coop.check_in(["Claire", "Denis"])
    expect_texts(wall, "p", six_of_seven)

    coop.adjourn()
    _ = enrolled(coop.secretary, "Hélène")
    expect_texts(wall, "p", six_of_seven + ["The meeting is adjourned."])
    expect wall.texts(css("h1")) == ["Annual meeting"]
    wall.click("Back to the meeting")
    expect wall.address() == "/meetings/{coop.meeting}"
  })
}

test "the day and the time read the same in any browser" with test_tabs {
  play(() => {
    coop = seven_members()
    abroad = test_tabs.open_blank_tab(browser: "abroad")
    abroad.set_language(each("fr-FR", "en-GB"))
    abroad.set_time_zone("Pacific/Honolulu")
    abroad.visit(address(coop))
    abroad.type("Email", "admin@example.com")
    abroad.type("Password", "a-password")
    abroad.click("Sign in")
    expect abroad.texts(css("main"))
      == coop.grower("Anne").open_tab(address(coop)).texts(css("main"))
  })
}

test "a visitor, a newcomer and a former member are sent nothing of the meeting" with test_tabs {
  play(() => {
    coop = cooperative.with_six_votes()
    gaston = coop.grower("Gaston")
    coop.count(coop.opened("New press"), 4, 1)
    coop.adjourn()
    coop.secretary.send(Server.growers.end_membership(coop.id("Gaston")))
    for (outsider, heading) in [
      (anonymous(), "Welcome"),
      (joined("hugo"), "Ask the secretary to link your account to your name on the register."),
      (copy gaston, "Your membership has ended."),
    ] {
      tab = outsider.open_tab(address(coop))
      expect tab.texts(css("h1")) == [heading]
      for secret in ["Annual meeting", "New press", "2027-03-01"] {
        expect not tab.received_text().contains(secret)
      }

      expect outsider.send(Server.projector.screen(coop.meeting)) fails e
        and e.kind is :signed_out | :forbidden
    }
  })
}

test "a screen that's left open goes when its member's membership ends" with test_tabs {
  play(() => {
    coop = seven_members()
    wall = coop.grower("Gaston").open_tab(address(coop))
    coop.secretary.send(Server.growers.end_membership(coop.id("Gaston")))
    expect_texts(wall, "h1", ["Your membership has ended."])
  })
}
