import test_tabs { css, open_blank_tab }
import server/scenarios { becomes_true, wait }
import ../share/tally { Votes }
import ../share/terms { Terms }
import ./cooperative { carried_on, enrolled }
import ./main { play }
import ./screens { column }
import ./state { GrowerDetails }

with scenarios

test "a motion's roll stays as it opened, whoever comes, goes or changes their choices" {
  play(() => {
    coop = cooperative.with_quorum()
    accounts = coop.opened("Accounts")
    frozen = coop.roll_of(accounts)
    expect carried_on(frozen) == ["Flore by Denis"]

    coop.file("Flore", ["Anne"])
    coop.check_in(["Bruno", "Claire"])
    coop.check_out("Denis")
    _ = enrolled(coop.secretary, "Gilles")
    coop.rename("Flore", "Flora")
    coop.count(accounts, 2, 1)
    expect coop.roll_of(accounts) == frozen
    expect carried_on(coop.roll_of(coop.opened("New press"))) == ["Flora by Anne"]
  })
}

test "a motion opens only once, with a quorum, and after the last one has been counted" {
  play(() => {
    coop = cooperative.planned()
    (accounts, press) = (coop.proposed("Accounts"), coop.proposed("New press"))
    expect coop.open(accounts) fails e and e.message == "The doors haven't been opened yet."
    coop.open_doors()
    coop.check_in(["Anne", "Bruno"])
    expect coop.open(accounts) fails e
      and e.message == "There's no quorum. It takes 3, and the hall has 2."
    coop.check_in(["Claire"])
    coop.open(accounts)

    still_open = "“Accounts” is still open. Record its count first."
    expect coop.open(press) fails e and e.message == still_open
    expect coop.adjourn() fails e and e.message == still_open
    coop.count(accounts, 3, 0)
    expect coop.open(accounts) fails e and e.message == "This motion has already been opened."
    coop.open(press)
  })
}

test "a motion isn't opened in words that the secretary hasn't seen, or reworded once it's open" {
  play(() => {
    coop = cooperative.with_quorum()
    id = coop.proposed("Borrow 80")
    (seen, reworded) = (coop.seen_motion(id), Wording { title: "Borrow 8,000", text: "" })
    _ = coop.secretary.send(
      Server.motions.reword(coop.meeting, id, 0, Edit.of(seen.value.wording, reworded))
    )
    expect coop.secretary.send(Server.motions.open(coop.meeting, seen)) fails e
      and e.code == "changed_elsewhere"

    coop.open(id)
    rewording = Server.motions.reword(coop.meeting, id, 0, Edit.of(reworded, seen.value.wording))
    removing = Server.motions.remove(coop.meeting, coop.seen_motion(id), 0)
    expect coop.secretary.send(rewording) fails e and e.message.contains("already been opened")
    expect coop.secretary.send(removing) fails e and e.message.contains("already been opened")
  })
}

test "a count is limited by the frozen roll, and not by who is in the hall now" {
  play(() => {
    coop = cooperative.with_quorum()
    id = coop.proposed("Accounts")
    expect coop.count(id, 1, 0) fails e and e.message == "This motion hasn't been opened yet."
    coop.open(id)
    coop.check_in(["Bruno"])
    expect coop.count(id, 3, 1) fails e
      and e.message == "That makes 4 votes, but this motion's roll has only 3."

    abstaining = Edit.of(none, some(Tally { in_favor: 1, against: 1, abstaining: 2 }))
    expect coop.secretary.send(Server.motions.record_count(coop.meeting, id, abstaining)) fails e
      and e.message.starts_with("That makes 4 votes")
  })
}

// ## Through the page

test "the secretary writes the agenda" with test_tabs {
  play(() => {
    coop = cooperative.planned()
    tab = coop.secretary.open_tab("/meetings/{coop.meeting}/motions")
    for title in ["Reprot", "New press", "Accounts"] {
      tab.click("Add a motion")
      tab.type("Title", title)
      tab.click("Add to the agenda")
    }

    tab.click("More for Reprot")
    tab.click("Reword")
    tab.type("Title", "Report")
    tab.type("Adopted by", "two_thirds")
    tab.click("Save")
    tab.click("More for New press")
    tab.click("Remove")
    tab.click("Remove it")
    expect tab.texts(css(".agenda h3")) == ["Report", "Accounts"]
    expect tab.texts(css(".agenda p")) == ["Two-thirds majority", "Simple majority"]
    expect not tab.is_visible("Open Report")
  })
}

test "the secretary opens a motion, records its count, and corrects it" with test_tabs {
  play(() => {
    coop = cooperative.with_quorum()
    coop.check_in(["Bruno", "Claire", "Élise"])
    merger = Wording { title: "Merger", text: "", majority: :two_thirds }
    _ = coop.secretary.send(Server.motions.add(coop.meeting, merger))
    tab = coop.secretary.open_tab("/meetings/{coop.meeting}/motions")
    tab.click("Open Merger")
    tab.click("Freeze the roll")
    expect tab.is_visible("Voting now")

    tab.click("Record the count")
    tab.type("For", "3")
    tab.type("Against", "2")
    tab.type("Abstaining", "1")
    expect tab.is_visible("That's 6 of the roll's 6 votes, proxies included.")
    tab.click("Save the count")
    expect tab.is_visible("Rejected") and tab.is_visible("3 for, 2 against, 1 abstaining")

    tab.click("Correct the count")
    tab.type("For", "4")
    tab.type("Against", "0")
    tab.click("Save the count")
    tab.click("Motions")
    expect tab.is_visible("Adopted")
    expect tab.is_visible("Two-thirds majority · 4 for, 0 against, 1 abstaining, 1 not cast")
  })
}

test "a latecomer is shown that their proxy still holds the open motion's vote" with test_tabs {
  play(() => {
    coop = cooperative.with_quorum()
    _ = coop.opened("Accounts")
    coop.check_in(["Bruno", "Flore"])
    tab = coop.grower("Flore").open_tab("/meetings/{coop.meeting}")
    expect tab.is_visible("You hold your own vote, in person.")

    tab.click("Go by its frozen roll.")
    expect tab.is_visible("Denis carries your vote.")
      and tab.is_visible("3 of 6 members represented")
    away = "Not represented"
    expect column(tab, 2) == ["In person", away, away, "In person", away, "Carried by Denis"]
    expect column(tab, 3) == ["", "", "", "Flore", "", ""]
    expect column(tab, 4) == ["1", "", "", "2", "", ""]
    expect not tab.is_visible("Record the count") and not tab.is_visible("Adjourn")

    tab.click("Motions")
    expect tab.has_text(css(".agenda p"), "3 votes on the roll at 9:00")
    expect tab.is_visible("4 of 6 members represented")
  })
}

test "a meeting carries on past midnight, and a roll says on which day it froze" with test_tabs {
  play(() => {
    coop = cooperative.planned("2027-03-03")
    wait(48h)
    coop.open_doors()
    wait(14h + 10m)  // It's now 00:10 on March 4 in France, and still March 3 in UTC.
    coop.check_in(["Anne", "Bruno", "Claire"])
    coop.secretary.open_tab("/", browser: "office").close()  // This signs that browser in.
    tab = open_blank_tab("office")
    tab.set_time_zone("Europe/Paris")
    tab.visit("/meetings/{coop.meeting}/motions/{coop.opened("Accounts")}")
    tab.set_printing(each(false, true))
    expect tab.is_visible("The roll, frozen on March 4, 2027 at 12:10 AM")
  })
}

test "a carrier who is still reading the last motion's roll is sent to the next one's"
    with test_tabs {
  play(() => {
    coop = cooperative.with_quorum()
    accounts = coop.opened("Accounts")
    tab = coop.grower("Denis").open_tab("/meetings/{coop.meeting}/motions/{accounts}")
    expect tab.is_visible("You hold 2 votes: your own, and by proxy for Flore.")

    coop.count(accounts, 3, 0)
    coop.check_in(["Flore"])
    _ = coop.opened("New press")
    expect becomes_true(5s, () => tab.is_visible("Go by its frozen roll."))

    // The warning stays out of the earlier motion's minutes.
    tab.set_printing(true)
    expect not tab.is_visible("Go by its frozen roll.")
    tab.set_printing(false)

    wait(1s)
    tab.click("Go by its frozen roll.")
    expect tab.is_visible("You hold your own vote, in person.")
  })
}

test "while a motion is open, every other screen of its meeting points to its roll" with test_tabs {
  play(() => {
    coop = cooperative.with_quorum()
    (counted, to_come) = (coop.opened("Accounts"), coop.proposed("Merger"))
    coop.count(counted, 3, 0)
    voting = coop.opened("New press")
    meeting = "/meetings/{coop.meeting}"
    tab = coop.secretary.open_tab("{meeting}/motions/{voting}")
    expect not tab.is_visible("Go by its frozen roll.")

    sections: List<Text> = ["", "/proxies", "/requests", "/door", "/motions", "/journal"]
    records: List<Text> = [
      "/requests/{coop.id("Flore")}",
      "/motions/{counted}",
      "/motions/{to_come}",
    ]
    unwarned = (sections + records).filter(screen => {
      tab.visit("{meeting}{screen}")
      tab.count(css(".alert a[href='{meeting}/motions/{voting}']")) == 0
    })

    expect unwarned == []
  })
}

test "a click beside the dialog doesn't throw away a motion's text" with test_tabs {
  play(() => {
    coop = cooperative.planned()
    tab = coop.secretary.open_tab("/meetings/{coop.meeting}/motions")
    tab.click("Add a motion")
    tab.type("Full text", "The cooperative borrows 80,000 euros.")
    tab.point_at(css("dialog[open]"), -20.0, 20.0)
    tab.pointer_down()
    tab.pointer_up()
    expect tab.is_visible("Add to the agenda")
    expect tab.value("Full text") == "The cooperative borrows 80,000 euros."

    tab.click("Cancel")
    expect not tab.is_visible("Add to the agenda")
  })
}

// ## Two thirds

test "a two-thirds motion needs two thirds of its frozen roll, in person and by proxy"
    with test_tabs {
  set_time_limit(2m)
  play(() => {
    coop = cooperative.numbered(20, Terms { limit: 1, quorum: :half })
    for number in 1..=4 { coop.file("{number + 6}", ["{number}"]) }
    coop.open_doors()
    coop.check_in_numbers(1, 6)
    id = coop.opened("Merger", majority: :two_thirds)
    tab = coop.secretary.open_tab("/meetings/{coop.meeting}/motions/{id}")
    needs = "It needs 7 votes in favor, two thirds of the 10 on its roll."
    expect tab.is_visible(needs)
    coop.check_in_numbers(11, 15)
    tab.reload()
    tab.set_printing(true)
    expect tab.is_visible(needs)
    tab.set_printing(false)

    counts: List<(Votes, Votes, Votes, Text)> = [
      (7, 3, 0, "Adopted"),
      (7, 0, 0, "Adopted"),
      (6, 3, 1, "Rejected"),
      (6, 0, 4, "Rejected"),
      (6, 0, 0, "Rejected"),
    ]

    for (in_favor, against, abstaining, expected) in counts {
      coop.count(id, in_favor, against, abstaining: abstaining)
      expect coop.result_shown(tab, id) == expected
    }
  })
}

test "on a roll of 300, one vote carries a simple motion, and 199 don't carry a two-thirds one"
    with test_tabs {
  set_time_limit(2m)
  play(() => {
    coop = cooperative.numbered(300, Terms {})
    coop.open_doors()
    coop.check_in_numbers(1, 300)
    (tab, merger) = (coop.secretary.open_tab("/"), coop.opened("Merger", majority: :two_thirds))
    coop.count(merger, 1, 0)
    expect coop.result_shown(tab, merger) == "Rejected"
    coop.count(merger, 199, 0)
    expect coop.result_shown(tab, merger) == "Rejected"
    expect tab.has_text(css(".motion"), "It needs 200 votes")
    coop.count(merger, 200, 100)
    expect coop.result_shown(tab, merger) == "Adopted"

    accounts = coop.opened("Accounts")
    coop.count(accounts, 1, 0)
    expect coop.result_shown(tab, accounts) == "Adopted"
    expect tab.texts(css(".motion p"))
      == ["Simple majority", "1 for, 0 against, 0 abstaining, 299 not cast"]
    coop.count(accounts, 150, 150)
    expect coop.result_shown(tab, accounts) == "Rejected"
  })
}

test "exactly two thirds is enough, and a roll of one needs its vote" with test_tabs {
  play(() => {
    (votes, needed, in_words) = each((9, 6, "6 votes"), (1, 1, "1 vote"))
    coop = cooperative.numbered(votes, Terms {})
    coop.open_doors()
    coop.check_in_numbers(1, votes)
    (tab, id) = (coop.secretary.open_tab("/"), coop.opened("Merger", majority: :two_thirds))
    coop.count(id, needed, votes - needed)
    expect coop.result_shown(tab, id) == "Adopted"
    expect tab.has_text(css(".motion"), "It needs {in_words} in favor")
    coop.count(id, needed - 1, 0)
    expect coop.result_shown(tab, id) == "Rejected"
  })
}
