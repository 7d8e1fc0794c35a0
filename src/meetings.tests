import test_tabs { css }
import server/scenarios { TestClient, wait }
import ../share/terms { Terms }
import ./account { signed_in }
import ./cooperative { details_for, seen_meeting }
import ./journal
import ./main { play }
import ./people { invited }

with scenarios

test "the secretary plans a meeting, edits it and cancels it" with test_tabs {
  play(() => {
    tab = signed_in("admin").open_tab("/")
    tab.click("Plan a meeting")
    tab.type("Title", "Harvest meeting")
    tab.type("Day", "2027-03-12")
    tab.type("Time", "18:30")
    tab.click("Announce it")
    expect tab.has_text(css("hgroup p"), "Friday, March 12, 2027 at 6:30")
    expect tab.is_visible("Each person may carry 2 proxies besides their own vote.")

    tab.click("More for this meeting")
    tab.click("Edit the details")
    tab.type("Proxies that one person may carry", "0")
    tab.click("Save")
    expect tab.is_visible("Choose a limit from 1 to 20.")
    tab.type("Proxies that one person may carry", "1")
    tab.click("Save")
    expect tab.is_visible("Each person may carry 1 proxy besides their own vote.")

    tab.click("More for this meeting")
    tab.click("Cancel the meeting")
    tab.click("Cancel it")
    expect tab.is_visible("No meeting is planned.")
  })
}

test "the next meeting is listed first" with test_tabs {
  play(() => {
    secretary = signed_in("admin")
    for day in ["2027-04-02", "2027-03-20", "2999-01-05"] {
      _ = secretary.send(Server.meetings.plan(details_for(day)))
    }

    days = secretary.open_tab("/").texts(css(".meeting p")).map(it => Text(it.cut_text(" at ").0))
    expect days
      == ["Saturday, March 20, 2027", "Friday, April 2, 2027", "Saturday, January 5, 2999"]
  })
}

test "of two meetings on one day, the earlier is listed first" with test_tabs {
  play(() => {
    (secretary, evening) = (signed_in("admin"), details_for("2027-03-20"))
    starts_at = time.TimeOfDay.parse("14:00") else panic("that is a time")
    afternoon = MeetingDetails { ..evening, title: "Special meeting", starts_at }
    for details in [evening, afternoon] { _ = secretary.send(Server.meetings.plan(details)) }
    expect secretary.open_tab("/").texts(css(".meeting h3"))
      == ["Special meeting", "Annual meeting"]
  })
}

test "a meeting can't be put on a day that has passed in France, but can stay on one" {
  play(() => {
    (secretary, today) = (signed_in("admin"), details_for("2027-03-01"))
    id = secretary.send(Server.meetings.plan(today))
    wait(14h + 30m)  // It's now past midnight in France, though not in UTC.
    expect secretary.send(Server.meetings.plan(today)) fails e
      and e.message == "That day has already passed."
    expect secretary.send(
      Server.meetings.update(id, Edit.of(today, details_for("2027-02-28")))
    ) fails e and e.message == "That day has already passed."

    moved = MeetingDetails { ..today, place: "The cellar" }
    expect secretary.send(Server.meetings.update(id, Edit.of(today, moved))) == moved
  })
}

test "a meeting isn't begun or canceled from a screen that's out of date" {
  play(() => {
    coop = cooperative.planned()
    seen = seen_meeting(coop.secretary, coop.meeting)
    coop.set_terms(Terms { limit: 5, quorum: :second_call })
    for call in [Server.meetings.open_doors(seen), Server.meetings.cancel(seen)] {
      expect coop.secretary.send(call) fails e and e.code == "changed_elsewhere"
    }
  })
}

test "each meeting has its own agenda and journal, which canceling another leaves alone" {
  play(() => {
    coop = cooperative.in_session()
    other = coop.another_meeting("2027-06-01")
    (accounts, press) = (coop.proposed("Accounts"), other.proposed("New press"))
    expect coop.secretary.send(Server.motions.list(other.meeting)).map(it => it.id) == [press]
    expect coop.secretary.send(Server.journal.page(other.meeting, none)).entries.is_empty()

    other.cancel()
    expect coop.secretary.send(Server.motions.list(coop.meeting)).map(it => it.id) == [accounts]
  })
}

test "an adjourned meeting moves to the earlier ones" with test_tabs {
  play(() => {
    coop = cooperative.with_quorum()
    _ = coop.another_meeting("2027-06-01")
    tab = coop.secretary.open_tab("/meetings/{coop.meeting}")
    tab.click("Adjourn")
    tab.click("Adjourn it")
    expect tab.is_visible("This is the roll as it stood when the meeting was adjourned.")
    tab.click("Meetings")
    expect tab.texts(css(".meeting .badge, main h2"))
      == ["Taking proxies", "Earlier meetings", "Adjourned"]
  })
}

// ## Holding a meeting to what was announced

const already_fixed =
  "The doors have opened, so the day, the time, the quorum and the carrying limit can't change."

test "once the doors open, only the title and the place can be corrected" {
  play(() => {
    coop = cooperative.numbered(300, Terms { limit: 2, quorum: :half })
    coop.open_doors()
    coop.check_in(["1"])
    announced = coop.details()
    edits = [
      MeetingDetails { ..announced, terms: Terms { limit: 2, quorum: :second_call } },
      MeetingDetails { ..announced, terms: Terms { limit: 2, quorum: :two_thirds } },
      MeetingDetails { ..announced, terms: Terms { limit: 3, quorum: :half } },
      details_for("2027-03-02", announced.terms),
      details_for("2027-02-28", announced.terms),
      MeetingDetails { ..announced, starts_at: announced.starts_at.plus(1h) },
      MeetingDetails { ..announced, place: "The cellar", terms: Terms { limit: 3, quorum: :half } },
    ]

    for edited in edits {
      expect coop.set_details(edited) fails e and e.message == already_fixed
      expect coop.details() == announced
    }

    corrected = MeetingDetails { ..announced, title: "General meeting", place: "The cellar" }
    coop.set_details(corrected)
    expect coop.details() == corrected
    expect coop.opened("Accounts") fails e
      and e.message == "There's no quorum. It takes 150, and the hall has 1."
  })
}

test "the secretary is told what opening the doors fixes, and the form then leaves it out"
    with test_tabs {
  play(() => {
    coop = cooperative.numbered(300, Terms { limit: 2, quorum: :half })
    tab = coop.secretary.open_tab("/meetings/{coop.meeting}")
    tab.click("More for this meeting")
    tab.click("Edit the details")
    tab.type("Quorum", "third")
    tab.type("Proxies that one person may carry", "1")
    tab.click("Save")

    tab.click("Open the doors")
    question = css("dialog[open]")
    expect tab.has_text(question, "The meeting is on Monday, March 1, 2027 at 6:00")
    expect tab.has_text(question, "a third of the members, and each person may carry 1 proxy.")
    expect tab.has_text(question, "These can't change afterward")
    tab.click("Open them")
    expect tab.is_visible("Quorum 100")

    tab.click("More for this meeting")
    tab.click("Edit the details")
    expect tab.texts(css("dialog[open] label")) == ["Title", "Place"]
    tab.type("Place", "The cellar")
    tab.click("Save")
    expect tab.has_text(css("header hgroup p"), "The cellar")
  })
}

test "a form that was open before the doors were is refused whole, and can then save the rest"
    with test_tabs {
  play(() => {
    coop = cooperative.planned()
    announced = coop.details()
    tab = invited("clerk", :secretary).0.open_tab("/meetings/{coop.meeting}")
    tab.click("More for this meeting")
    tab.click("Edit the details")
    tab.type("Proxies that one person may carry", "2")
    tab.type("Place", "The cellar")
    coop.open_doors()
    wait(each(0s, 5s))  // The page may have heard of it, or not yet.
    tab.click("Save")
    expect tab.is_visible(already_fixed) and coop.details() == announced

    wait(5s)
    tab.click("Save")
    expect coop.details() == MeetingDetails { ..announced, place: "The cellar" }
  })
}

test "the doors don't open on other terms than those in the question" with test_tabs {
  play(() => {
    coop = cooperative.planned()
    tab = invited("clerk", :secretary).0.open_tab("/meetings/{coop.meeting}")
    tab.click("Open the doors")
    coop.set_terms(Terms { limit: 5, quorum: :second_call })
    wait(each(0s, 5s))
    tab.click("Open them")
    expect seen_meeting(coop.secretary, coop.meeting).value.stage is :planned
  })
}

const wrong_day = "The doors can only open on the meeting's day, March 2, 2027."

test "the doors stay shut until the meeting's day begins in France" with test_tabs {
  play(() => {
    coop = cooperative.planned("2027-03-02")
    wait(13h + 59m)  // It's now 22:59 in UTC, and 23:59 in France.
    tab = coop.secretary.open_tab("/meetings/{coop.meeting}")
    tab.click("Open the doors")
    tab.click("Open them")
    expect tab.has_text(css("body"), wrong_day) and tab.is_visible("Taking proxies")
    expect coop.secretary.send(Server.journal.page(coop.meeting, none)).entries.is_empty()

    wait(1m)
    coop.open_doors()
    expect seen_meeting(coop.secretary, coop.meeting).value.stage is :in_session
  })
}

test "a meeting whose day was missed doesn't open, but can be moved or canceled" {
  play(() => {
    coop = cooperative.planned("2027-03-02")
    other = coop.another_meeting("2027-03-02")
    wait(48h)
    expect coop.open_doors() fails e and e.message == wrong_day
    coop.set_details(details_for("2027-03-03"))
    coop.open_doors()
    other.cancel()
    expect coop.secretary.send(Server.meetings.list()).map(it => it.stage) == [:in_session]
  })
}

test "the doors of a meeting in 2999 don't open" {
  play(() => {
    expect cooperative.planned("2999-03-01").open_doors() fails e
      and e.message == "The doors can only open on the meeting's day, March 1, 2999."
  })
}
