import calls { Edit, Seen }
import test_tabs { BrowserTab, css }
import server/scenarios { wait }
import ../share/tally { Tally }
import ./account { joined_as }
import ./cooperative { Cooperative, details_for }
import ./growers
import ./links
import ./main { play }
import ./people { id_of, invited }
import ./proxies

with scenarios

test "the journal tells what happened, and how each vote moved" with test_tabs {
  play(() => {
    coop = cooperative.in_session()
    coop.file("Flore", ["Anne", "Denis"])
    coop.check_in(["Denis", "Anne"])
    coop.file("Bruno", ["Denis"])
    coop.count(coop.opened("Accounts"), 3, 1)
    coop.check_in(["Flore", "Flore"])
    coop.check_out("Denis")
    coop.adjourn()

    tab = coop.grower("Claire").open_tab("/meetings/{coop.meeting}/journal")
    expect tab.texts(css(".journal strong, .journal p")) == [
      "The meeting was adjourned",
      "Denis left",
      "Nobody carries Bruno's vote now.",
      "Flore arrived",
      "Flore takes their vote back from Anne.",
      "“Accounts” was counted: 3 for, 1 against, 0 abstaining",
      "“Accounts” opened, and its roll froze",
      "Bruno's request changed",
      "Denis now carries Bruno's vote.",
      "Anne arrived",
      "Flore's vote goes from Denis to Anne.",
      "Denis arrived",
      "Denis now carries Flore's vote.",
      "The doors opened",
    ]
  })
}

test "a withdrawal is recorded with the votes that it moves" {
  play(() => {
    coop = cooperative.with_quorum()
    coop.file("Bruno", ["Denis"])
    flores = Seen.of(coop.choices_of("Flore"))
    coop.secretary.send(Server.proxies.withdraw(coop.meeting, coop.id("Flore"), flores))

    entries = coop.secretary.send(Server.journal.page(coop.meeting, none)).entries
    expect entries[0].moves.sorted_by(move => move.grower[..]) == [
      Move { grower: "Bruno", from: none, to: "Denis", is_taken_back: false },
      Move { grower: "Flore", from: "Denis", to: none, is_taken_back: false },
    ]
  })
}

test "an entry says who made it and when, and a corrected count gets one of its own" {
  play(() => {
    coop = cooperative.with_quorum()
    (bruno, claire, id) = (coop.grower("Bruno"), coop.grower("Claire"), coop.opened("Accounts"))
    coop.count(id, 2, 1)
    coop.count(id, 1, 2)
    wait(10m)
    _ = bruno.send(coop.first_filing("Bruno", ["Anne"]))

    entries = claire.send(Server.journal.page(coop.meeting, none)).entries
    expect entries[0].recorded_by == "Bruno" and entries[1].recorded_by == "Admin"
    expect 10m <= entries[0].at - entries[1].at < 11m
    expect entries[1].event
      == :counted("Accounts", Tally { in_favor: 1, against: 2, abstaining: 0 })
    expect entries[2].event
      == :counted("Accounts", Tally { in_favor: 2, against: 1, abstaining: 0 })
  })
}

test "a grower signs with their name on the register, whatever their account is called"
    with test_tabs {
  play(() => {
    coop = cooperative.founded("Anne Vidal\nLuc Roux", details_for("2027-03-01"))
    (luc, account_id) = (joined_as("luc", "Admin"), id_of(coop.secretary, "luc"))
    coop.secretary.send(Server.links.link(account_id, coop.id("Luc Roux")))
    coop.open_doors()
    coop.check_in(["Anne Vidal"])
    _ = luc.send(coop.first_filing("Luc Roux", ["Anne Vidal"]))

    tab = coop.secretary.open_tab("/meetings/{coop.meeting}/journal")
    signatures: List<Text> = ["recorded by Luc Roux", "recorded by Admin", "recorded by Admin"]
    expect signatures_on(tab) == signatures
    coop.rename("Luc Roux", "Luc Roux fils")
    tab.reload()
    expect signatures_on(tab) == signatures
    coop.secretary.send(Server.links.unlink(account_id, coop.id("Luc Roux")))
    tab.reload()
    expect signatures_on(tab) == [Text("recorded by Admin")] + signatures
  })
}

test "a secretary signs with the name that they have at the time, on the register or off it" {
  play(() => {
    coop = cooperative.planned()
    coop.secretary.send(Server.growers.end_membership(coop.id("Flore")))
    coop.open_doors()
    (clerk, account_id) = invited("clerk", :secretary)
    desk = Cooperative { ..coop, secretary: clerk }
    desk.check_in(["Anne"])
    coop.secretary.send(Server.links.link(account_id, coop.id("Flore")))
    desk.check_in(["Bruno"])
    coop.rename("Flore", "Flora")
    desk.check_in(["Claire"])
    coop.secretary.send(Server.links.unlink(account_id, coop.id("Flore")))
    desk.check_in(["Denis"])

    entries = coop.secretary.send(Server.journal.page(coop.meeting, none)).entries.reversed()
    expect entries.map(it => it.recorded_by)
      == ["Admin", "clerk", "Admin", "Flore", "Flora", "Admin", "clerk"]
  })
}

fn signatures_on(tab: BrowserTab) -> List<Text> {
  tab.texts(css(".journal small")).map(line => Text(line.cut_text(" · ").1 else ""))
}

test "the secretary at the door is told which votes have just moved" with test_tabs {
  play(() => {
    coop = cooperative.with_quorum()
    coop.file("Bruno", ["Denis"])
    tab = coop.secretary.open_tab("/meetings/{coop.meeting}/door")
    tab.click("Check in Flore")
    expect tab.has_text(css(".toast"), "Flore takes their vote back from Denis.")
    expect tab.has_text(css(".toast"), "Denis now carries Bruno's vote.")
  })
}

test "a long journal goes on to a second page" with test_tabs {
  play(() => {
    coop = cooperative.in_session()
    for _ in 0..25 {
      coop.check_in(["Anne"])
      coop.check_out("Anne")
    }

    tab = coop.secretary.open_tab("/meetings/{coop.meeting}/journal")
    expect tab.count(css(".journal li")) == 50
    tab.click("Earlier entries")
    expect tab.texts(css(".journal strong")) == ["The doors opened"]
  })
}

test "a grower who keeps switching proxies can't bury the journal" {
  play(() => {
    coop = cooperative.with_quorum()
    (bruno, id) = (coop.grower("Bruno"), coop.id("Bruno"))
    coop.check_in(["Claire"])
    for turn in 0..50 {
      choice = coop.id(if turn % 2 == 0 { "Anne" } else { "Claire" })
      switching = Server.proxies.file(coop.meeting, id, Edit.of(coop.choices_of("Bruno"), [choice]))
      _ = bruno.post_call(switching)
    }

    expect coop.secretary.send(Server.journal.page(coop.meeting, none)).next is none
  })
}
