import test_tabs { css }
import server/scenarios { becomes_true }
import ./cooperative
import ./main { play }
import ./screens { column, pick }

with scenarios

test "votes move as people arrive and leave" {
  play(() => {
    coop = cooperative.in_session()
    coop.file("Flore", ["Anne", "Bruno"])
    coop.file("Claire", ["Bruno", "Denis"])
    coop.file("Bruno", ["Denis"])

    coop.check_in(["Bruno"])
    expect coop.carried() == ["Flore by Bruno"]
    coop.check_in(["Anne", "Denis"])
    expect coop.carried() == ["Claire by Bruno", "Flore by Anne"]
    coop.check_in(["Flore"])
    expect coop.carried() == ["Claire by Bruno"]
    coop.check_out("Bruno")
    expect coop.carried() == ["Claire by Denis"]
    coop.check_out("Flore")
    expect coop.carried() == ["Claire by Denis", "Flore by Anne"]
  })
}

test "a changed request goes to the back of the queue, and an unchanged one keeps its place" {
  play(() => {
    coop = cooperative.in_session()
    coop.check_in(["Anne"])
    coop.file("Flore", ["Anne"])
    coop.file("Claire", ["Anne"])
    coop.file("Flore", ["Anne"])
    expect coop.carried() == ["Flore by Anne"]
    coop.file("Flore", ["Anne", "Bruno"])
    expect coop.carried() == ["Claire by Anne"]
  })
}

test "a grower who has moved their vote 20 times can still withdraw it, or go to the secretary" {
  play(() => {
    coop = cooperative.in_session()
    coop.check_in(["Anne", "Denis"])
    (bruno, id) = (coop.grower("Bruno"), coop.id("Bruno"))
    for turn in 0..20 {
      choice = coop.id(if turn % 2 == 0 { "Anne" } else { "Denis" })
      _ = bruno.send(Server.proxies.file(coop.meeting, id, Edit.of(coop.choices_of("Bruno"), [
        choice,
      ])))
    }

    denis = coop.choices_of("Bruno")
    expect bruno.send(Server.proxies.file(coop.meeting, id, Edit.of(denis, [
      coop.id("Anne"),
    ]))) fails e and e.message.ends_with("Ask the secretary to enter this request.")
    bruno.send(Server.proxies.withdraw(coop.meeting, id, Seen.of(denis)))
    expect coop.carried().is_empty()

    // Neither the secretary, nor a neighbor, nor the next meeting is affected.
    for turn in 0..25 {
      coop.file("Bruno", [if turn % 2 == 0 { "Anne" } else { "Denis" }])
    }

    _ = coop.grower("Flore").send(coop.first_filing("Flore", ["Denis"]))
    expect coop.carried() == ["Bruno by Anne", "Flore by Denis"]
    coming = coop.another_meeting("2027-06-01").meeting
    _ = bruno.send(Server.proxies.file(coming, id, Edit.of([], denis)))
  })
}

test "a request says why each choice does or doesn't carry the vote" {
  play(() => {
    coop = cooperative.in_session()
    coop.file("Élise", ["Bruno"])
    coop.file("Flore", ["Anne", "Bruno", "Claire", "Denis"])
    coop.check_in(["Bruno", "Claire", "Denis"])
    request = coop.grower("Flore").send(Server.proxies.mine(coop.meeting)) else panic("it's filed")
    expect request.place == 2 and request.is_on_paper
    expect request.choices.map(it => it.outcome) == [:absent, :full, :carrying, :in_reserve]
  })
}

test "a request that makes no sense is refused, with the reason" {
  play(() => {
    coop = cooperative.planned()
    expect coop.file("Anne", []) fails e and e.message == "Name at least one neighbor."
    expect coop.file("Anne", ["Anne"]) fails e and e.message == "Nobody can be their own proxy."
    expect coop.file("Anne", ["Bruno", "Denis", "Bruno"]) fails e
      and e.message == "Bruno is named twice."
    expect coop.file("Anne", ["Bruno"; 6]) fails e and e.message == "Name at most 5 neighbors."
    naming_stranger = Server.proxies.file(coop.meeting, coop.id("Anne"), Edit.of([], ["nobody"]))
    expect coop.secretary.send(naming_stranger) fails e and e.kind is :not_found
    coop.file("Anne", ["Bruno", "Claire", "Denis", "Élise", "Flore"])
  })
}

test "a grower can't file, withdraw or read another's request" {
  play(() => {
    coop = cooperative.planned()
    coop.file("Anne", ["Claire"])
    (bruno, annes) = (coop.grower("Bruno"), coop.choices_of("Anne"))
    taking = Server.proxies.file(coop.meeting, coop.id("Anne"), Edit.of(annes, [coop.id("Bruno")]))
    withdrawing = Server.proxies.withdraw(coop.meeting, coop.id("Anne"), Seen.of(annes))
    expect bruno.send(taking) fails e and e.kind is :forbidden
    expect bruno.send(withdrawing) fails e and e.kind is :forbidden
    expect bruno.send(Server.proxies.queue(coop.meeting)) fails e and e.kind is :forbidden
    expect bruno.send(Server.proxies.mine(coop.meeting)) is none
  })
}

test "a former member can't tell from a refusal what has become of a meeting" {
  play(() => {
    coop = cooperative.in_session()
    (flore, flore_id) = (coop.grower("Flore"), coop.id("Flore"))
    coop.adjourn()
    coming = coop.another_meeting("2027-06-01").meeting
    coop.secretary.send(Server.growers.end_membership(flore_id))

    refusal = "Flore is no longer a member."
    for id in [coop.meeting, coming, Text("canceled")] {
      filing = Server.proxies.file(id, flore_id, Edit.of([], [coop.id("Anne")]))
      expect flore.send(filing) fails e and e.message == refusal
      expect flore.send(Server.proxies.withdraw(id, flore_id, Seen.of([]))) fails e
        and e.message == refusal
    }
  })
}

test "a request isn't withdrawn from a screen that's out of date, or after the meeting" {
  play(() => {
    coop = cooperative.in_session()
    coop.file("Anne", ["Claire"])
    withdrawing =
      Server.proxies.withdraw(coop.meeting, coop.id("Anne"), Seen.of(coop.choices_of("Anne")))
    coop.file("Anne", ["Denis"])
    expect coop.secretary.send(withdrawing) fails e and e.code == "changed_elsewhere"
    coop.adjourn()
    expect coop.secretary.send(withdrawing) fails e
      and e.message == "This meeting has been adjourned."
    expect coop.file("Anne", ["Bruno"]) fails e and e.message == "This meeting has been adjourned."
  })
}

test "each meeting has its own requests and its own hall" {
  play(() => {
    coop = cooperative.in_session()
    other = coop.another_meeting("2027-06-01")
    coop.file("Flore", ["Anne"])
    other.file("Claire", ["Bruno"])
    coop.check_in(["Anne", "Bruno"])
    expect coop.carried() == ["Flore by Anne"] and other.carried().is_empty()

    other.cancel()
    expect coop.carried() == ["Flore by Anne"]
  })
}

// ## Through the page

test "a grower ranks their neighbors, follows their vote, and withdraws" with test_tabs {
  play(() => {
    coop = cooperative.in_session()
    coop.file("Flore", ["Bruno"])
    tab = coop.grower("Anne").open_tab("/meetings/{coop.meeting}/proxies")
    for search in ["bru", "elise", "cla", "den"] { pick(tab, "Add a neighbor", search) }
    tab.click("Remove Claire")
    tab.drag(css(".ranking .neighbor", text: "Denis"), css(".ranking .neighbor", text: "Bruno"))
    tab.click("File the request")
    expect tab.texts(css(".on-file div")) == ["1. Denis", "2. Bruno", "3. Élise"]
    expect tab.is_visible("Number 2 in the queue") and tab.has_text(css("main"), "Filed by Anne")

    coop.check_in(["Bruno", "Élise"])
    expect becomes_true(5s, () => tab.is_visible("Carries the vote"))
    expect tab.texts(css(".on-file .badge"))
      == ["Not in the hall", "Full from earlier requests", "Carries the vote"]

    tab.click("Withdraw")
    tab.click("Withdraw it")
    expect tab.is_visible("No request is on file.") and tab.count(css(".ranking")) == 0
    expect coop.carried() == ["Flore by Bruno"]
  })
}

test "the secretary enters a paper form, which joins the queue" with test_tabs {
  play(() => {
    coop = cooperative.in_session()
    coop.file("Flore", ["Denis", "Bruno"])
    coop.check_in(["Bruno"])
    tab = coop.secretary.open_tab("/meetings/{coop.meeting}/requests")
    pick(tab, "Enter a paper form for", "claire")
    pick(tab, "Add a neighbor", "bruno")
    tab.click("File the request")
    tab.click("Requests")
    expect column(tab, 1) == ["Flore", "Claire"] and column(tab, 2) == ["1", "2"]
    expect tab.texts(css("tbody .badge")) == ["1. Denis", "2. Bruno ✓", "1. Bruno"]
  })
}

test "a grower is warned before losing their place, or replacing a change that they haven't seen"
    with test_tabs {
  play(() => {
    coop = cooperative.planned()
    coop.file("Anne", ["Bruno"])
    tab = coop.grower("Anne").open_tab("/meetings/{coop.meeting}/proxies")
    pick(tab, "Add a neighbor", "denis")
    expect tab.is_visible("A changed request goes to the back of the queue.")

    coop.file("Anne", ["Flore"])
    tab.click("File the request")
    expect tab.is_visible("Keep mine")
    expect coop.choices_of("Anne") == [coop.id("Flore")]
  })
}

test "a request isn't filed without a name that's still in the field" with test_tabs {
  play(() => {
    coop = cooperative.planned()
    tab = coop.grower("Anne").open_tab("/meetings/{coop.meeting}/proxies")
    pick(tab, "Add a neighbor", "bruno")
    tab.type("Add a neighbor", "Claire")
    tab.click("File the request")
    expect not tab.is_visible("The request is filed.")

    pick(tab, "Add a neighbor", "Claire")
    tab.click("File the request")
    expect coop.choices_of("Anne") == [coop.id("Bruno"), coop.id("Claire")]
  })
}

test "however a request is sent, a name that wasn't picked stops it" with test_tabs {
  set_time_limit(2m)
  play(() => {
    coop = cooperative.planned()
    if each(false, true) { coop.file("Anne", ["Denis"]) }
    saved = coop.choices_of("Anne")
    tab = coop.secretary.open_tab("/meetings/{coop.meeting}/requests/{coop.id("Anne")}")
    pick(tab, "Add a neighbor", "bruno")
    if each(false, true) {
      pick(tab, "Add a neighbor", each("Clare", "Bruno"))  // The list offers neither.
    } else {
      tab.type("Add a neighbor", "cla")
      tab.click("File the request")
    }

    expect coop.choices_of("Anne") == saved and tab.has_text(css("form"), "from the list")
    tab.type("Add a neighbor", "")
    tab.press("escape")  // The whole list has opened, and covers the button.
    tab.click("File the request")
    expect coop.choices_of("Anne") == saved + [coop.id("Bruno")]
  })
}

test "a grower is asked before leaving choices that they haven't filed" with test_tabs {
  play(() => {
    coop = cooperative.planned()
    tab = coop.grower("Anne").open_tab("/meetings/{coop.meeting}/proxies")
    pick(tab, "Add a neighbor", "bruno")
    tab.click("Roll")  // A test's tab says no.
    expect tab.is_visible("Remove Bruno")

    tab.click("File the request")
    tab.click("Roll")
    expect tab.is_visible("See your request")
  })
}
