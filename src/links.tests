import test_tabs { css }
import server/scenarios { TestClient, anonymous, becomes_true, checkpoint }
import ./account { joined, mailed_code, signed_in }
import ./cooperative { Cooperative, enrolled, linked }
import ./growers
import ./main { play }
import ./people { id_of, invited }
import ./reset

with scenarios

test "a newcomer sees the register only while their account is linked" with test_tabs {
  play(() => {
    (secretary, anne) = (signed_in("admin"), joined("anne"))
    _ = enrolled(secretary, "Anne Vidal")
    tab = anne.open_tab("/growers")
    expect tab.has_text(css("h1"), "Ask the secretary to link your account")

    office = secretary.open_tab("/people")
    office.click("Link anne@example.com")
    office.type("Grower", "Anne Vidal")
    office.click("Link them")
    expect office.is_visible("Speaks for Anne Vidal")
    expect becomes_true(15s, () => tab.is_visible("Anne Vidal"))
    expect not tab.is_visible("Add a grower")

    office.click("More for anne@example.com")
    office.click("Unlink from Anne Vidal")
    expect anne.send(Server.growers.list()) fails e and e.kind is :forbidden
  })
}

test "an invited grower is linked from the start" with test_tabs {
  play(() => {
    (secretary, since) = (signed_in("admin"), checkpoint())
    _ = enrolled(secretary, "Luc Roux")
    office = secretary.open_tab("/growers")
    office.click("More for Luc Roux")
    office.click("Invite by email")
    office.type("Their email", "luc@example.com")
    office.click("Send the invitation")
    anonymous().send(Server.reset.set_password(mailed_code("luc", since), "a-password"))
    expect signed_in("luc").send(Server.growers.list())[0].has_account
  })
}

test "withdrawing an invitation frees its grower" {
  play(() => {
    secretary = signed_in("admin")
    secretary.send(Server.links.invite(enrolled(secretary, "Luc"), "lcu@example.com"))
    secretary.send(Server.people.withdraw(id_of(secretary, "lcu")))
    expect not secretary.send(Server.growers.list())[0].has_account
  })
}

test "an account speaks for one grower, who has one account, and only a secretary links them" {
  play(() => {
    secretary = signed_in("admin")
    (anne_id, luc_id) = (enrolled(secretary, "Anne"), enrolled(secretary, "Luc"))
    (anne, mal) = (linked(secretary, "anne", anne_id), joined("mal"))
    mals_account = id_of(secretary, "mal")
    expect mal.send(Server.links.link(mals_account, luc_id)) fails e and e.kind is :forbidden
    expect secretary.send(Server.links.link(mals_account, anne_id)) fails e
      and e.message == "Anne already has an account."
    expect secretary.send(Server.links.link(id_of(secretary, "anne"), luc_id)) fails e
      and e.message == "That account already speaks for Anne."

    secretary.send(Server.links.unlink(id_of(secretary, "anne"), luc_id))
    expect anne.send(Server.growers.list()).size == 2
  })
}

// ## During a meeting

const not_your_own = "Nobody can link or unlink their own account while a meeting is in session."

test "a secretary can't take a grower's place in a meeting, and the journal has each link"
    with test_tabs {
  play(() => {
    coop = cooperative.with_six_votes()
    (anne, (sophie, sophies)) = (coop.grower("Anne"), invited("sophie", :secretary))
    (annes, id) = (id_of(sophie, "anne"), coop.opened_by_name("New press"))
    anne.send(coop.casting(id, "Anne", ["Anne"], :against))
    entries = coop.events().size

    sophie.send(Server.links.unlink(annes, coop.id("Anne")))
    expect sophie.send(Server.links.link(sophies, coop.id("Anne"))) fails e
      and e.message == not_your_own
    sophie.send(Server.links.link(annes, coop.id("Anne")))
    sophie.send(Server.links.invite(coop.id("Gaston"), "gaston@example.com"))
    sophie.send(Server.people.withdraw(id_of(sophie, "gaston")))

    tab = anne.open_tab("/meetings/{coop.meeting}/journal")
    expect coop.events().size == entries + 4 and not tab.received_text().contains("@example.com")
    expect tab.texts(css(".journal strong"))[..4] == [
      "Gaston's account was unlinked",
      "An account was linked to Gaston",
      "An account was linked to Anne",
      "Anne's account was unlinked",
    ]
    expect tab.texts(css(".journal small"))[..4].all(it => it.ends_with("recorded by sophie"))

    coop.close(id)
    expect coop.votes_seen(id, anne)[0] == "Anne against holder"
    coop.adjourn()
    minutes = coop.events()
    next = coop.another_meeting()
    sophie.send(Server.links.link(sophies, coop.id("Claire")))
    expect coop.events() == minutes and next.events() == []

    next.open_doors()
    office = sophie.open_tab("/people")
    office.click("More for sophie@example.com")
    office.click("Unlink from Claire")
    expect office.has_text(css("#notices"), not_your_own) and office.is_visible("Speaks for Claire")
    expect next.events() == [:doors_opened]
  })
}

test "each meeting in session is told of a link once, and a call that changes none adds nothing" {
  play(() => {
    first = cooperative.in_session()
    others = [first.another_meeting(), first.another_meeting()]
    others[0].open_doors()
    (office, anne) = (first.secretary, first.id("Anne"))
    for _ in 0..2 { office.send(Server.links.invite(anne, "anne@example.com")) }
    annes = id_of(office, "anne")
    office.send(Server.links.link(annes, anne))
    expect office.send(Server.links.link(annes, first.id("Bruno"))) fails _
    for _ in 0..2 { office.send(Server.links.unlink(annes, anne)) }
    office.send(Server.people.withdraw(annes))

    told: List<Event> = [:doors_opened, :account_linked("Anne"), :account_unlinked("Anne")]
    expect first.events() == told and others[0].events() == told and others[1].events() == []
  })
}
