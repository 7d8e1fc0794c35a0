import test_tabs { css }
import server/scenarios { TestClient, anonymous, becomes_true, checkpoint }
import ./account { joined, mailed_code, signed_in }
import ./growers { enrolled }
import ./main { play }
import ./people { id_of }
import ./reset

with scenarios

// Has someone join as `login`, and links their account to a grower.
pub fn linked(secretary: TestClient, login: Str, grower_id: Str) -> TestClient {
  client = joined(login)
  secretary.send(Server.links.link(id_of(secretary, login), grower_id))
  client
}

test "a newcomer sees the register only while their account is linked" with test_tabs {
  play(() => {
    (secretary, anne) = (signed_in("admin"), joined("anne"))
    _ = enrolled(secretary, "Anne Vidal")
    tab = anne.open_tab("/growers")
    expect tab.has_text(css("h1"), "Ask the secretary to link your account")

    office = secretary.open_tab("/people")
    office.click("Link anne@example.com")
    office.type("Grower", "Anne Vidal")
    office.click("Link them")
    expect office.is_visible("Speaks for Anne Vidal")
    expect becomes_true(15s, () => tab.is_visible("Anne Vidal"))
    expect not tab.is_visible("Add a grower")

    office.click("More for anne@example.com")
    office.click("Unlink from Anne Vidal")
    expect anne.send(Server.growers.list()) fails e and e.kind is :forbidden
  })
}

test "an invited grower is linked from the start" with test_tabs {
  play(() => {
    (secretary, since) = (signed_in("admin"), checkpoint())
    _ = enrolled(secretary, "Luc Roux")
    office = secretary.open_tab("/growers")
    office.click("More for Luc Roux")
    office.click("Invite by email")
    office.type("Their email", "luc@example.com")
    office.click("Send the invitation")
    anonymous().send(Server.reset.set_password(mailed_code("luc", since), "a-password"))
    expect signed_in("luc").send(Server.growers.list())[0].has_account
  })
}

test "withdrawing an invitation frees its grower" {
  play(() => {
    secretary = signed_in("admin")
    secretary.send(Server.links.invite(enrolled(secretary, "Luc"), "lcu@example.com"))
    secretary.send(Server.people.withdraw(id_of(secretary, "lcu")))
    expect not secretary.send(Server.growers.list())[0].has_account
  })
}

test "an account speaks for one grower, who has one account, and only a secretary links them" {
  play(() => {
    secretary = signed_in("admin")
    (anne_id, luc_id) = (enrolled(secretary, "Anne"), enrolled(secretary, "Luc"))
    (anne, mal) = (linked(secretary, "anne", anne_id), joined("mal"))
    mals_account = id_of(secretary, "mal")
    expect mal.send(Server.links.link(mals_account, luc_id)) fails e and e.kind is :forbidden
    expect secretary.send(Server.links.link(mals_account, anne_id)) fails e
      and e.message == "Anne already has an account."
    expect secretary.send(Server.links.link(id_of(secretary, "anne"), luc_id)) fails e
      and e.message == "That account already speaks for Anne."

    secretary.send(Server.links.unlink(id_of(secretary, "anne"), luc_id))
    expect anne.send(Server.growers.list()).size == 2
  })
}
