import test_tabs { css }
import server/scenarios { TestClient }
import ./account { joined, signed_in }
import ./main { play }
import ./state { UserName }

with scenarios

// Puts someone on the register, and returns their id.
pub fn enrolled(secretary: TestClient, name: UserName) -> Text {
  secretary.send(Server.growers.add(GrowerDetails { name, estate: "" }))
}

test "the secretary adds growers, who are listed by name" with test_tabs {
  play(() => {
    tab = signed_in("admin").open_tab("/")
    expect tab.is_visible("Nobody is on the register yet.")
    for name in ["Zoé Roux", "Émile Fabre", "Anne Vidal"] {
      tab.click("Add a grower")
      tab.type("Full name", name)
      tab.click("Add to the register")
    }

    expect tab.texts(css("tbody tr > :first-child")) == ["Anne Vidal", "Émile Fabre", "Zoé Roux"]
    expect tab.is_visible("3 members, with one vote each")
  })
}

test "nobody is put on the register twice" {
  play(() => {
    secretary = signed_in("admin")
    _ = enrolled(secretary, "Émile Fabre")
    expect enrolled(secretary, " émile FABRE") fails e
      and e.message.starts_with("Émile Fabre is already on the register.")
  })
}

test "a newcomer can't read the register, or add to it" {
  play(() => {
    newcomer = joined("mal")
    expect newcomer.send(Server.growers.list()) fails e and e.kind is :forbidden
    expect enrolled(newcomer, "Mal") fails e and e.kind is :forbidden
  })
}
