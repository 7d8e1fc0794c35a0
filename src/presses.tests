// The last choice that someone presses is saved, or they're told that it wasn't.
import test_tabs { BrowserTab, css }
import server/scenarios { wait }
import ./cooperative { Cooperative }
import ./main { play }

with scenarios, test_tabs

fn press_offline(tab: BrowserTab, buttons: [Str]) {
  tab.set_network(:offline)
  for button in buttons {
    tab.click(button)
    wait(2s)
  }

  tab.set_network(:ok)
  wait(15s)
}

fn Cooperative.motion_page(self, name: Str, id: Str) -> BrowserTab {
  @grower(name).open_tab("/meetings/{@meeting}/motions/{id}")
}

const annes_second_thoughts = ["Anne's vote: For", "Anne's vote: Against", "Anne's vote: For"]

test "an instruction that's pressed For, Against and For while offline casts a vote for" {
  play(() => {
    coop = cooperative.with_six_votes()
    id = coop.proposed_by_name("New press")
    press_offline(coop.motion_page("Flore", id), [
      "Your instruction: For",
      "Your instruction: Against",
      "Your instruction: For",
    ])
    expect coop.instructions_seen(id, coop.secretary) == ["Flore in_favor"]
    coop.open(id)
    expect coop.votes_seen(id, coop.secretary).last() == "Flore in_favor instruction"
  })
}

test "a vote that's pressed For, Against and For is for, even if each call takes 1.5 seconds" {
  play(() => {
    coop = cooperative.with_six_votes()
    id = coop.opened_by_name("New press")
    anne = coop.motion_page("Anne", id)
    for tick in 0..20 {
      anne.set_network(:late_request(1.5s), optional: true)
      if annes_second_thoughts.get(tick) is some(button) { anne.click(button) }
      wait(600ms)
    }

    expect coop.votes_seen(id, coop.secretary)[0] == "Anne in_favor holder"
  })
}

test "In, Out and In while offline leave a grower in the hall" {
  play(() => {
    coop = cooperative.with_six_votes()
    door = coop.secretary.open_tab("/meetings/{coop.meeting}/door")
    press_offline(door, ["Check in Gaston", "Check out Gaston", "Check in Gaston"])
    expect door.is_visible("7 of 7 members represented")
  })
}

test "a holder's last offline press stands, and she's told of one that comes after the closing" {
  set_time_limit(2m)
  play(() => {
    coop = cooperative.with_six_votes()
    id = coop.proposed_by_name("New press")
    coop.secretary.send(coop.instructing(id, "Flore", :in_favor))
    coop.open(id)
    phone = coop.grower("Anne")
    anne = phone.open_tab("/meetings/{coop.meeting}/motions/{id}")
    press_offline(anne, annes_second_thoughts)
    expect coop.votes_seen(id, phone) == ["Anne in_favor holder", "Élise"]

    both = "All of Anne's votes: For"
    press_offline(anne, [both, "Élise's vote: Against", both])
    expect coop.votes_seen(id, phone) == ["Anne in_favor holder", "Élise in_favor holder"]
    press_offline(anne, ["Anne's vote: Clear", "Anne's vote: Against", "Anne's vote: Clear"])
    expect coop.votes_seen(id, phone) == ["Anne", "Élise in_favor holder"]

    anne.set_network(:offline)
    anne.click("Anne's vote: Against")
    coop.close(id)
    anne.set_network(:ok)
    wait(15s)
    expect anne.is_visible("2 for, 0 against, 0 abstaining, 4 not cast")
    expect anne.texts(css("#notices [role=alert]"))
      == ["The choice for Anne's vote wasn't saved. This motion has been closed."]
  })
}
