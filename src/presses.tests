// The last choice that someone presses is saved, or they're told that it wasn't.
import random
import test_server { NetworkMode }
import test_tabs { BrowserTab, css }
import server/scenarios { wait }
import ../share/tally { Direction }
import ./cooperative { Cooperative }
import ./hall
import ./main { play }
import ./instructions

with scenarios, test_tabs

fn press_offline(tab: BrowserTab, buttons: [Str]) {
  tab.set_network(:offline)
  for button in buttons {
    tab.click(button)
    wait(2s)
  }

  tab.set_network(:ok)
  wait(15s)
}

fn Cooperative.motion_page(self, name: Str, id: Str) -> BrowserTab {
  @grower(name).open_tab("/meetings/{@meeting}/motions/{id}")
}

const annes_second_thoughts = ["Anne's vote: For", "Anne's vote: Against", "Anne's vote: For"]

test "an instruction that's pressed For, Against and For while offline casts a vote for" {
  play(() => {
    coop = cooperative.with_six_votes()
    id = coop.proposed_by_name("New press")
    press_offline(coop.motion_page("Flore", id), [
      "Your instruction: For",
      "Your instruction: Against",
      "Your instruction: For",
    ])
    expect coop.instructions_seen(id, coop.secretary) == ["Flore in_favor"]
    coop.open(id)
    expect coop.votes_seen(id, coop.secretary).last() == "Flore in_favor instruction"
  })
}

test "a vote that's pressed For, Against and For is for, even if each call takes 1.5 seconds" {
  play(() => {
    coop = cooperative.with_six_votes()
    id = coop.opened_by_name("New press")
    anne = coop.motion_page("Anne", id)
    for tick in 0..20 {
      anne.set_network(:late_request(1.5s), optional: true)
      if annes_second_thoughts.get(tick) is some(button) { anne.click(button) }
      wait(600ms)
    }

    expect coop.votes_seen(id, coop.secretary)[0] == "Anne in_favor holder"
  })
}

test "In, Out and In while offline leave a grower in the hall" {
  play(() => {
    coop = cooperative.with_six_votes()
    door = coop.secretary.open_tab("/meetings/{coop.meeting}/door")
    press_offline(door, ["Check in Gaston", "Check out Gaston", "Check in Gaston"])
    expect door.is_visible("7 of 7 members represented")
  })
}

test "a holder's last offline press stands, and she's told of one that comes after the closing" {
  set_time_limit(2m)
  play(() => {
    coop = cooperative.with_six_votes()
    id = coop.proposed_by_name("New press")
    coop.secretary.send(coop.instructing(id, "Flore", :in_favor))
    coop.open(id)
    phone = coop.grower("Anne")
    anne = phone.open_tab("/meetings/{coop.meeting}/motions/{id}")
    press_offline(anne, annes_second_thoughts)
    expect coop.votes_seen(id, phone) == ["Anne in_favor holder", "Élise"]

    both = "All of Anne's votes: For"
    press_offline(anne, [both, "Élise's vote: Against", both])
    expect coop.votes_seen(id, phone) == ["Anne in_favor holder", "Élise in_favor holder"]
    press_offline(anne, ["Anne's vote: Clear", "Anne's vote: Against", "Anne's vote: Clear"])
    expect coop.votes_seen(id, phone) == ["Anne", "Élise in_favor holder"]

    anne.set_network(:offline)
    anne.click("Anne's vote: Against")
    coop.close(id)
    anne.set_network(:ok)
    wait(15s)
    expect anne.is_visible("2 for, 0 against, 0 abstaining, 4 not cast")
    expect anne.texts(css("#notices [role=alert]")) == [
      "The choice for Anne's vote, “Against”, wasn't saved. This motion has been closed. Dismiss",
    ]
  })
}

test "presses that are made offline are saved after the holder has left the page" {
  play(() => {
    coop = cooperative.with_six_votes()
    id = coop.opened_by_name("New press")
    denis = coop.motion_page("Denis", id)
    denis.set_network(:offline)
    for target in ["All of Denis's votes: Abstaining", "Bruno's vote: Against", "Journal"] {
      denis.click(target)
    }

    wait(5s)
    denis.set_network(:ok)
    wait(1m)
    expect coop.votes_seen(id, coop.secretary) == [
      "Anne",
      "Bruno against holder",
      "Claire",
      "Denis abstaining holder",
      "Élise",
      "Flore abstaining holder",
    ]
    expect denis.texts(css("#notices [role=alert]")) == []
  })
}

test "if the page gives up on one press but saves a later one, it only says so of the first" {
  play(() => {
    coop = cooperative.with_six_votes()
    id = coop.opened_by_name("New press")
    anne = coop.motion_page("Anne", id)
    anne.set_network(:offline)
    anne.click("Anne's vote: For")
    wait(25s)
    anne.click("Anne's vote: Against")
    wait(10s)
    anne.set_network(:ok)
    wait(1m)
    expect coop.votes_seen(id, coop.secretary)[0] == "Anne against holder"
    expect anne.texts(css("#notices [role=alert]")) is [told]
      and told.contains("“For”, wasn't saved")
      and not told.contains("Against")
  })
}

// ## Every kind of button that saves a choice

table Panel        | undo: Str {
  own_ballot       | "Clear"
  holder_list      | "Clear"
  own_instruction  | "Withdraw"
  instruction_list | "Withdraw"
  door             | ""
}

// Only a ballot has buttons for both, and a grower's own instruction is only Anne's.
type Whose = anne | elise | both

// At the door, any direction means In.
type Choice { whose: Whose, direction: Direction? }

type Desk { coop: Cooperative, id: Text, panel: Panel, tab: BrowserTab }

// Nothing is chosen for Anne or Élise to begin with.
fn Desk.new(panel: Panel) -> Desk {
  coop = cooperative.with_six_votes()
  id = coop.proposed_by_name("New press")
  if panel is :own_ballot | :holder_list { coop.open(id) }
  if panel is :door { coop.check_out("Anne") }
  user = if panel is :own_ballot | :own_instruction { coop.grower("Anne") } else { coop.secretary }
  screen: Text = if panel is :door { "door" } else { "motions/{id}" }
  Desk { tab: user.open_tab("/meetings/{coop.meeting}/{screen}"), coop, id, panel }
}

fn Desk.names(self, whose: Whose) -> List<Text> {
  if whose is :anne or @panel is :own_instruction { return ["Anne"] }
  if whose is :both and @panel is :own_ballot | :holder_list {
    ["Anne", "Élise"]
  } else {
    ["Élise"]
  }
}

fn Desk.button(self, choice: Choice) -> Text {
  (names, label) = (@names(choice.whose), choice.direction?.label else @panel.undo)
  match @panel {
    :own_ballot | :holder_list if names.size > 1 => "All of Anne's votes: {label}"
    :own_ballot | :holder_list => "{names[0]}'s vote: {label}"
    :own_instruction => "Your instruction: {label}"
    :instruction_list => "{names[0]}'s instruction: {label}"
    :door => "Check {if choice.direction is none { "out" } else { "in" }} {names[0]}"
  }
}

// What the server has for this grower, in the form that `Desk.meaning` gives.
fn Desk.saved(self, name: Str) -> Direction? {
  (secretary, grower_id) = (@coop.secretary, @coop.id(name))
  match @panel {
    :own_ballot | :holder_list =>
      @coop.poll(@id, secretary).lines.first_where(it => it.id == grower_id)?.direction
    :own_instruction | :instruction_list => secretary.send(
      Server.instructions.list(@coop.meeting, @id)
    ).first_where(it => it.grower_id == grower_id)?.direction
    :door => {
      lines = secretary.send(Server.hall.roll(@coop.meeting)).lines
      if lines.any(it => it.id == grower_id and it.standing is :in_person) {
        :in_favor
      } else {
        none
      }
    }
  }
}

fn Desk.meaning(self, choice: Choice) -> Direction? {
  if @panel is :door and choice.direction is not none { :in_favor } else { choice.direction }
}

type Connection = good | offline | request_lost | reply_lost | slow | repeating

table Connection.mode(self) -> NetworkMode {
  :good         => :ok
  :offline      => :offline
  :request_lost => :lost_request(1)
  :reply_lost   => :lost_reply(1)
  :slow         => :late_request(1500ms)
  :repeating    => :repeat(5s)
}

const pauses = [100ms, 600ms, 2s]

fn draw_choice(edit rng: random.Rng) -> Choice {
  direction = Direction.all.get(rng.below(Direction.all.size + 1))
  Choice { whose: Whose.all[rng.below(Whose.all.size)], direction }
}

// Someone goes back and forth between two buttons, so that each is pressed while a call is waiting.
// No outage is long enough for the page to give up. The seed is fixed, since a run in Chromium is
// too slow for the gate to make hundreds.
test "whatever is pressed on whatever connection, the last press for each grower is saved" {
  set_time_limit(10m)
  panel = each(Panel.all)
  play(() => {
    desk = Desk(panel)
    var wanted = Map<Text, Direction?>(), rng = random.new(u64(Int(panel)))
    for round in 0..30 {
      connection = Connection.all[round % Connection.all.size]
      between = [draw_choice(edit rng), draw_choice(edit rng)]
      pause = pauses[rng.below(pauses.size)]
      for turn in 0..2 + rng.below(3) {
        choice = between[turn % 2]
        names = desk.names(choice.whose)
        has_choice = names.any(name => wanted.get(name) is some(some(_)))
        if choice.direction is none and not has_choice and panel is not :door { continue }

        expect desk.tab.is_enabled(desk.button(choice))
        desk.tab.set_network(connection.mode(), optional: true)
        desk.tab.click(desk.button(choice))
        wait(pause)
        for name in names { wanted[name] = desk.meaning(choice) }
      }

      desk.tab.set_network(:ok)
      wait(15s)
      for name, direction in wanted { expect desk.saved(name) == direction }
      expect desk.tab.texts(css("#notices [role=alert]")) == []
    }
  })
}

test "a first choice that's still on its way can be cleared or withdrawn" {
  panel = each(Panel.own_ballot, Panel.own_instruction)
  play(() => {
    desk = Desk(panel)
    (chosen, undone) =
      (Choice { whose: :anne, direction: :against }, Choice { whose: :anne, direction: none })
    press_offline(desk.tab, [desk.button(chosen), desk.button(undone)])
    expect desk.saved("Anne") is none
  })
}

type Mishap = long_outage | too_late

test "a press that can't be saved is said not to be, and isn't left looking chosen" {
  set_time_limit(5m)
  (panel, mishap) = (each(Panel.all), each(Mishap.all))
  play(() => {
    desk = Desk(panel)
    button = desk.button(Choice { whose: :anne, direction: :against })
    desk.tab.set_network(:offline)
    desk.tab.click(button)
    match (mishap, panel) {
      (:long_outage, _) => wait(45s)
      (:too_late, :own_ballot | :holder_list) => desk.coop.close(desk.id)
      (:too_late, :own_instruction | :instruction_list) => desk.coop.open(desk.id)
      (:too_late, :door) => desk.coop.adjourn()
    }

    desk.tab.set_network(:ok)
    wait(1m)
    expect desk.saved("Anne") is none
    expect desk.tab.texts(css("#notices [role=alert]")) is [told] and told.contains("wasn't saved")
    expect not desk.tab.is_visible(button) or desk.tab.attribute(button, "aria-pressed") == "false"
  })
}

test "if no reply ever comes, the page doesn't say that a saved choice wasn't" {
  play(() => {
    desk = Desk(:own_instruction)
    desk.tab.set_network(:lost_reply(test_server.every_time))
    desk.tab.click("Your instruction: For")
    wait(1m)
    expect desk.saved("Anne") == :in_favor
    expect desk.tab.has_text(
      css("#notices"),
      "your instruction, “For”, may or may not have been saved",
    )
  })
}

// A form takes no presses while it's being sent, so it mustn't offer any that would change it.
test "a request that's on its way can't be pressed to withdraw it or to remove a neighbor" {
  play(() => {
    coop = cooperative.with_six_votes()
    flore = coop.grower("Flore").open_tab("/meetings/{coop.meeting}/proxies")
    flore.type("Add a neighbor", "Anne")
    flore.press("enter")
    flore.set_network(:offline)
    flore.click("File the request")
    expect flore.is_disabled("Withdraw") and flore.is_disabled("Remove Denis")

    flore.set_network(:ok)
    wait(15s)
    expect coop.choices_of("Flore") == [coop.id("Denis"), coop.id("Anne")]
    expect flore.is_enabled("Withdraw") and flore.is_enabled("Remove Denis")
  })
}
