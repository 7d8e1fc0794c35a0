import calls { Edit }
import test_tabs { css }
import server/scenarios { TestClient }
import ./account { joined, signed_in }
import ./cooperative { details_for, enrolled }
import ./hall
import ./main { play }
import ./pasted
import ./proxies
import ./screens { column }
import ./state { UserName }

with scenarios

test "the secretary adds growers, who are listed by name" with test_tabs {
  play(() => {
    tab = signed_in("admin").open_tab("/growers")
    expect tab.is_visible("Nobody is on the register yet.")
    for name in ["Zoé Roux", "Émile Fabre", "Anne Vidal"] {
      tab.click("Add a grower")
      tab.type("Full name", name)
      tab.click("Add to the register")
    }

    expect column(tab, 1) == ["Anne Vidal", "Émile Fabre", "Zoé Roux"]
    expect tab.is_visible("3 members, with one vote each")
  })
}

// spelling.tests has every way in which two names can read alike.
const twins: List<(UserName, List<UserName>)> = [
  ("Émile Fabre", ["Émile Fabre", " émile FABRE"]),
  ("Luc Roux", ["Luc  Roux"]),
  ("EARL Vidal - Roux", ["EARL Vidal – Roux", "EARL Vidal-Roux", "earl vidal roux"]),
  (
    "Jean-Pierre d'Arc",
    [
      "Jean–Pierre d'Arc",
      "Jean Pierre d' Arc",
      "Jean-Pierre d\u{2018}Arc",
      "Jean-Pierre d\u{2019}Arc",
      "Jean-Pierre d\u{2bc}Arc",
      "Jean-Pierre d\u{b4}Arc",
      "Jean-Pierre d`Arc",
    ],
  ),
  (
    "Marie\u{2011}Ève\u{a0}d’Arc",
    ["Marie-Ève d'Arc", "MARIE\u{2010}ÈVE\u{202f}D’ARC", "Marie-\u{ad}Ève \u{200e} d'Arc"],
  ),
]

test "a name that reads like a grower's is refused, whether it's added, pasted or a correction" {
  play(() => {
    coop = cooperative.founded("Jean Le Roux", details_for("2027-03-01"))
    for (taken, respellings) in twins {
      _ = enrolled(coop.secretary, taken)
      refusal = "{taken} is already on the register."
      for twin in respellings {
        expect enrolled(coop.secretary, twin) fails e and e.message.starts_with(refusal)
        expect coop.secretary.send(Server.growers.add_pasted(twin)) fails e
          and e.message.contains(refusal)
        expect coop.rename("Jean Le Roux", twin) fails e and e.message.starts_with(refusal)
      }
    }

    // Other words or an accent make another name, and a grower can respell their own.
    others = "Jean Leroux\nJean Le Roux fils\nEARL Vidal - Röux\nMarie-Ève Darc"
    coop.secretary.send(Server.growers.add_pasted(others))
    coop.rename("Jean Le Roux", "Jean Le-Roux")
    expect coop.secretary.send(Server.growers.list()).size == 10
  })
}

test "a pasted list is added whole, or not at all" with test_tabs {
  play(() => {
    secretary = signed_in("admin")
    tab = secretary.open_tab("/growers")
    tab.click("Paste a list")
    tab.type("One grower to a line", "Anne Vidal\n\n; Mas Neuf")
    tab.click("Add them all")
    expect tab.is_visible("Line 3 should be a name, with or without one estate after it.")
    expect secretary.send(Server.growers.add_pasted("Luc\nluc")) fails e and e.kind is :invalid
    expect secretary.send(Server.growers.list()).is_empty()

    tab.type("One grower to a line", "Luc Roux\tLes Aires\r\nAnne Vidal ; Mas Neuf\n")
    tab.click("Add them all")
    expect column(tab, 1) == ["Anne Vidal", "Luc Roux"]
    expect column(tab, 2) == ["Mas Neuf", "Les Aires"]
  })
}

test "blank lines and empty cells add nobody" {
  play(() => {
    secretary = signed_in("admin")
    secretary.send(Server.growers.add_pasted(" \t\n\n\t \n  "))
    expect secretary.send(Server.growers.list()).is_empty()

    secretary.send(Server.growers.add_pasted("Anne; \"Mas\"\n\t\n  \nLuc Faure;;"))
    expect secretary.send(Server.growers.list()).map(grower => grower.details) == [
      GrowerDetails { name: "Anne", estate: "Mas" },
      GrowerDetails { name: "Luc Faure", estate: "" },
    ]
  })
}

fn parse_line(line: Str) -> GrowerDetails? { details_in(try pasted.rows(line).first()?.cells) }

expect parse_line(`"Roux, Paul";"Mas"`) == GrowerDetails { name: "Roux, Paul", estate: "Mas" }
expect parse_line("\u{feff}\"Luc\"") == GrowerDetails { name: "Luc", estate: "" }
expect parse_line("Anne Vidal\tMas Neuf\t06 12 34 56 78") is none

test "a pasted phone number isn't taken for the estate of a grower who has none" {
  play(() => {
    secretary = signed_in("admin")
    expect secretary.send(Server.growers.add_pasted("Luc Roux\t\t06 12 34 56 78")) fails e
      and e.message == "Line 1 should be a name, with or without one estate after it."
  })
}

test "a pasted line is its first two cells, and is refused if a later one has anything in it" {
  (name, estate) = (each("", "Luc Roux"), each("", " ", "Les Aires"))
  (third, fourth) = (each("", " ", "06 12 34 56 78"), each("", "luc@example.com"))
  line = "{name}{each("\t", ";")}{estate}{each("\t", ";")}{third}{each("\t", ";")}{fourth}"
  if name.is_blank() or not third.is_blank() or not fourth.is_blank() {
    expect parse_line(line) is none
  } else {
    expect parse_line(line) is some(saved) and saved.name == name and saved.estate == estate.trim()
  }
}

test "a spreadsheet's quoted cells are read as it meant them" with test_tabs {
  play(() => {
    tab = signed_in("admin").open_tab("/growers")
    tab.click("Paste a list")
    tab.paste(
      "One grower to a line",
      "Hugo Blanc\t\"Mas des Oliviers\nRoute de Nyons\"\n\"Roux; père et fils\";\"Mas\"\n"
        + "Luc Faure\t\"Domaine \"\"Les Pins\"\"\"\nMarc Petit\tClos \"Vieux\"",
    )
    tab.click("Add them all")
    expect column(tab, 1) == ["Hugo Blanc", "Luc Faure", "Marc Petit", "Roux; père et fils"]
    expect column(tab, 2)
      == ["Mas des Oliviers Route de Nyons", `Domaine "Les Pins"`, `Clos "Vieux"`, "Mas"]
  })
}

test "a list with a bad row adds nobody, and is refused at the line where that row begins" {
  play(() => {
    secretary = signed_in("admin")
    for (list, line) in [
      ("Inès Roux\t\"Clos Roux\nVinsobres\"\t06 12 34 56 78", 1),
      ("Anne\t\"Mas\nHaut\"\nLuc Faure\t\"Les Pins\nMarc", 3),
      ("Anne\nLuc Faure\t\"Les Pins\" du Haut", 2),
      ("Anne\t\"Mas\r\nHaut\"\r\n\r\nanne", 4),
      ("Anne\nLuc\tLes Pins\rVinsobres", 2),
      ("Anne\n;\nLuc", 2),
      ("Vidal + Roux\n\nVidal & Roux", 3),
    ] {
      expect secretary.send(Server.growers.add_pasted(list)) fails e
        and e.message.starts_with("Line {line} ")
    }

    expect secretary.send(Server.growers.list()).is_empty()
  })
}

// `read` is what the register should make of it, unless it's in a run of line breaks and tabs.
table Piece   | written: Str | read: Str | needs_quotes: Bool {
  word        | "Mas"        | "Mas"     | false
  accented    | "é"          | "é"       | false
  space       | " "          | " "       | false
  comma       | ","          | ","       | false
  quote       | `"`          | `"`       | false
  semicolon   | ";"          | ";"       | true
  tab         | "\t"         | ""        | true
  line_feed   | "\n"         | ""        | true
  both        | "\r\n"       | ""        | true
  return_only | "\r"         | ""        | true
  separator   | "\u{2028}"   | ""        | true
}

type Cell { pieces: [Piece; 4], is_always_quoted: Bool }

// As a spreadsheet copies it, with `suffix` at its end.
fn Cell.copied(self, suffix: Str = "") -> Text {
  text = @pieces.map(piece => piece.written).join("") + suffix
  is_quoted =
    @is_always_quoted or text.trim().starts_with(`"`) or @pieces.any(it => it.needs_quotes)
  if is_quoted { `"` + text.replace(`"`, `""`) + `"` } else { text }
}

fn Cell.meant(self, suffix: Str = "") -> Text {
  var text = ""
  for at, piece in @pieces {
    text.add(piece.read)
    if piece.read.is_empty() and (at == 0 or not @pieces[at - 1].read.is_empty()) { text.add(" ") }
  }

  Text((text + suffix).trim())
}

type SheetRow { name: Cell, estate: Cell, has_tabs: Bool, is_from_windows: Bool }

test "any spreadsheet adds one grower for each row, unless a row has a third column" (
  rows: [SheetRow; 3],
  has_phone: Bool,
) {
  play(() => {
    secretary = signed_in("admin")
    var list = "", last_line = 0
    for at, row in rows {
      last_line = list.bytes.count(byte => byte == '\n') + 1
      var cells: List<Text> = [row.name.copied("{at}"), row.estate.copied()]
      if has_phone and at == rows.size - 1 { cells.push("06 12 34 56 78") }
      list.add(cells.join(if row.has_tabs { "\t" } else { " ; " }))
      list.add(if row.is_from_windows { "\r\n" } else { "\n" })
    }

    if has_phone {
      expect secretary.send(Server.growers.add_pasted(list)) fails e
        and e.message.starts_with("Line {last_line} ")
      expect secretary.send(Server.growers.list()).is_empty()
      return
    }

    secretary.send(Server.growers.add_pasted(list))
    added = secretary.send(Server.growers.list()).sorted_by(grower => grower.id[..])
    expect added.map(it => (Text(it.details.name), Text(it.details.estate)))
      == List.filled_by(rows.size, at => (rows[at].name.meant("{at}"), rows[at].estate.meant()))
  })
}

test "a name or an estate isn't added or corrected to one with a line break" {
  play(() => {
    secretary = signed_in("admin")
    (id, saved) = (enrolled(secretary, "Luc"), GrowerDetails { name: "Luc", estate: "" })
    for broken in [
      GrowerDetails { name: "A\nB", estate: "" },
      GrowerDetails { name: "A", estate: "B\r" },
      GrowerDetails { name: "A\u{2028}B", estate: "" },
    ] {
      expect secretary.send(Server.growers.add(broken)) fails e and e.kind is :invalid
      expect secretary.send(Server.growers.update(id, Edit.of(saved, broken))) fails e
        and e.kind is :invalid
    }

    expect secretary.send(Server.growers.list()).map(grower => grower.details) == [saved]
  })
}

test "a name can be corrected, but not to another grower's" with test_tabs {
  play(() => {
    secretary = signed_in("admin")
    secretary.send(Server.growers.add_pasted("Ane\nLuc"))
    tab = secretary.open_tab("/growers")
    tab.click("More for Ane")
    tab.click("Edit")
    tab.type("Full name", "Luc")
    tab.click("Save")
    expect tab.has_text(css("dialog"), "Luc is already on the register.")
    tab.type("Full name", "Anne")
    tab.click("Save")
    expect column(tab, 1) == ["Anne", "Luc"]
  })
}

test "a newcomer can't read the register, or add to it" {
  play(() => {
    newcomer = joined("mal")
    expect newcomer.send(Server.growers.list()) fails e and e.kind is :forbidden
    expect enrolled(newcomer, "Mal") fails e and e.kind is :forbidden
  })
}

test "a former member has no vote, no request and no access, until they're restored"
    with test_tabs {
  play(() => {
    coop = cooperative.planned()
    flore = coop.grower("Flore")
    coop.file("Flore", ["Anne"])
    tab = coop.secretary.open_tab("/growers")
    tab.click("More for Flore")
    tab.click("End their membership")
    tab.click("End it")
    expect tab.is_visible("5 members, with one vote each")
      and tab.is_visible("Flore (former member)")

    coop.open_doors()
    coop.check_in(["Anne"])
    count = coop.secretary.send(Server.hall.roll(coop.meeting)).headcount
    expect count.members == 5 and count.by_proxy == 0
    expect flore.send(Server.hall.roll(coop.meeting)) fails e
      and e.kind is :forbidden
      and e.message == "Your membership has ended."
    refusal = "Flore is no longer a member."
    expect flore.send(coop.first_filing("Flore", ["Anne"])) fails e and e.message == refusal
    expect coop.file("Bruno", ["Flore"]) fails e and e.message == refusal
    expect coop.check_in(["Flore"]) fails e and e.message == refusal

    tab.click("More for Flore")
    tab.click("Restore their membership")
    coop.check_in(["Flore"])
  })
}

test "ending a membership takes that grower out of every coming meeting, and nobody else" {
  play(() => {
    first = cooperative.planned()
    meetings = [copy first, first.another_meeting()]
    agendas = meetings.map(coop => [coop.proposed_by_name("Loan"), coop.proposed_by_name("Sale")])
    for at, coop in meetings {
      coop.file("Flore", ["Denis"])
      coop.file("Bruno", ["Flore", "Anne"])
      for id in agendas[at] {
        for name in ["Flore", "Bruno"] { coop.secretary.send(coop.instructing(id, name, :against)) }
      }
    }

    flore = first.id("Flore")
    for change in [Server.growers.end_membership(flore), Server.growers.restore_membership(flore)] {
      first.secretary.send(change)
      expect enrolled(first.secretary, "flore") fails e
        and e.message.starts_with("Flore is already on the register.")
      for at, coop in meetings {
        expect coop.secretary.send(Server.proxies.queue(coop.meeting)) is [only]
          and (only.name, only.place) == ("Bruno", 1)
          and only.choices.map(choice => choice.name) == ["Flore", "Anne"]
        for id in agendas[at] {
          expect coop.instructions_seen(id, coop.secretary) == ["Bruno against"]
        }

        expect coop.events() == []
      }
    }
  })
}

test "no membership ends during a meeting, whose record then outlasts it" {
  play(() => {
    coop = cooperative.with_quorum()
    ending = Server.growers.end_membership(coop.id("Flore"))
    expect coop.secretary.send(ending) fails e
      and e.message.contains("while a meeting is in session")
    coop.adjourn()
    coop.secretary.send(ending)
    expect coop.carried() == ["Flore by Denis"] and coop.choices_of("Flore") == [coop.id("Denis")]
  })
}
