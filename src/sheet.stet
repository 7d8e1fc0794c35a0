// A roll as the page shows it, with a line for each member.
part proofs/sheet

import fields
import extra/text_order
import ../share/terms { Terms }
import ./access { Viewer }
import ./roll { Headcount, Roll }

pub type Standing = in_person | by_proxy | unrepresented

pub data Line {
  key id: Text,
  name: Text,
  standing: Standing,
  carrier: Text?,
  carries: List<Text>,  // in the order filed
  votes: Int,
  is_yours: Bool,
}

pub Line is fields.Fields

pub data Sheet { headcount: Headcount, terms: Terms, lines: List<Line> }

pub fn Sheet.new(called: Roll, viewer: Viewer) -> Sheet {
  claim result.shows(called) and result.headcount == called.headcount()
  claim if called.is_valid() { result.adds_up_to(called.votes()) }
  claim every line in result.lines { line.is_yours == (viewer.grower_id == line.id) }

  // Nobody votes more often than the statutes allow.
  claim if called.is_valid() {
    every line in result.lines { line.votes <= 1 + called.terms.limit }
  }

  carried = names_by_carrier(called)
  var lines = called.names.map((id, _) => line_for(called, viewer, id, carried.get(id) else []))
  spec unsorted = lines
  prove identical(unsorted.map(line => line.id), called.names.keys())
  prove every line in unsorted { line.is_true_to(called) }

  text_order.sort_by(edit lines, line => line.name)
  prove is_permutation(lines, unsorted)
  proof permutation_map(lines, unsorted, line => line.id)

  shown = Sheet { headcount: called.headcount(), terms: called.terms, lines }
  prove if called.is_valid() { shown.adds_up_to(called.votes()) } by {
    lines_add_up(shown.lines, called)
  }

  shown
}

fn line_for(called: Roll, viewer: Viewer, id: Str, take carries: List<Text>) -> Line {
  proved require carries == names_carried(called, called.carriers.entry_list(), id)
  claim result.id == id and result.is_true_to(called)

  Line {
    id,
    name: called.name_of(id),
    standing: standing(called.present.has(id), called.carriers.has(id)),
    carrier: called.carrier_name(id),
    carries,
    votes: if called.present.has(id) { 1 + carries.size } else { 0 },
    is_yours: viewer.grower_id == id,
  }
}

fn names_by_carrier(called: Roll) -> Map<Text, List<Text>> {
  claim every id: Text {
    (result.get(id) else []) == names_carried(called, called.carriers.entry_list(), id)
  }

  entries = called.carriers.entry_list()
  var carried = Map<Text, List<Text>>()
  for at, entry in entries {
    invariant every id: Text {
      (carried.get(id) else []) == names_carried(called, entries[..at], id)
    }

    carried.get_or_insert(entry.value, []).push(called.name_of(entry.key))
  }

  carried
}

table standing(is_present: Bool, is_carried: Bool) -> Standing {
  true  | _     => :in_person
  false | true  => :by_proxy
  false | false => :unrepresented
}

// ## The words that the claims use

// Each member has just one line, which says what the roll does.
pub spec fn Sheet.shows(self, called: Roll) -> Bool {
  is_permutation(@lines.map(line => line.id), called.names.keys())
    and @terms == called.terms
    and every line in @lines { line.is_true_to(called) }
}

spec fn Line.is_true_to(self, called: Roll) -> Bool {
  is_present = called.present.has(@id)
  called.names.get(@id) == @name
    and (@standing is :in_person) == is_present
    and (@standing is :by_proxy) == (not is_present and called.carriers.has(@id))
    and (if called.carriers.get(@id) is some(id) {
      @carrier == called.names.get(id)
    } else {
      @carrier is none
    })
    and @carries == names_carried(called, called.carriers.entry_list(), @id)
    and @votes == (if is_present { 1 + called.load(@id) } else { 0 })
}

spec fn names_carried(called: Roll, entries: [MapEntry<Text, Text>], id: Text) -> [Text] {
  entries.filter(entry => entry.value == id).map(entry => called.names.get(entry.key) else "")
}

// The votes add up to the members who are represented, and the headcount counts those same lines.
pub spec fn Sheet.adds_up_to(self, votes: Int) -> Bool {
  votes == @lines.sum(line => line.votes)
    and votes == @lines.count(line => line.standing is not :unrepresented)
    and @headcount.members == @lines.size
    and @headcount.in_person == @lines.count(line => line.standing is :in_person)
    and @headcount.by_proxy == @lines.count(line => line.standing is :by_proxy)
    and @headcount.needed == @terms.quorum.needed(@lines.size)
    and @headcount.has_quorum == (votes >= @headcount.needed)
}
