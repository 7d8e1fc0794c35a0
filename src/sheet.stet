// A roll as the page shows it, with a line for each member.
import fields
import extra/text_order
import ../share/terms { Terms }
import ./access { Viewer }
import ./roll { Headcount, Roll }

pub type Standing = in_person | by_proxy | unrepresented

pub data Line {
  key id: Text,
  name: Text,
  standing: Standing,
  carrier: Text?,
  carries: List<Text>,  // in the order filed
  votes: Int,
  is_yours: Bool,
}

pub Line is fields.Fields

pub data Sheet { headcount: Headcount, terms: Terms, lines: List<Line> }

pub fn Sheet.new(called: Roll, viewer: Viewer) -> Sheet {
  var carried = Map<Text, List<Text>>()
  for grower_id, carrier_id in called.carriers {
    carried.get_or_insert(carrier_id, []).push(called.name_of(grower_id))
  }

  var lines = called.names.map((id, name) => {
    carries: List<Text> = carried.get(id) else []
    Line {
      id,
      name,
      standing: standing(called.present.has(id), called.carriers.has(id)),
      carrier: called.carrier_name(id),
      carries,
      votes: if called.present.has(id) { 1 + carries.size } else { 0 },
      is_yours: viewer.grower_id == id,
    }
  })

  text_order.sort_by(edit lines, line => line.name)
  Sheet { headcount: called.headcount(), terms: called.terms, lines }
}

table standing(is_present: Bool, is_carried: Bool) -> Standing {
  true  | _     => :in_person
  false | true  => :by_proxy
  false | false => :unrepresented
}
