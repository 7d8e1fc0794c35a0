// Why a sheet's lines add up to its headcount.
part of sheet

proof fn lines_add_up(lines: [Line], called: Roll) {
  require called.is_valid()
  require is_permutation(lines.map(line => line.id), called.names.keys())
  require every line in lines { line.is_true_to(called) }
  claim lines.size == called.names.size
  claim lines.count(line => line.standing is :in_person) == called.present.size
  claim lines.count(line => line.standing is :by_proxy) == called.carriers.size
  claim lines.count(line => line.standing is not :unrepresented) == called.votes()
  claim lines.sum(line => line.votes) == called.votes()

  permutation_distinct(lines.map(line => line.id), called.names.keys(), id => id)
  prove lines.all_distinct(line => line.id)
  prove every id: Text {
    if called.names.has(id) { lines.count(line => line.id == id) == 1 }
  } by {
    prove lines.map(line => line.id).has(id)
    has_one_line(lines, id)
  }

  spec attending = called.present.items().map(entry => entry.key)
  counts_each_once(lines, attending, line => line.standing is :in_person)
  counts_each_once(lines, called.carriers.keys(), line => line.standing is :by_proxy)
  shares_add_up(lines, called.carriers.values())
  standings_add_up(lines, called.carriers.values())
}

proof fn has_one_line(lines: [Line], id: Text) {
  require lines.all_distinct(line => line.id), lines.map(line => line.id).has(id)
  claim lines.count(line => line.id == id) == 1
}

// Sharing ids out among the lines that have them loses none, and repeats none.
proof fn shares_add_up(lines: [Line], ids: [Text]) {
  require every id in ids { lines.count(line => line.id == id) == 1 }
  claim lines.sum(line => ids.count(it => it == line.id)) == ids.size

  sum_by_rows_or_columns(
    lines,
    ids,
    (line, id) => Int(line.id == id),
    line => ids.count(it => it == line.id),
    _ => 1,
  )
}

proof fn counts_each_once(lines: [Line], ids: [Text], is_counted: fn(Line) -> Bool) {
  require ids.all_distinct(id => id)
  require every id in ids { lines.count(line => line.id == id) == 1 }
  require every line in lines { is_counted(line) == ids.has(line.id) }
  claim lines.count(is_counted) == ids.size

  shares_add_up(lines, ids)
  prove every line in lines { ids.count(it => it == line.id) == Int(is_counted(line)) }
}

proof fn standings_add_up(lines: [Line], carrier_ids: [Text]) {
  require every line in lines {
    line.votes == Int(line.standing is :in_person) + carrier_ids.count(it => it == line.id)
  }

  spec in_person = lines.count(line => line.standing is :in_person)
  claim lines.sum(line => line.votes)
    == in_person + lines.sum(line => carrier_ids.count(it => it == line.id))
  claim lines.count(line => line.standing is not :unrepresented)
    == in_person + lines.count(line => line.standing is :by_proxy)
}
