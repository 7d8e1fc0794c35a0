import ../share/terms { Quorum }

expect Quorum.all.map(quorum => quorum.needed(12)) == [3, 4, 6, 8, 1]
expect Quorum.all.map(quorum => quorum.needed(13)) == [4, 5, 7, 9, 1]
expect Quorum.half.needed(0) == 1

// There are five members, of whom three make a quorum. Ann and then Cy have named Bo.
pub fn sample_roll(present: List<Text>) -> Roll {
  ids: List<Text> = ["ann", "bo", "cy", "di", "ed"]
  queue = [
    Request { grower_id: "ann", choices: ["bo"] },
    Request { grower_id: "cy", choices: ["bo"] },
  ]
  call(Map.of(ids, id => (id, id)), Set.of(present), queue, Terms { limit: 1, quorum: :half })
}

test "a request counts toward the quorum only if someone carries it" {
  expect sample_roll(["bo"]).headcount()
    == Headcount { members: 5, in_person: 1, by_proxy: 1, needed: 3, has_quorum: false }
  expect sample_roll(["ann", "bo"]).headcount()
    == Headcount { members: 5, in_person: 2, by_proxy: 1, needed: 3, has_quorum: true }
}

test "a roll isn't sound if a carrier is overloaded or absent, or the grower is present" {
  var tampered = sample_roll(["bo", "di"])
  expect tampered.is_sound()
  (grower_id, carrier_id) = each(("cy", "bo"), ("cy", "ann"), ("bo", "di"))
  tampered.carriers[grower_id] = carrier_id
  expect not tampered.is_sound()
}
