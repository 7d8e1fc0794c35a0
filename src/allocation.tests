fn asks(grower_id: Str, take choices: List<Text>) -> Request { Request { grower_id, choices } }

// Describes the allocation, as in "ann>bo cy>bo".
fn carried(queue: [Request], present: List<Text>, limit: Size) -> Text {
  allocate(queue, Set.of(present), limit).map((grower, carrier) => "{grower}>{carrier}").join(" ")
}

test "a vote goes to the first choice who is present" {
  queue = [asks("ann", ["bo", "cy", "di"])]
  expect carried(queue, ["di", "cy", "bo"], 1) == "ann>bo"
  expect carried(queue, ["di", "cy"], 1) == "ann>cy"
  expect carried(queue, ["ed"], 1) == ""
}

test "an earlier request's second choice comes before a later one's first" {
  expect carried([asks("zoe", ["ed", "bo"]), asks("ann", ["bo"])], ["bo"], 1) == "zoe>bo"
}

test "a carrier who is full is passed over, and has room again when a grower attends" {
  queue = [asks("ann", ["ed"]), asks("bo", ["ed"]), asks("cy", ["ed", "di"])]
  expect carried(queue, ["di", "ed"], 2) == "ann>ed bo>ed cy>di"
  expect carried(queue, ["ann", "di", "ed"], 2) == "bo>ed cy>ed"
}

test "a proxy isn't passed on to the proxy's own proxy" {
  expect carried([asks("ann", ["bo"]), asks("bo", ["cy"])], ["cy"], 5) == "bo>cy"
}

test "an earlier request isn't moved to make room for a later one" {
  expect carried([asks("ann", ["di", "ed"]), asks("bo", ["di"])], ["di", "ed"], 1) == "ann>di"
}

test "odd requests carry nothing" {
  expect carried([], ["ann"], 1) == ""
  expect carried([asks("ann", []), asks("bo", ["bo"])], ["cy"], 1) == ""
  expect carried([asks("ann", ["bo"]), asks("bo", ["ann"])], [], 1) == ""
}

type Neighbor = Int where 0 <= it <= 4

// This is why a changed request goes to the back of the queue.
test "refiling never costs another grower their vote" (
  first: List<Neighbor>,
  others: List<List<Neighbor>>,
  changed: List<Neighbor>,
) {
  present = Set.of([Text("0"), Text("1"), Text("2"), Text("3")])
  rest = List.filled_by(others.size, at => asks("grower {at}", others[at].map(it => "{it}")))
  var before = copy rest, after = copy rest
  before.insert(0, asks("ann", first.map(it => "{it}")))
  after.push(asks("ann", changed.map(it => "{it}")))

  carriers = allocate(after, present, 1)
  for grower_id, _ in allocate(before, present, 1) {
    expect grower_id == "ann" or carriers.has(grower_id)
  }
}
