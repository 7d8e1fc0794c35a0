// The rule at the heart of the app: who carries each absent grower's vote. People are known here
// only by their ids.

// A grower's choices are in order of preference.
pub data Request { grower_id: Text, choices: List<Text> }

// Returns the carrier of each vote that has one, by its grower. `queue` is in the order filed.
pub fn allocate(queue: [Request], present: Set<Text>, limit: Size) -> Map<Text, Text> {
  // Attending takes a vote back. Every carrier attends, so none has a proxy to pass votes on to.
  claim every grower_id, carrier_id in result {
    not present.has(grower_id) and present.has(carrier_id)
  }

  // No vote goes to someone whom its grower didn't name.
  claim every grower_id, carrier_id in result {
    any request in queue {
      request.grower_id == grower_id and request.choices.has(carrier_id)
    }
  }

  // Nobody exceeds the limit.
  claim every id: Text { result.values().count(it => it == id) <= limit }

  // With one request to a grower, each gets just the carrier that `assign` found.
  claim if has_one_request_each(queue) {
    every at in 0..queue.size {
      result.get(queue[at].grower_id) == assign(queue, present, limit)[at]
    }
  }

  claim if has_one_request_each(queue) { is_fair(result, queue, present, limit) }
  claim if has_one_request_each(queue) { wastes_no_vote(result, queue, present, limit) }

  assigned = assign(queue, present, limit)
  var carriers = Map<Text, Text>()
  for at, request in queue {
    invariant every id: Text {
      carriers.values().count(it => it == id) <= load(assigned[..at], id)
    }

    invariant if has_one_request_each(queue) {
      every id: Text {
        carriers.values().count(it => it == id) == load(assigned[..at], id)
      }
    }

    invariant if has_one_request_each(queue) {
      every other in 0..queue.size {
        carriers.get(queue[other].grower_id) == (if other < at { assigned[other] } else { none })
      }
    }

    if assigned[at] is some(carrier_id) { carriers[request.grower_id] = carrier_id }
  }

  prove if has_one_request_each(queue) { identical(in_queue_order(carriers, queue), assigned) }
  carriers
}

// Returns each request's carrier, in the queue's order.
fn assign(queue: [Request], present: Set<Text>, limit: Size) -> List<Text?> {
  claim result.size == queue.size

  // Each request gets its first choice who is present, and has room after the earlier requests.
  claim every at in 0..queue.size {
    follows_rule(queue[at], result[at], result[..at], present, limit)
  }

  claim every id: Text { load(result, id) <= limit }

  // No vote is left out while someone whom its grower named is in the hall with room to spare.
  claim every at in 0..queue.size {
    if result[at] is none and not present.has(queue[at].grower_id) {
      every id in queue[at].choices { not present.has(id) or load(result, id) >= limit }
    }
  }

  var assigned = List<Text?>(), loads = Map<Text, Int>()
  for at, request in queue {
    invariant every id: Text { (loads.get(id) else 0) == load(assigned, id) }

    carrier = choose(request, present, loads, limit)
    if carrier is some(id) { loads[id] = (loads.get(id) else 0) + 1 }
    assigned.push(carrier)
  }

  assigned
}

fn choose(request: Request, present: Set<Text>, loads: Map<Text, Int>, limit: Size) -> Text? {
  if present.has(request.grower_id) { return none }
  for id in request.choices {
    if present.has(id) and (loads.get(id) else 0) < limit { return id }
  }

  none
}

// ## The words that the claims use

// The whole rule. Each request in turn has its first choice who is present and has room after the
// earlier ones, and no vote is carried without a request that names its carrier.
pub spec fn is_fair(
  carriers: Map<Text, Text>,
  queue: [Request],
  present: Set<Text>,
  limit: Size,
) -> Bool {
  assigned = in_queue_order(carriers, queue)
  takes_turns = every at in 0..queue.size {
    follows_rule(queue[at], assigned[at], assigned[..at], present, limit)
  }

  takes_turns and every grower_id, carrier_id in carriers {
    any request in queue {
      request.grower_id == grower_id and request.choices.has(carrier_id)
    }
  }
}

// No vote is left out while someone whom its grower named is in the hall with room to spare.
pub spec fn wastes_no_vote(
  carriers: Map<Text, Text>,
  queue: [Request],
  present: Set<Text>,
  limit: Size,
) -> Bool {
  every request in queue {
    present.has(request.grower_id)
      or carriers.has(request.grower_id)
      or every id in request.choices {
        not present.has(id) or carriers.values().count(it => it == id) >= limit
      }
  }
}

spec fn in_queue_order(carriers: Map<Text, Text>, queue: [Request]) -> [Text?] {
  queue.map(request => carriers.get(request.grower_id))
}

pub spec fn has_one_request_each(queue: [Request]) -> Bool {
  every at in 0..queue.size {
    every earlier in 0..at { queue[earlier].grower_id != queue[at].grower_id }
  }
}

spec fn load(assigned: [Text?], id: Text) -> Int { assigned.count(it => it == some(id)) }

spec fn can_carry(id: Text, earlier: [Text?], present: Set<Text>, limit: Size) -> Bool {
  present.has(id) and load(earlier, id) < limit
}

spec fn follows_rule(
  request: Request,
  carrier: Text?,
  earlier: [Text?],
  present: Set<Text>,
  limit: Size,
) -> Bool {
  choices = request.choices
  if present.has(request.grower_id) { return carrier is none }
  chosen = carrier else return every id in choices { not can_carry(id, earlier, present, limit) }
  can_carry(chosen, earlier, present, limit) and any rank in 0..choices.size {
    choices[rank] == chosen
      and every better in 0..rank { not can_carry(choices[better], earlier, present, limit) }
  }
}
