// A roll says who holds each member's vote at one moment. It has its own copy of the names and the
// terms, so one that's been frozen reads the same whatever happens to the register.
import ../share/terms { Terms }
import ./allocation { Request }

pub data Roll {
  names: Map<Text, Text>,  // of every member, by grower id
  present: Set<Text>,
  carriers: Map<Text, Text>,  // by the id of the grower whose vote they carry
  terms: Terms,
}

pub data Headcount { members: Int, in_person: Int, by_proxy: Int, needed: Int, has_quorum: Bool }

pub fn call(
  take names: Map<Text, Text>,
  present: Set<Text>,
  queue: [Request],
  terms: Terms,
) -> Roll {
  claim result.is_sound()
  claim identical(result.names, names)
    and identical(result.present, present)
    and result.terms == terms
  claim if allocation.has_one_request_each(queue) { result.honors(queue) }

  carriers = allocation.allocate(queue, present, terms.limit)
  Roll { names, present, carriers, terms }
}

pub spec fn Roll.honors(self, queue: [Request]) -> Bool {
  allocation.is_fair(@carriers, queue, @present, @terms.limit)
    and allocation.wastes_no_vote(@carriers, queue, @present, @terms.limit)
}

// Every vote is a member's, and is held either by them or by one carrier in the hall.
pub spec fn Roll.is_valid(self) -> Bool {
  are_members = every id in @present { @names.has(id) }
  are_members and every grower_id, carrier_id in @carriers {
    @names.has(grower_id)
      and not @present.has(grower_id)
      and @present.has(carrier_id)
      and @load(carrier_id) <= @terms.limit
  }
}

pub spec fn Roll.load(self, id: Text) -> Int { @carriers.values().count(it => it == id) }

// Only an absent grower's vote is carried, by someone who is present and within the limit.
pub fn Roll.is_sound(self) -> Bool {
  carrier_ids = @carriers.values()
  @carriers.all((grower_id, carrier_id) => {
    not @present.has(grower_id)
      and @present.has(carrier_id)
      and carrier_ids.count(it => it == carrier_id) <= @terms.limit
  })
}

pub fn Roll.counts_only_members(self) -> Bool {
  @present.all(id => @names.has(id)) and @carriers.all((grower_id, _) => @names.has(grower_id))
}

pub fn Roll.votes(self) -> Int { @present.size + @carriers.size }

// Returns none for a grower who isn't represented.
pub fn Roll.holder_of(self, grower_id: Str) -> Text? {
  if @present.has(grower_id) { Text(grower_id) } else { @carriers.get(grower_id) }
}

pub fn Roll.needed(self) -> Int { @terms.quorum.needed(@names.size) }

pub fn Roll.has_quorum(self) -> Bool { @votes() >= @needed() }

pub fn Roll.headcount(self) -> Headcount {
  Headcount {
    members: @names.size,
    in_person: @present.size,
    by_proxy: @carriers.size,
    needed: @needed(),
    has_quorum: @has_quorum(),
  }
}

pub fn Roll.name_of(self, grower_id: Str) -> Text {
  @names.get(grower_id) else panic("only members are checked in or have requests")
}

// A vote that has changed carriers. Everyone is given by name.
pub data Move { grower: Text, from: Text?, to: Text?, is_taken_back: Bool }

pub fn Roll.moves_since(self, earlier: Roll) -> List<Move> {
  moved = @names.keys().filter(id => earlier.carriers.get(id) != @carriers.get(id))
  moved.map(id => Move {
    grower: @name_of(id),
    from: earlier.carrier_name(id),
    to: @carrier_name(id),
    is_taken_back: @present.has(id),
  })
}

pub fn Roll.carrier_name(self, grower_id: Str) -> Text? {
  @carriers.get(grower_id).map(carrier_id => @name_of(carrier_id))
}
