// Working out a meeting's roll from the saved rows.
part of state

// Works out who holds each vote right now.
pub fn State.call_roll(self, meeting_id: Str) -> Roll {
  claim result.is_sound()
  claim if @is_valid() and not @is_adjourned(meeting_id) { result.is_valid() }
  claim result.honors(@queue(meeting_id))
  claim @meetings.row(meeting_id)?.details.terms == result.terms
  claim every id: Text { result.names.get(id) == @member_name(id) }
  claim every id: Text {
    result.present.has(id) == (@attendance.row((meeting_id, id)) is not none)
  }

  // No vote goes to someone who isn't named in its grower's saved request for this meeting.
  claim every grower_id, carrier_id in result.carriers {
    @requests.row((meeting_id, grower_id)) is some(request) and request.named().has(carrier_id)
  }

  meeting = @meetings.get(meeting_id) else panic("the caller has found the meeting")
  roll.call(@member_names(), @in_hall(meeting_id), @queue(meeting_id), meeting.details.terms)
}

fn State.member_names(self) -> Map<Text, Text> {
  claim every id: Text { result.get(id) == @member_name(id) }

  current = @growers.all().to_list().filter(((_, grower)) => grower.is_member)
  Map.of(current, ((id, grower)) => (id, Text(grower.details.name)))
}

fn State.in_hall(self, meeting_id: Str) -> Set<Text> {
  claim every id: Text {
    result.has(id) == (@attendance.row((meeting_id, id)) is not none)
  }

  Set.of(@attendance.all().under(meeting_id).keys().map(key => key.1))
}

// This has everyone's choices, so only `call_roll` may use it.
fn State.queue(self, meeting_id: Str) -> List<allocation.Request> {
  spec saved = @requests_in_order(meeting_id)
  claim allocation.has_one_request_each(result)
  claim result.size == saved.size and every at, (id, request) in saved {
    result[at].grower_id == id and result[at].choices == request.named()
  }

  @requests_in_order(meeting_id).map(((grower_id, request)) => {
    choices = request.choices.read(private_rows.read_as(grower_id)) else panic("they're the owner")
    allocation.Request { grower_id, choices }
  })
}

// Each request comes with its grower's id.
pub fn State.requests_in_order(self, meeting_id: Str) -> List<(Text, Request)> {
  claim every (id, request) in result { identical(@requests.row((meeting_id, id)), some(request)) }
  claim every id: Text {
    @requests.row((meeting_id, id)) is none or any (listed, _) in result { listed == id }
  }

  claim result.all_distinct(((id, _)) => id)
  claim every at in 1..result.size { result[at - 1].1.number <= result[at].1.number }

  requests = @requests.all().under(meeting_id).to_list().map(((key, request)) => (key.1, request))
  requests.sorted_by(((_, request)) => request.number)
}

// ## The words that the claims use

pub spec fn State.roll_in_force(self, meeting_id: Str) -> Roll {
  @meetings.row(meeting_id)?.last_roll else @call_roll(meeting_id)
}

// If the meeting has adjourned with this grower on its roll, that's the name which they had there.
pub spec fn State.is_name_on_record(self, meeting_id: Str, grower_id: Str, name: Str) -> Bool {
  last_roll = @meetings.row(meeting_id)?.last_roll else return true
  not last_roll.names.has(grower_id) or last_roll.names.get(grower_id) == name
}

spec fn State.member_name(self, id: Str) -> Text? {
  grower = try @growers.row(id)
  if grower.is_member { Text(grower.details.name) } else { none }
}

pub spec fn Request.named(self) -> [Text] {
  @choices.read(private_rows.read_as(@choices.owner)) else []
}

// With no request, nobody is named.
pub spec fn State.named_by(self, meeting_id: Str, grower_id: Str) -> [Text] {
  request = @requests.row((meeting_id, grower_id)) else return []
  request.named()
}
