// Requests for a proxy: filing one, withdrawing it, and seeing what has come of it.
import calls { Edit, Seen }
import fields
import server/backend { Staff, Tx, User }
import server/private_rows { Private }
import ../share/choices { max_choices }
import ./access { Viewer }
import ./growers
import ./journal
import ./roll { Roll }
import ./state { State }

// Why someone who was named does or doesn't carry the vote.
pub type Outcome = carrying | absent | full | in_reserve

pub data Choice { key id: Text, name: Text, outcome: Outcome }

pub data Request {
  key grower_id: Text,
  name: Text,
  place: Int,  // in the queue, from 1
  filed_at: Moment,
  is_on_paper: Bool,
  choices: List<Choice>,
  choice_ids: List<Text>,  // what `file` and `withdraw` are told that the caller saw
}

pub Request is fields.Fields

export query mine(user: User, db: State, id: Text) -> Request? {
  // Nobody is sent another grower's request as their own.
  claim if succeeds and result is some(request) {
    access.is_account_of(db, user.id, request.grower_id) and request.is_as_saved(db, id)
  }

  claim if succeeds and result is some(request) { request.has_names_on_record(db, id) }

  viewer = access.viewer(db, user)
  readable_requests(db, viewer, id).first_where(request => viewer.grower_id == request.grower_id)
}

export query queue(user: User, db: State, id: Text) -> List<Request> {
  claim if succeeds { access.is_officer(user.role) }
  claim if succeeds {
    every request in result { request.has_names_on_record(db, id) }
  }

  readable_requests(db, access.secretary(db, user), id)
}

export mutation file(
  _: User,
  edit db: State,
  edit tx: Tx,
  id: Text,
  grower_id: Text,
  choice_ids: Edit<List<Text>>,
) -> List<Text> {
  // From a screen that's up to date, every valid request is accepted as it was written.
  claim every seen: List<Text> {
    every asked: List<Text> {
      if identical(choice_ids, Edit.of(seen, asked)) and seen == (old db).named_by(id, grower_id) {
        is_allowed = access.may_change_request(old db, old tx, id, grower_id)
          and access.has_moves_left(old db, old tx, id)
        (succeeds and result == asked) == (is_allowed and may_name(old db, grower_id, asked))
      }
    }
  }

  claim if succeeds {
    db.named_by(id, grower_id) == result and may_name(old db, grower_id, result)
  }

  claim db.requests.differs_only_at((old db).requests, (id, grower_id))

  // Saving the same choices again keeps their place.
  claim if succeeds and result == (old db).named_by(id, grower_id) {
    identical(db.requests, (old db).requests)
  }

  current = access.choices_to_change(db, tx, id, grower_id)
  access.check_has_moves_left(db, tx, id)
  wanted = choice_ids.over(current)
  check_choices(db, grower_id, wanted)

  // Saving the form as it was mustn't cost a grower their place.
  if wanted == current { return current }

  db.filings += 1
  request = state.Request {
    number: db.filings,
    filed_at: tx.now,
    is_on_paper: not db.speaks_for(tx.user_id, grower_id),
    choices: Private(grower_id, wanted),
  }

  earlier = db.call_roll(id)
  db.requests.put((id, grower_id), request)
  record_moves(edit db, edit tx, id, grower_id, earlier)
  wanted
}

export mutation withdraw(
  _: User,
  edit db: State,
  edit tx: Tx,
  id: Text,
  grower_id: Text,
  choice_ids: Seen<List<Text>>,
) {
  claim if succeeds { db.named_by(id, grower_id).is_empty() }
  claim db.requests.differs_only_at((old db).requests, (id, grower_id))

  current = access.choices_to_change(db, tx, id, grower_id)
  if current.is_empty() { return }
  choice_ids.check_unchanged(current)
  earlier = db.call_roll(id)
  db.requests.remove((id, grower_id))
  record_moves(edit db, edit tx, id, grower_id, earlier)
}

// A request that moves no vote is nobody else's business.
fn record_moves(edit db: State, edit tx: Tx, meeting_id: Str, grower_id: Str, earlier: Roll) {
  moves = db.call_roll(meeting_id).moves_since(earlier)
  if moves.is_empty() { return }
  journal.record(edit db, edit tx, meeting_id, :request_changed(earlier.name_of(grower_id)), moves)
}

fn check_choices(db: State, grower_id: Str, choices: [Text]) {
  claim succeeds == may_name(db, grower_id, choices)

  _ = growers.member(db, grower_id)
  if choices.is_empty() { fail calls.invalid("Name at least one neighbor.") }
  if choices.size > max_choices { fail calls.invalid("Name at most {max_choices} neighbors.") }

  for rank, id in choices {
    name = growers.member(db, id).details.name
    if id == grower_id { fail calls.invalid("Nobody can be their own proxy.") }
    if choices[..rank].has(id) { fail calls.invalid("{name} is named twice.") }
  }
}

fn readable_requests(db: State, viewer: Viewer, meeting_id: Str) -> List<Request> {
  claim if succeeds {
    every request in result {
      request.is_as_saved(db, meeting_id) and request.has_names_on_record(db, meeting_id)
    }
  }

  called = viewer.roll(db, meeting_id)
  var readable = List<Request>()
  for ahead, (grower_id, request) in db.requests_in_order(meeting_id) {
    choices = viewer.choices_in(request) else continue
    readable.push(Request {
      grower_id,
      name: called.name_of(grower_id),
      place: ahead + 1,
      filed_at: request.filed_at,
      is_on_paper: request.is_on_paper,
      choices: explain(db, meeting_id, called, grower_id, choices),
      choice_ids: choices,
    })
  }

  readable
}

// Anyone who is in the hall and was passed over must have been full, as allocation.stet proves.
fn explain(
  db: State,
  meeting_id: Str,
  called: Roll,
  grower_id: Str,
  choices: [Text],
) -> List<Choice> {
  claim if succeeds { result.map(choice => choice.id) == choices }
  claim if succeeds {
    every choice in result { db.is_name_on_record(meeting_id, choice.id, choice.name) }
  }

  var explained = List<Choice>(), is_held = called.present.has(grower_id)
  for id in choices {
    is_carrier = called.carriers.get(grower_id) == id
    name = growers.name_at(db, meeting_id, id)
    explained.push(Choice {
      id,
      name,
      outcome: outcome(is_held, is_carrier, called.present.has(id)),
    })

    if is_carrier { is_held = true }
  }

  explained
}

table outcome(is_already_held: Bool, is_carrier: Bool, is_present: Bool) -> Outcome {
  true  | _     | _     => :in_reserve
  false | true  | _     => :carrying
  false | false | true  => :full
  false | false | false => :absent
}

// ## The words that the claims use

spec fn Request.is_as_saved(self, db: State, meeting_id: Str) -> Bool {
  named = db.named_by(meeting_id, @grower_id)
  @choices.map(choice => choice.id) == named and @choice_ids == named
}

spec fn Request.has_names_on_record(self, db: State, meeting_id: Str) -> Bool {
  db.is_name_on_record(meeting_id, @grower_id, @name)
    and every choice in @choices { db.is_name_on_record(meeting_id, choice.id, choice.name) }
}

// A member names one to five different members other than themselves.
spec fn may_name(db: State, grower_id: Str, choices: [Text]) -> Bool {
  db.growers.row(grower_id)?.is_member == true
    and 1 <= choices.size <= 5
    and choices.all_distinct(id => id)
    and every id in choices { id != grower_id and db.growers.row(id)?.is_member == true }
}
