// The words that more than one screen uses.
import locale
import ../../share/tally { Direction, Tally }
import ../../src/roll { Move }
import ../../src/sheet { Line, Standing }
import ../../src/state { MeetingDetails, Wording }

pub fn when_and_where(details: MeetingDetails) -> Text {
  start = "{locale.date(details.day, :full)} at {locale.time(details.starts_at)}"
  if details.place.is_blank() { start } else { "{start} · {details.place}" }
}

pub table standing_label(standing: Standing) -> Str {
  :in_person     => "In person"
  :by_proxy      => "By proxy"
  :unrepresented => "Not represented"
}

// Returns none for a grower who isn't represented.
pub fn describe_holding(own: Line) -> Text? {
  if own.carrier is some(carrier) { return "{carrier} carries your vote." }
  if not own.carries.is_empty() {
    return "You hold {own.votes} votes: your own, and by proxy for {locale.list(own.carries)}."
  }

  if own.standing is :in_person { "You hold your own vote, in person." } else { none }
}

pub fn describe_move(move: Move) -> Text {
  match (move.from, move.to) {
    (some(from), some(to)) => "{move.grower}'s vote goes from {from} to {to}."
    (none, some(to)) => "{to} now carries {move.grower}'s vote."
    (some(from), none) if move.is_taken_back => "{move.grower} takes their vote back from {from}."
    else => "Nobody carries {move.grower}'s vote now."
  }
}

pub fn describe_majority(wording: Wording) -> Text {
  if wording.method is :by_name {
    "{wording.majority.label}, by name"
  } else {
    wording.majority.label
  }
}

pub fn describe_count(count: Tally, votes_on_roll: Int) -> Text {
  counted = "{count.in_favor} for, {count.against} against, {count.abstaining} abstaining"
  silent = votes_on_roll - count.total()
  if silent == 0 { counted } else { "{counted}, {silent} not cast" }
}

pub fn describe_direction(direction: Direction?) -> Text { direction?.label else "Not cast" }
