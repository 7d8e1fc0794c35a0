// Who came and went, and how the votes moved.
import icons { Icon }
import locale
import ../../src/journal { Entry }
import ../../src/state { Correction, Event }
import ./meeting_layout { MeetingLayout }
import ./phrases { describe_count, describe_direction, describe_move }

view JournalScreen(id: Text, before: Text? = none) at "/meetings/{id}/journal" in MeetingLayout {
  live found = await Server.journal.page(id, before)

  if @found.entries.is_empty() {
    <p class="empty">"The journal begins when the doors open."</p>
  }
  <ol class="list journal">
    for entry in @found.entries { <EntryRow entry={entry}/> }
  </ol>
  <nav class="row" aria-label="Pages">
    if before is not none { <a href="/meetings/{id}/journal">"Latest entries"</a> }
    if @found.next is some(next) {
      <a class="end" href="/meetings/{id}/journal?before={next}">"Earlier entries"</a>
    }
  </nav>
}

view EntryRow(entry: Entry) {
  <li>
    <Icon name={icon_for(entry.event)}/>
    <div>
      <strong>{describe_event(entry.event)}</strong>
      for index, move in entry.moves key index { <p>{describe_move(move)}</p> }
      <small>"{locale.moment_time(entry.at)} · recorded by {entry.recorded_by}"</small>
    </div>
  </li>
}

fn describe_event(happened: Event) -> Text {
  match happened {
    :doors_opened => "The doors opened"
    :arrived(name) => "{name} arrived"
    :left(name) => "{name} left"
    :request_changed(name) => "{name}'s request changed"
    :terms_changed(terms) =>
      "The limit is now {terms.limit}, and the quorum is {terms.quorum.label.lower_ascii()}"
    :motion_opened(title) => "“{title}” opened, and its roll froze"
    :counted(title, count) => "“{title}” was counted: {describe_count(count, count.total())}"
    :adjourned => "The meeting was adjourned"
    :instructions_dropped(title, count) => "“{title}” was reworded or removed, which dropped {count.with_noun("instruction", "instructions")}"
    :vote_corrected(correction) => describe_correction(correction)
    :account_linked(name) => "An account was linked to {name}"
    :account_unlinked(name) => "{name}'s account was unlinked"
  }
}

fn describe_correction(made: Correction) -> Text {
  (from, to) =
    (describe_direction(made.from).lower_ascii(), describe_direction(made.to).lower_ascii())
  "{made.name}'s vote on “{made.title}” was corrected from “{from}” to “{to}”. "
    + "The count is now {describe_count(made.tally, made.tally.total())}"
}

fn icon_for(happened: Event) -> icons.Drawing {
  match happened {
    :doors_opened => icons.door_open
    :arrived(_) => icons.log_in
    :left(_) => icons.log_out
    :request_changed(_) => icons.handshake
    :terms_changed(_) => icons.scale
    :motion_opened(_) | :counted(_, _) | :vote_corrected(_) => icons.gavel
    :instructions_dropped(_, _) => icons.eraser
    :account_linked(_) => icons.link
    :account_unlinked(_) => icons.unlink
    :adjourned => icons.door_closed
  }
}
