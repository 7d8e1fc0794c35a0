// The quorum and the latest motion, in large type for the hall's projector.
import zone
import ../../src/projector
import ../../src/roll { Headcount }
import ../../src/state { MeetingDetails }
import ./layout { Layout }
import ./quorum { represented }

view HallScreen(id: Text) at "/meetings/{id}/hall" in Layout {
  live shown = await Server.projector.screen(id)

  task live { await Server.follow_changes() }

  <title>"{@shown.details.title} · Hall screen"</title>
  <main class="hall">
    <header>
      <h1>{@shown.details.title}</h1>
      <a href="/meetings/{id}">"Back to the meeting"</a>
    </header>
    if @shown.headcount is some(count) {
      <Attendance count={count} is_adjourned={@shown.stage is :adjourned}/>
    } else {
      <div class="waiting">
        <p>{day_and_time(@shown.details)}</p>
        <p>"The doors aren't open yet."</p>
      </div>
    }
  </main>
}

view Attendance(count: Headcount, is_adjourned: Bool) {
  <div class="attendance" role="status">
    <div>
      <p class="represented">"{represented(count)} of {count.members} members represented"</p>
      <p>"{count.in_person} in person, {count.by_proxy} by proxy"</p>
    </div>
    <div class="state">
      if count.has_quorum {
        <p class="badge success">"Quorum of {count.needed} reached"</p>
      } else {
        <p class="badge warning">"Quorum of {count.needed} not reached"</p>
      }
      if is_adjourned { <p>"The meeting is adjourned."</p> }
    </div>
  </div>
}

// `locale` would word this by the reader's browser, and the screen has to be the same for everyone.
fn day_and_time(details: MeetingDetails) -> Text {
  zone.format("%A, %B %-d, %Y at %-I:%M %p", details.day.at(details.starts_at))
}
