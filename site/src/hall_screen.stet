// The quorum and the latest motion, in large type for the hall's projector.
import zone
import ../../share/tally { Tally }
import ../../src/motions { Motion, Opened }
import ../../src/projector
import ../../src/roll { Headcount }
import ../../src/state { MeetingDetails }
import ./layout { Layout }
import ./phrases { describe_majority }
import ./quorum { represented }
import ./status { status_of }

view HallScreen(id: Text) at "/meetings/{id}/hall" in Layout {
  live shown = await Server.projector.screen(id)

  task live { await Server.follow_changes() }

  <title>"{@shown.details.title} · Hall screen"</title>
  <main class="hall">
    <header>
      <h1 class={length_of(@shown.details.title).name}>{@shown.details.title}</h1>
      <a href="/meetings/{id}">"Back to the meeting"</a>
    </header>
    if @shown.headcount is some(count) {
      <Attendance count={count} is_adjourned={@shown.stage is :adjourned}/>
    } else {
      <div class="waiting">
        <p>{day_and_time(@shown.details)}</p>
        <p>"The doors aren't open yet."</p>
      </div>
    }
    if @shown.motion is some(motion) and motion.opened is some(opened) {
      <LatestMotion motion={motion} opened={opened} cast={@shown.cast}/>
    }
  </main>
}

view Attendance(count: Headcount, is_adjourned: Bool) {
  <div class="attendance" role="status">
    <div>
      <p class="represented">"{represented(count)} of {count.members} members represented"</p>
      <p>"{count.in_person} in person, {count.by_proxy} by proxy"</p>
    </div>
    <div class="state">
      if count.has_quorum {
        <p class="badge success">"Quorum of {count.needed} reached"</p>
      } else {
        <p class="badge warning">"Quorum of {count.needed} not reached"</p>
      }
      if is_adjourned { <p>"The meeting is adjourned."</p> }
    </div>
  </div>
}

view LatestMotion(motion: Motion, opened: Opened, cast: Int?) {
  <section class="latest">
    <h2 class={length_of(motion.wording.title).name}>{motion.wording.title}</h2>
    <div class="terms">
      <p>"{describe_majority(motion.wording)}. {describe_roll(motion, opened)}"</p>
      <div role="status">
        match status_of(motion) {
          :not_opened => {}
          :open => <p class="badge warning">"Being voted on"</p>
          :adopted => <p class="badge success">"Adopted"</p>
          :rejected => <p class="badge danger">"Rejected"</p>
        }
      </div>
    </div>
    if motion.tally is some(count) {
      <Figures parts={divided(count, opened.votes)}/>
    } else if cast is some(so_far) {
      <p class="secret">"The count is shown once the vote closes."</p>
      <Figures parts={[(Part.cast, so_far), (Part.not_cast, opened.votes - so_far)]}/>
    }
  </section>
}

fn describe_roll(motion: Motion, opened: Opened) -> Text {
  on_roll = if opened.votes == 1 {
    "1 vote on its roll"
  } else {
    "{opened.votes} votes on its roll"
  }

  if opened.needed is some(needed) {
    "It needs {needed} of the {on_roll}."
  } else if motion.wording.majority is :two_thirds {
    "It has {on_roll}, and goes by those for and against."
  } else {
    "It has {on_roll}."
  }
}

table Part   | label: Str {
  in_favor   | "For"
  against    | "Against"
  abstaining | "Abstaining"
  cast       | "Cast"
  not_cast   | "Not cast"
}

fn divided(count: Tally, votes_on_roll: Int) -> List<(Part, Int)> {
  [
    (:in_favor, count.in_favor),
    (:against, count.against),
    (:abstaining, count.abstaining),
    (:not_cast, votes_on_roll - count.total()),
  ]
}

view Figures(parts: List<(Part, Int)>) {
  <dl>
    for (part, votes) in parts key part.name {
      <div class={part.name}><dt>{part.label}</dt><dd>"{votes}"</dd></div>
    }
  </dl>
  <div class="bar" aria-hidden="true">
    for (part, votes) in parts key part.name {
      <span class={part.name} style.flex-grow="{votes}"></span>
    }
  </div>
}

// A longer title is set smaller, so that it fits whole.
type Length = short | medium | long

fn length_of(title: Str) -> Length {
  match title.char_count() {
    0..=40 => :short
    41..=90 => :medium
    else => :long
  }
}

// `locale` would word this by the reader's browser, and the screen has to be the same for everyone.
fn day_and_time(details: MeetingDetails) -> Text {
  zone.format("%A, %B %-d, %Y at %-I:%M %p", details.day.at(details.starts_at))
}
