// A meeting's motions, which the secretary opens one at a time.
import calls
import locale
import router
import widgets/dialog
import widgets/menus { MenuItem }
import ../../src/account
import ../../src/hall
import ../../src/meetings { Meeting }
import ../../src/motions { Motion }
import ./layout { MoreMenu }
import ./meeting_layout { MeetingLayout }
import ./motion_forms { NewMotionDialog, RewordDialog, count_instructions, describe_dropping }
import ./phrases { describe_count, describe_majority }
import ./quorum { QuorumBar }
import ./status { MotionBadge }

view AgendaScreen(id: Text) at "/meetings/{id}/motions" in MeetingLayout {
  live meeting = await Server.meetings.one(id)
  live agenda = await Server.motions.list(id)
  live roll = await Server.hall.roll(id)
  live is_secretary = await Server.account.is_secretary()
  live may_edit = @is_secretary and @meeting.stage is not :adjourned
  var is_adding = false

  if @meeting.stage is :in_session { <QuorumBar count={@roll.headcount}/> }
  if @agenda.is_empty() { <p class="empty">"There are no motions on the agenda."</p> }
  <ol class="agenda">
    for motion in @agenda {
      <li class="card">
        <hgroup>
          <h3><a href="/meetings/{id}/motions/{motion.id}">{motion.wording.title}</a></h3>
          <p>{summary(motion)}</p>
        </hgroup>
        if @may_edit and motion.opened is none {
          <MotionControls meeting={@meeting} motion={motion}/>
        } else {
          <MotionBadge motion={motion}/>
        }
      </li>
    }
  </ol>
  if @may_edit {
    <div><button on.click={@is_adding = true}>"Add a motion"</button></div>
  }
  if @is_adding {
    <NewMotionDialog meeting_id={id} on.close={@is_adding = false}/>
  }
}

fn summary(motion: Motion) -> Text {
  majority = describe_majority(motion.wording)
  opened = motion.opened else return majority
  if motion.tally is some(tally) { return "{majority} · {describe_count(tally, opened.votes)}" }
  "{majority} · {opened.votes.with_noun("vote", "votes")} on the roll at {locale.moment_time(opened.at)}"
}

view MotionControls(meeting: Meeting, motion: Motion) {
  live title = motion.wording.title
  live decision = calls.deciding_on(motion)
  var is_rewording = false

  action open_motion() {
    skip if running

    is_sure = await dialog.confirm(
      "Open “{@title}”?",
      detail: "Its roll freezes now, whoever arrives or leaves afterward.",
      accept: "Freeze the roll",
    )

    if not is_sure { return }
    await Server.motions.open(meeting.id, @decision.seen)
    router.push("/meetings/{meeting.id}/motions/{motion.id}")
  }

  action remove() {
    skip if running

    dropping = await count_instructions(meeting.id, motion)
    is_sure = await dialog.confirm(
      "Remove “{@title}”?",
      detail: describe_dropping(dropping),
      accept: "Remove it",
      is_destructive: true,
    )
    if is_sure {
      await Server.motions.remove(meeting.id, @decision.seen, dropping)
    }
  }

  if meeting.stage is :in_session {
    <button aria-label="Open {@title}" on.click={open_motion()}>"Open"</button>
  }
  <MoreMenu subject={@title}>
    <MenuItem on.click={@is_rewording = true}>"Reword"</MenuItem>
    <MenuItem on.click={remove()}>"Remove"</MenuItem>
  </MoreMenu>
  if @is_rewording {
    <RewordDialog meeting_id={meeting.id} motion={motion} on.close={@is_rewording = false}/>
  }
}
