// One motion, with its frozen roll and its count. It prints as a sheet for the minutes.
import icons { Icon }
import locale
import ../../src/account
import ../../src/growers
import ../../src/instructions
import ../../src/meetings
import ../../src/motions { Motion }
import ../../src/votes { Poll }
import ./ballots { CloseButton, HolderList, OwnBallot }
import ./instruction_forms { InstructionList, OwnInstruction }
import ./meeting_layout { MeetingLayout }
import ./motion_forms { CountDialog }
import ./phrases { describe_count, describe_holding, describe_majority }
import ./quorum { QuorumCard }
import ./roll_table { RollTable }
import ./status { MotionBadge }
import ./vote_table { VoteTable }

view MotionScreen(
  id: Text,
  motion_id: Text,
) at "/meetings/{id}/motions/{motion_id}" in MeetingLayout {
  live meeting = await Server.meetings.one(id)
  live record = await Server.motions.one(id, motion_id)
  live poll = await Server.votes.poll(id, motion_id)
  live given = await Server.instructions.list(id, motion_id)
  live own_id = await Server.growers.own_id()
  live is_secretary = await Server.account.is_secretary()
  live may_count = @is_secretary and @meeting.stage is :in_session
  live may_instruct = @record.motion.wording.method is :by_name
    and @record.motion.opened is none
    and @meeting.stage is not :adjourned

  <title>{@record.motion.wording.title}</title>
  if @poll is some(poll) and not poll.is_closed and @own_id is some(own_id) {
    <OwnBallot
      meeting_id={id}
      motion_id={motion_id}
      title={@record.motion.wording.title}
      poll={poll}
      own_id={own_id}
    />
  }
  <MotionCard meeting_id={id} motion={@record.motion} poll={@poll} may_count={@may_count}/>
  if @own_id is some(own_id) {
    <OwnInstruction
      meeting_id={id}
      motion={@record.motion}
      own_id={own_id}
      given={@given}
      may_change={@may_instruct}
      was_cast={
        @record.roll is some(frozen)
          and frozen.lines.any(line => line.is_yours and line.standing is :by_proxy)
      }
    />
  }
  if @poll is some(poll) {
    if poll.is_closed {
      <VoteTable meeting_id={id} motion_id={motion_id} lines={poll.lines} may_correct={@may_count}/>
    } else if @is_secretary {
      <HolderList meeting_id={id} motion_id={motion_id} poll={poll}/>
    }
  }
  if @is_secretary and (@may_instruct or not @given.is_empty()) {
    <InstructionList
      meeting_id={id}
      motion={@record.motion}
      given={@given}
      may_change={@may_instruct}
    />
  }
  if @record.motion.opened is some(opened) and @record.roll is some(frozen) {
    <div class="row spread">
      <hgroup>
        <h2>
          "The roll, frozen on {locale.moment_date(opened.at, :long)} at {locale.moment_time(opened.at)}"
        </h2>
        <p>"Later arrivals, departures and requests don't change it."</p>
      </hgroup>
      <button class="ghost screen-only" on.click={Window.print()}>
        <Icon name={icons.printer}/>"Print"
      </button>
    </div>
    if frozen.lines.first_where(line => line.is_yours) is some(own) {
      <p class="own-vote screen-only {own.standing.name}">
        {describe_holding(own) else "You weren't represented when this motion opened."}
      </p>
    }
    <QuorumCard shown={frozen}/>
    <RollTable lines={frozen.lines}/>
  } else {
    <p class="empty">"This motion hasn't been opened, so it has no roll."</p>
  }
}

view MotionCard(meeting_id: Text, motion: Motion, poll: Poll?, may_count: Bool) {
  var is_counting = false

  <div class="card stack motion">
    <div class="row spread">
      <hgroup><h2>{motion.wording.title}</h2><p>{describe_majority(motion.wording)}</p></hgroup>
      <MotionBadge motion={motion}/>
    </div>
    if not motion.wording.text.is_blank() { <p class="wording">{motion.wording.text}</p> }
    if motion.opened is some(opened) {
      if opened.needed is some(needed) {
        <p>
          "It needs {needed.with_noun("vote", "votes")} in favor, two thirds of the {opened.votes} on its roll."
        </p>
      } else if motion.wording.majority is :two_thirds {
        <p>"Its majority is of the votes for and against, as was the rule when it opened."</p>
      }
      if motion.tally is some(count) { <p class="count">{describe_count(count, opened.votes)}</p> }
      if poll is some(running) and not running.is_closed {
        <p class="count">"{running.cast} of {running.votes.with_noun("vote", "votes")} cast"</p>
        if may_count {
          <div class="screen-only">
            <CloseButton
              meeting_id={meeting_id}
              motion_id={motion.id}
              title={motion.wording.title}
              poll={running}
            />
          </div>
        }
      }
      if may_count and motion.wording.method is :show_of_hands {
        <div class="screen-only">
          <button class.primary={motion.tally is none} on.click={@is_counting = true}>
            if motion.tally is none { "Record the count" } else { "Correct the count" }
          </button>
        </div>
      }
      if @is_counting {
        <CountDialog
          meeting_id={meeting_id}
          motion={motion}
          votes={opened.votes}
          on.close={@is_counting = false}
        />
      }
    }
  </div>
}
