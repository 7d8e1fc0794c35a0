// How growers want their votes to go on a motion by name, if someone else comes to carry them.
import calls { Seen }
import extra/text_order
import server/backend { Tx, User }
import server/private_rows { Private }
import ../share/tally { Direction }
import ./access { Viewer }
import ./growers
import ./journal
import ./motions
import ./roll { Roll }
import ./state { State, Vote, VoteKey, Wording }

pub data Instruction { key grower_id: Text, name: Text, direction: Direction }

// A secretary is sent them all, and a grower just their own.
export query list(user: User, db: State, id: Text, motion_id: Text) -> List<Instruction> {
  claim if succeeds {
    every sent in result {
      db.instructions.row((id, motion_id, sent.grower_id)) is some(saved)
        and state.revealed(saved) == sent.direction
        and (access.is_officer(user.role) or access.is_account_of(db, user.id, saved.owner))
    }
  }

  claim if succeeds {
    every sent in result { db.is_name_on_record(id, sent.grower_id, sent.name) }
  }

  var sorted = readable_instructions(db, access.viewer(db, user), id, motion_id)
  text_order.sort_by(edit sorted, instruction => instruction.name)
  sorted
}

fn readable_instructions(db: State, viewer: Viewer, id: Str, motion_id: Str) -> List<Instruction> {
  claim if succeeds {
    every sent in result {
      db.instructions.row((id, motion_id, sent.grower_id)) is some(saved)
        and state.revealed(saved) == sent.direction
        and (viewer.is_secretary or viewer.grower_id == saved.owner)
        and db.is_name_on_record(id, sent.grower_id, sent.name)
    }
  }

  var readable = List<Instruction>()
  for (key, saved) in db.instructions.all().under((id, motion_id)).to_list() {
    direction = viewer.instruction_in(saved) else continue
    readable.push(Instruction { grower_id: key.2, name: growers.name_at(db, id, key.2), direction })
  }

  readable
}

// With no direction, this withdraws it.
export mutation give(
  _: User,
  edit db: State,
  edit tx: Tx,
  id: Text,
  motion_id: Text,
  grower_id: Text,
  wording: Seen<Wording>,
  direction: Direction?,
) {
  // It's saved as it was given, and only on the wording that its sender saw.
  claim if succeeds {
    db.motions.row((id, motion_id))?.wording == wording.value
      and if db.instructions.row((id, motion_id, grower_id)) is some(saved) {
        state.revealed(saved) == direction
      } else {
        direction is none
      }
  }

  // Nothing else changes, so nor does the queue or who carries a vote.
  claim db.instructions.differs_only_at((old db).instructions, (id, motion_id, grower_id))
  claim identical(db, State { ..old db, instructions: db.instructions })

  access.check_acts_for(db, tx, grower_id, "You can only give an instruction for your own vote.")
  _ = growers.member(db, grower_id)
  current = motions.unopened(db, id, motion_id).wording
  wording.check_unchanged(
    current,
    message: "This motion has been reworded. Read it, and choose again.",
  )
  if current.method is not :by_name { fail calls.invalid("This motion is taken by show of hands.") }

  if direction is some(chosen) {
    db.instructions.put((id, motion_id, grower_id), Private(grower_id, chosen))
  } else {
    db.instructions.remove((id, motion_id, grower_id))
  }
}

// Casts the instructed votes that are carried on the roll of a motion that's opening.
pub fn carry_out(edit db: State, meeting_id: Str, motion_id: Str, roll: Roll) {
  claim identical(db, State { ..old db, votes: db.votes })
  claim every key: VoteKey {
    if key.0 == meeting_id
        and key.1 == motion_id
        and roll.carriers.has(key.2)
        and db.instructions.row(key) is some(told) {
      identical(db.votes.row(key), some(Vote { direction: told, source: :instruction }))
    } else {
      identical(db.votes.row(key), (old db).votes.row(key))
    }
  }

  for grower_id in roll.carriers.keys() {
    direction = db.instructions.get((meeting_id, motion_id, grower_id)) else continue
    db.votes.put((meeting_id, motion_id, grower_id), Vote { direction, source: :instruction })
  }
}

// `told` is how many the secretary agreed to drop.
pub fn drop_as_told(
  edit db: State,
  edit tx: Tx,
  meeting_id: Str,
  motion_id: Str,
  title: Str,
  told: Int,
) {
  count = db.instructions.count_under((meeting_id, motion_id))
  if count == 0 { return }
  if count != told {
    fail calls.invalid(
      "This would now drop {count.with_noun("instruction", "instructions")}. Try again to go on."
    )
  }

  _ = db.instructions.remove_range(:under((meeting_id, motion_id)))
  journal.record(edit db, edit tx, meeting_id, :instructions_dropped(title, count))
}

// For a membership that's ending, so each meeting is either planned or adjourned. An adjourned one
// keeps its instructions, even on a motion that it never opened.
pub fn withdraw_all(edit db: State, grower_id: Str) {
  proved require every id: Text { db.meetings.row(id)?.stage != :in_session }

  for key in db.motions.all().keys() {
    // A planned meeting has no opened motion. But a proof starts from any rows at all, and needs
    // the second test to show that no instruction changes once its motion has opened.
    if db.meetings.get(key.0)?.stage == :planned and db.motions.get(key)?.opening is none {
      db.instructions.remove((key.0, key.1, grower_id))
    }
  }
}
