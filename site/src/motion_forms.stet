// The dialogs in which the secretary writes a motion and records its count.
import editing { Draft }
import widgets/dialog
import widgets/dialog { AlertDialog }
import ../../share/tally { Majority, Method }
import ../../src/instructions
import ../../src/motions { Motion }
import ../../src/state { Wording }
import ./layout { Field, FormButtons }

pub view NewMotionDialog(meeting_id: Text, on.close) {
  var draft = Draft<Wording>.blank()

  <AlertDialog aria-label="New motion" on.close={on.close()}>
    <h2>"New motion"</h2>
    <form
      edits={edit @draft}
      key="new"
      on.submit={
        _ = await Server.motions.add(meeting_id, form)
        on.close()
      }
    >
      <WordingFields wording={edit @draft}/>
      <FormButtons accept="Add to the agenda" on.cancel={on.close()}/>
    </form>
  </AlertDialog>
}

pub view RewordDialog(meeting_id: Text, motion: Motion, on.close) {
  var draft = Draft.of(motion.wording)

  <AlertDialog aria-label="Reword a motion" on.close={on.close()}>
    <h2>"Reword a motion"</h2>
    <form
      edits={edit @draft}
      key={motion.id}
      on.submit={
        is_changed = @draft.value() is some(wording) and wording != motion.wording
        dropping = if is_changed { await count_instructions(meeting_id, motion) } else { 0 }
        if dropping > 0 {
          is_sure = await dialog.confirm(
            "Change the wording?",
            detail: describe_dropping(dropping),
            accept: "Change it",
            is_destructive: true,
          )
          if not is_sure { return }
        }

        await Server.motions.reword(meeting_id, motion.id, dropping, form)
        on.close()
      }
    >
      <WordingFields wording={edit @draft}/>
      <FormButtons accept="Save" on.cancel={on.close()}/>
    </form>
  </AlertDialog>
}

pub fn count_instructions(meeting_id: Text, motion: Motion) -> Int {
  if motion.wording.method is not :by_name { return 0 }
  (await Server.instructions.list(meeting_id, motion.id)).size
}

pub fn describe_dropping(count: Int) -> Text {
  if count == 0 {
    ""
  } else {
    "{count.with_noun("instruction", "instructions")} will be dropped."
  }
}

view WordingFields(edit wording: Draft<Wording>) {
  <Field label="Title" value={edit @wording.title} required/>
  <label>"Full text" <textarea rows="4" value={edit @wording.text}></textarea></label>
  <label>
    "Adopted by"
    <select value={edit @wording.majority}>
      for majority in Majority.all { <option value={majority.name}>{majority.label}</option> }
    </select>
  </label>
  <label>
    "Taken"
    <select value={edit @wording.method}>
      for method in Method.all { <option value={method.name}>{method.label}</option> }
    </select>
  </label>
}

pub view CountDialog(meeting_id: Text, motion: Motion, votes: Int, on.close) {
  var draft = Draft.of(motion.tally)
  live entered = (@draft.in_favor.value() else 0)
    + (@draft.against.value() else 0)
    + (@draft.abstaining.value() else 0)

  <AlertDialog aria-label="The count" on.close={on.close()}>
    <h2>"The count on “{motion.wording.title}”"</h2>
    <form
      edits={edit @draft}
      key={motion.id}
      on.submit={
        await Server.motions.record_count(meeting_id, motion.id, form)
        on.close()
      }
    >
      <div class="side-by-side">
        <Field label="For" type="number" value={edit @draft.in_favor} required/>
        <Field label="Against" type="number" value={edit @draft.against} required/>
        <Field label="Abstaining" type="number" value={edit @draft.abstaining} required/>
      </div>
      <output class="muted">
        "That's {@entered} of the roll's {votes} votes, proxies included."
      </output>
      <FormButtons accept="Save the count" on.cancel={on.close()}/>
    </form>
  </AlertDialog>
}
