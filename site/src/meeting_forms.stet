// The dialogs in which the secretary plans a meeting and edits it.
import editing { Draft }
import router
import widgets/dialog { AlertDialog }
import ../../share/terms { Quorum }
import ../../src/meetings { Meeting }
import ../../src/state { MeetingDetails }
import ./layout { Field, FormButtons }

pub view PlanMeetingDialog(on.close) {
  var draft = Draft<MeetingDetails>.blank()

  <AlertDialog aria-label="New meeting" on.close={on.close()}>
    <h2>"New meeting"</h2>
    <form
      edits={edit @draft}
      key="new"
      on.submit={
        id = await Server.meetings.plan(form)
        router.push("/meetings/{id}")
      }
    >
      <MeetingFields details={edit @draft}/>
      <FormButtons accept="Announce it" on.cancel={on.close()}/>
    </form>
  </AlertDialog>
}

pub view EditMeetingDialog(meeting: Meeting, on.close) {
  var draft = Draft.of(meeting.details)

  // If the doors opened during the edit, these have no fields left in which to take a change back.
  fn restore_announced() {
    @draft.day.set(meeting.details.day)
    @draft.starts_at.set(meeting.details.starts_at)
    @draft.terms.set(meeting.details.terms)
  }

  <AlertDialog aria-label="The meeting's details" on.close={on.close()}>
    <h2>"The meeting's details"</h2>
    <form
      edits={edit @draft}
      key={meeting.id}
      on.submit={
        await Server.meetings.update(meeting.id, form) catch refusal {
          if refusal.code == "doors_opened" { restore_announced() }
          fail refusal
        }

        on.close()
      }
    >
      <MeetingFields details={edit @draft} has_begun={meeting.stage is not :planned}/>
      <FormButtons accept="Save" on.cancel={on.close()}/>
    </form>
  </AlertDialog>
}

view MeetingFields(edit details: Draft<MeetingDetails>, has_begun: Bool = false) {
  <Field label="Title" value={edit @details.title} required placeholder="Annual general meeting"/>
  if not has_begun {
    <div class="side-by-side">
      <Field label="Day" type="date" value={edit @details.day} required/>
      <Field label="Time" type="time" value={edit @details.starts_at} required/>
    </div>
  }
  <Field label="Place" value={edit @details.place}/>
  if has_begun {
    <p class="muted">
      "The day, the time, the quorum and the carrying limit were fixed when the doors opened."
    </p>
  } else {
    <label>
      "Quorum"
      <select value={edit @details.terms.quorum}>
        for quorum in Quorum.all { <option value={quorum.name}>{quorum.label}</option> }
      </select>
    </label>
    <Field
      label="Proxies that one person may carry"
      type="number"
      value={edit @details.terms.limit}
      required
    />
  }
}
