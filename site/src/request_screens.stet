// One grower's request, beside what has come of it. A grower opens their own, and the secretary
// can open anyone's.
import locale
import ../../src/growers { Grower }
import ../../src/meetings { Meeting }
import ../../src/proxies { Outcome, Request }
import ./meeting_layout { MeetingLayout }
import ./request_editor { RequestEditor }

view OwnRequestScreen(id: Text) at "/meetings/{id}/proxies" in MeetingLayout {
  live meeting = await Server.meetings.one(id)
  live register = await Server.growers.list()
  live own_id = await Server.growers.own_id()
  live request = await Server.proxies.mine(id)

  if @own_id is some(grower_id) {
    <RequestPanels
      heading="Who may vote for you?"
      meeting={@meeting}
      grower_id={grower_id}
      request={@request}
      register={@register}
    />
  } else {
    <p class="empty">"Your account isn't linked to a grower, so it has no vote."</p>
  }
}

view PaperRequestScreen(
  id: Text,
  grower_id: Text,
) at "/meetings/{id}/requests/{grower_id}" in MeetingLayout {
  live meeting = await Server.meetings.one(id)
  live register = await Server.growers.list()
  live queue = await Server.proxies.queue(id)
  live request = @queue.first_where(it => it.grower_id == grower_id)

  if @register.first_where(it => it.id == grower_id) is some(grower) {
    <RequestPanels
      heading="Who may vote for {grower.details.name}?"
      meeting={@meeting}
      grower_id={grower_id}
      request={@request}
      register={@register}
    />
  } else {
    <p class="empty">"That grower isn't on the register."</p>
  }
}

view RequestPanels(
  heading: Str,
  meeting: Meeting,
  grower_id: Text,
  request: Request?,
  register: List<Grower>,
) {
  live saved: List<Text> = request?.choice_ids else []

  <div class="columns">
    if meeting.stage is not :adjourned {
      <div class="card stack">
        <hgroup>
          <h2>{heading}</h2>
          <p>
            "The vote goes to the first of them who is in the hall and has room. Coming in person takes it back."
          </p>
        </hgroup>
        <RequestEditor
          meeting_id={meeting.id}
          grower_id={grower_id}
          saved={@saved}
          register={register}
        />
      </div>
    }
    <div class="stack">
      if request is some(filed) {
        <FiledRequest request={filed} has_begun={meeting.stage is not :planned}/>
      } else {
        <p class="empty">"No request is on file."</p>
      }
      <p class="muted">
        "Only the grower and the secretary see these choices. Everyone sees who ends up carrying the vote."
      </p>
    </div>
  </div>
}

view FiledRequest(request: Request, has_begun: Bool) {
  live filer = if request.is_on_paper { "the secretary" } else { request.name }

  <hgroup>
    <h2>"Number {request.place} in the queue"</h2>
    <p>"Filed by {@filer} on {locale.date_time(request.filed_at)}"</p>
  </hgroup>
  <ol class="list on-file">
    for rank, choice in request.choices {
      <li>
        <div>"{rank + 1}. {choice.name}"</div>
        if has_begun { <OutcomeBadge outcome={choice.outcome}/> }
      </li>
    }
  </ol>
}

view OutcomeBadge(outcome: Outcome) {
  match outcome {
    :carrying => <span class="badge success">"Carries the vote"</span>
    :absent => <span class="badge">"Not in the hall"</span>
    :full => <span class="badge warning">"Full from earlier requests"</span>
    :in_reserve => <span class="badge">"In reserve"</span>
  }
}
