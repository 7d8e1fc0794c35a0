// A meeting's first screen: whether there's a quorum, and who carries which votes.
import avatar { Avatar }
import text_search
import ../../src/hall
import ../../src/meetings
import ../../src/proxies
import ../../src/sheet { Line }
import ./meeting_layout { MeetingLayout }
import ./phrases { describe_holding }
import ./quorum { QuorumCard }

view RollScreen(id: Text, edit search: Text = "") at "/meetings/{id}" in MeetingLayout {
  live meeting = await Server.meetings.one(id)
  live roll = await Server.hall.roll(id)
  live request = await Server.proxies.mine(id)

  if @meeting.stage is :adjourned {
    <p class="alert">"This is the roll as it stood when the meeting was adjourned."</p>
  } else if @roll.lines.first_where(line => line.is_yours) is some(own) {
    <OwnVote meeting_id={id} own={own} has_request={@request is not none}/>
  }
  <QuorumCard shown={@roll}/>
  if @meeting.stage is :planned {
    <p class="empty">"Once the doors open, you'll see here who carries which votes."</p>
  } else {
    found = @roll.lines.filter(line => mentions(line, @search))
    <div class="row spread">
      <h2>"In the hall"</h2>
      <input
        type="search"
        class="finder screen-only"
        aria-label="Find a vote"
        placeholder="Find a vote"
        value={edit @search}
      />
    </div>
    <Holders lines={found.filter(line => line.standing is :in_person)} limit={@roll.terms.limit}/>
    <Unrepresented lines={found.filter(line => line.standing is :unrepresented)}/>
  }
}

fn mentions(line: Line, search: Str) -> Bool {
  text_search.contains(line.name, search)
    or line.carries.any(name => text_search.contains(name, search))
}

view OwnVote(meeting_id: Text, own: Line, has_request: Bool) {
  <div class="own-vote row {own.standing.name}">
    <p role="status">{describe_holding(own) else describe_absence(has_request)}</p>
    if own.standing is :unrepresented and not has_request {
      <a class="button primary end" href="/meetings/{meeting_id}/proxies">"Name your proxies"</a>
    } else if own.standing is not :in_person {
      <a class="end" href="/meetings/{meeting_id}/proxies">"See your request"</a>
    }
  </div>
}

fn describe_absence(has_request: Bool) -> Text {
  if has_request {
    return "Nobody carries your vote until someone you named is in the hall and has room."
  }

  "If you're away, nobody will vote for you."
}

// Those who hold the most votes come first.
view Holders(lines: List<Line>, limit: Int) {
  if lines.is_empty() { <p class="empty">"There's nobody to show."</p> }
  <ul class="holders">
    for line in lines.sorted_by(line => -line.votes) { <HolderCard line={line} limit={limit}/> }
  </ul>
}

view HolderCard(line: Line, limit: Int) {
  live room = limit - line.carries.size

  <li class="card holder" class.yours={line.is_yours}>
    <div class="who">
      <Avatar name={line.name}/>
      <div>
        <h3>{line.name}</h3>
        <small class="muted">
          if @room == 0 { "Full" } else { "Room for {@room} more" }
        </small>
      </div>
      <strong>{line.votes.with_noun("vote", "votes")}</strong>
    </div>
    for name in line.carries { <p class="standing by_proxy">"for {name}"</p> }
  </li>
}

view Unrepresented(lines: List<Line>) {
  if not lines.is_empty() {
    <h2>"Not represented"</h2>
    <ul class="missing">
      for line in lines { <li class="standing unrepresented">{line.name}</li> }
    </ul>
  }
}
