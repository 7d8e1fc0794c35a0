// What goes around each of a meeting's screens.
import icons { Icon }
import router
import ../../src/account
import ../../src/growers
import ../../src/meetings
import ../../src/motions
import ./layout { Shell }
import ./meeting_controls { MeetingControls }
import ./phrases { when_and_where }
import ./status { StageBadge, status_of }

pub view MeetingLayout(id: Text, children: view()) at "/meetings/{id}" in Shell {
  live meeting = await Server.meetings.one(id)
  live is_secretary = await Server.account.is_secretary()
  live own_id = await Server.growers.own_id()
  live agenda = await Server.motions.list(id)
  live open_motion = @agenda.first_where(motion => status_of(motion) is :open)

  <title>{@meeting.details.title}</title>
  <header>
    <hgroup>
      <h1>{@meeting.details.title}</h1>
      <p>{when_and_where(@meeting.details)}</p>
    </hgroup>
    <StageBadge stage={@meeting.stage}/>
    if @is_secretary and @meeting.stage is not :adjourned { <MeetingControls meeting={@meeting}/> }
  </header>
  <nav class="sections" aria-label="This meeting">
    <SectionLink href="/meetings/{id}" section="roll" icon={icons.grape} label="Roll"/>
    if @own_id is not none {
      <SectionLink
        href="/meetings/{id}/proxies"
        section="proxies"
        icon={icons.handshake}
        label="My proxies"
      />
    }
    if @is_secretary {
      <SectionLink
        href="/meetings/{id}/requests"
        section="requests"
        icon={icons.list_ordered}
        label="Requests"
      />
      <SectionLink href="/meetings/{id}/door" section="door" icon={icons.door_open} label="Door"/>
    }
    <SectionLink
      href="/meetings/{id}/motions"
      section="motions"
      icon={icons.gavel}
      label="Motions"
    />
    <SectionLink
      href="/meetings/{id}/journal"
      section="journal"
      icon={icons.scroll_text}
      label="Journal"
    />
    <SectionLink
      href="/meetings/{id}/hall"
      section="hall"
      icon={icons.projector}
      label="Hall screen"
    />
  </nav>

  // Nobody should vote by the live roll, or by an earlier motion's, since the hall keeps changing.
  if @open_motion is some(motion) and router.segments().last() != motion.id {
    <p class="alert warning screen-only">
      <span>
        "“{motion.wording.title}” is being voted on. "
        <a href="/meetings/{id}/motions/{motion.id}">
          if motion.wording.method is :by_name {
            "Go to the vote."
          } else {
            "Go by its frozen roll."
          }
        </a>
      </span>
    </p>
  }
  children()
}

view SectionLink(section: Str, icon: icons.Drawing, label: Str, ...a) {
  live is_current = (router.segments().get(2) else "roll") == section

  <a aria-current={if @is_current { "page" }} ...>
    <Icon name={icon} class="wide-only"/>{label}
  </a>
}
