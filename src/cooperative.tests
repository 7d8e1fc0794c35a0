// The helpers that set a scene up, and call the server. screens.tests has those that read a page.
import calls { Edit, ExportCall, Seen }
import test_tabs { BrowserTab, css }
import time
import server/scenarios { TestClient }
import ../share/tally { Direction, Majority, Tally, Votes }
import ../share/terms { Terms }
import ./account { joined, signed_in }
import ./growers
import ./hall
import ./instructions
import ./journal
import ./links
import ./meetings { Meeting }
import ./motions { Motion }
import ./people { id_of }
import ./proxies
import ./sheet { Sheet }
import ./state { Event, GrowerDetails, MeetingDetails, Title, UserName, Wording }
import ./votes { Poll }

// ## For any scene

// Puts someone on the register, and returns their id.
pub fn enrolled(secretary: TestClient, name: UserName) -> Text {
  secretary.send(Server.growers.add(GrowerDetails { name, estate: "" }))
}

// Has someone join as `login`, and links their account to a grower.
pub fn linked(secretary: TestClient, login: Str, grower_id: Str) -> TestClient {
  client = joined(login)
  secretary.send(Server.links.link(id_of(secretary, login), grower_id))
  client
}

pub fn details_for(day: Str, terms: Terms = Terms {}) -> MeetingDetails {
  MeetingDetails {
    title: "Annual meeting",
    day: time.Date.parse(day) else panic("that isn't a date"),
    starts_at: time.TimeOfDay.parse("18:00") else panic("that is a time"),
    place: "",
    terms,
  }
}

pub fn seen_meeting(client: TestClient, id: Str) -> Seen<Meeting> {
  Seen.of(client.send(Server.meetings.one(id)))
}

// ## Cooperatives to begin from

pub data Cooperative { secretary: TestClient, meeting: Text, ids: Map<Text, Text> }

// Three of the six members make a quorum, and each may carry one proxy.
pub fn planned(day: Str = "2027-03-01") -> Cooperative {
  details = details_for(day, Terms { limit: 1, quorum: :half })
  founded("Flore\nAnne\nBruno\nClaire\nDenis\nÉlise", details)
}

// The members are named "1", "2" and so on.
pub fn numbered(members: Int, terms: Terms) -> Cooperative {
  founded(
    List.filled_by(members, at => Text("{at + 1}")).join("\n"),
    details_for("2027-03-01", terms),
  )
}

// `register` has a name on each line.
pub fn founded(register: Str, details: MeetingDetails) -> Cooperative {
  secretary = signed_in("admin")
  secretary.send(Server.growers.add_pasted(register))
  at_meeting(secretary, secretary.send(Server.meetings.plan(details)))
}

// For a meeting and a register that the server already has.
pub fn at_meeting(secretary: TestClient, meeting: Text) -> Cooperative {
  ids = Map.of(secretary.send(Server.growers.list()), it => (Text(it.details.name), it.id))
  Cooperative { secretary, meeting, ids }
}

pub fn in_session() -> Cooperative {
  coop = planned()
  coop.open_doors()
  coop
}

// Anne and Denis are in the hall, and Denis carries Flore's vote.
pub fn with_quorum() -> Cooperative {
  coop = in_session()
  coop.file("Flore", ["Denis"])
  coop.check_in(["Anne", "Denis"])
  coop
}

// Four of the seven members make a quorum, and each may carry two proxies. The doors aren't open.
pub fn seven_members() -> Cooperative {
  details = details_for("2027-03-01", Terms { limit: 2, quorum: :half })
  coop = founded("Anne\nBruno\nClaire\nDenis\nÉlise\nFlore\nGaston", details)
  coop.file("Flore", ["Denis"])
  coop.file("Bruno", ["Denis", "Anne"])
  coop.file("Élise", ["Denis", "Anne"])
  coop
}

// Those seven, with Anne, Claire and Denis in the hall. Denis carries Flore and Bruno, Anne carries
// Élise, and Gaston is unrepresented.
pub fn with_six_votes() -> Cooperative {
  coop = seven_members()
  coop.file("Gaston", ["Flore"])
  coop.open_doors()
  coop.check_in(["Anne", "Claire", "Denis"])
  coop
}

// ## The register

pub fn Cooperative.id(self, name: Str) -> Text { @ids.get(name) else panic("no such grower") }

// Gives a grower an account, and signs them in.
pub fn Cooperative.grower(self, name: Str) -> TestClient {
  linked(@secretary, name.lower_ascii(), @id(name))
}

pub fn Cooperative.rename(self, was: UserName, name: UserName) {
  renaming = Edit.of(GrowerDetails { name: was, estate: "" }, GrowerDetails { name, estate: "" })
  _ = @secretary.send(Server.growers.update(@id(was), renaming))
}

// ## The meeting

// Plans another meeting for the same growers, on the same terms.
pub fn Cooperative.another_meeting(self, day: Str = "2027-03-01") -> Cooperative {
  meeting = @secretary.send(Server.meetings.plan(details_for(day, @details().terms)))
  Cooperative { ..self, meeting }
}

pub fn Cooperative.details(self) -> MeetingDetails {
  @secretary.send(Server.meetings.one(@meeting)).details
}

pub fn Cooperative.set_details(self, details: MeetingDetails) {
  _ = @secretary.send(Server.meetings.update(@meeting, Edit.of(@details(), details)))
}

pub fn Cooperative.set_terms(self, terms: Terms) {
  @set_details(MeetingDetails { ..@details(), terms })
}

pub fn Cooperative.open_doors(self) {
  @secretary.send(Server.meetings.open_doors(seen_meeting(@secretary, @meeting)))
}

pub fn Cooperative.adjourn(self) {
  @secretary.send(Server.meetings.adjourn(seen_meeting(@secretary, @meeting)))
}

pub fn Cooperative.cancel(self) {
  @secretary.send(Server.meetings.cancel(seen_meeting(@secretary, @meeting)))
}

pub fn Cooperative.check_in(self, names: [Str]) {
  for name in names {
    _ = @secretary.send(Server.hall.set_present(@meeting, @id(name), true))
  }
}

// For a cooperative that's `numbered`.
pub fn Cooperative.check_in_numbers(self, first: Int, last: Int) {
  for number in first..=last { @check_in(["{number}"]) }
}

pub fn Cooperative.check_out(self, name: Str) {
  _ = @secretary.send(Server.hall.set_present(@meeting, @id(name), false))
}

// The journal's latest events, with the newest last.
pub fn Cooperative.events(self) -> List<Event> {
  @secretary.send(Server.journal.page(@meeting, none)).entries.reversed().map(entry => entry.event)
}

// ## Requests

// Has the secretary file a request, in place of any that the grower has.
pub fn Cooperative.file(self, name: Str, choices: [Str]) {
  change = Edit.of(@choices_of(name), choices.map(choice => @id(choice)))
  _ = @secretary.send(Server.proxies.file(@meeting, @id(name), change))
}

pub fn Cooperative.withdraw(self, name: Str) {
  @secretary.send(Server.proxies.withdraw(@meeting, @id(name), Seen.of(@choices_of(name))))
}

pub fn Cooperative.first_filing(self, name: Str, choices: [Str]) -> ExportCall<List<Text>> {
  Server.proxies.file(@meeting, @id(name), Edit.of([], choices.map(choice => @id(choice))))
}

pub fn Cooperative.choices_of(self, name: Str) -> List<Text> {
  queue = @secretary.send(Server.proxies.queue(@meeting))
  request = queue.first_where(it => it.name == name) else return []
  request.choices.map(choice => choice.id)
}

pub fn Cooperative.carried(self) -> List<Text> {
  carried_on(@secretary.send(Server.hall.roll(@meeting)))
}

pub fn carried_on(shown: Sheet) -> List<Text> {
  shown.lines.filter_map(line => line.carrier.map(carrier => Text("{line.name} by {carrier}")))
}

// ## Motions

// Puts a motion on the agenda, and returns its id.
pub fn Cooperative.proposed(self, title: Title, majority: Majority = :simple) -> Text {
  @secretary.send(Server.motions.add(@meeting, Wording { title, text: "", majority }))
}

pub fn Cooperative.opened(self, title: Title, majority: Majority = :simple) -> Text {
  id = @proposed(title, majority: majority)
  @open(id)
  id
}

pub fn Cooperative.seen_motion(self, id: Str) -> Seen<Motion> {
  Seen.of(@secretary.send(Server.motions.one(@meeting, id)).motion)
}

pub fn Cooperative.open(self, id: Str) {
  @secretary.send(Server.motions.open(@meeting, @seen_motion(id)))
}

pub fn Cooperative.count(self, id: Str, in_favor: Votes, against: Votes, abstaining: Votes = 0) {
  count = Edit.of(@seen_motion(id).value.tally, Tally { in_favor, against, abstaining })
  _ = @secretary.send(Server.motions.record_count(@meeting, id, count))
}

pub fn Cooperative.roll_of(self, id: Str) -> Sheet {
  @secretary.send(Server.motions.one(@meeting, id)).roll else panic("it hasn't been opened")
}

// The count, and whether it adopts the motion.
pub fn Cooperative.outcome(self, id: Str) -> (Int, Int, Int, Bool) {
  motion = @seen_motion(id).value
  count = motion.tally else panic("it hasn't been counted")
  (count.in_favor, count.against, count.abstaining, motion.opened?.is_adopted == true)
}

// The badge on a motion's page, which has to be the one in the list of motions too.
pub fn Cooperative.result_shown(self, tab: BrowserTab, id: Str) -> Text {
  tab.visit("/meetings/{@meeting}/motions")
  listed = tab.texts(css(".agenda li:has(a[href$='{id}']) .badge"))
  tab.visit("/meetings/{@meeting}/motions/{id}")
  expect tab.texts(css(".motion .badge")) == listed
  listed.join(" ")
}

// ## Motions by name

pub fn Cooperative.proposed_by_name(self, title: Title, majority: Majority = :simple) -> Text {
  wording = Wording { title, text: "It costs 80,000 euros.", majority, method: :by_name }
  @secretary.send(Server.motions.add(@meeting, wording))
}

pub fn Cooperative.opened_by_name(self, title: Title) -> Text {
  id = @proposed_by_name(title)
  @open(id)
  id
}

pub fn Cooperative.casting(
  self,
  id: Str,
  holder: Str,
  names: [Str],
  direction: Direction?,
) -> ExportCall<()> {
  Server.votes.cast(@meeting, id, @id(holder), names.map(name => @id(name)), direction)
}

pub fn Cooperative.instructing(self, id: Str, name: Str, direction: Direction?) -> ExportCall<()> {
  wording = Seen.of(@seen_motion(id).value.wording)
  Server.instructions.give(@meeting, id, @id(name), wording, direction)
}

// The instructions that this reader is sent, as in "Flore against".
pub fn Cooperative.instructions_seen(self, id: Str, reader: TestClient) -> List<Text> {
  given = reader.send(Server.instructions.list(@meeting, id))
  @ids.keys().filter_map(name => {
    given.first_where(it => it.grower_id == @id(name)).map(it => Text("{name} {it.direction.name}"))
  })
}

pub fn Cooperative.poll(self, id: Str, reader: TestClient) -> Poll {
  reader.send(Server.votes.poll(@meeting, id)) else panic("it hasn't opened by name")
}

// The votes that this reader is sent, as in "Bruno against holder".
pub fn Cooperative.votes_seen(self, id: Str, reader: TestClient) -> List<Text> {
  @poll(id, reader).lines.map(line => match (line.direction, line.source) {
    (some(direction), some(source)) => Text("{line.name} {direction.name} {source.name}")
    (none, none) => line.name
    else => panic("a vote has both or neither")
  })
}

pub fn Cooperative.close(self, id: Str) {
  shown = @poll(id, @secretary)
  @secretary.send(Server.votes.close(@meeting, id, shown.votes - shown.cast))
}

pub fn Cooperative.correct(self, id: Str, name: Str, direction: Direction?) {
  was = @poll(id, @secretary).lines.first_where(line => line.id == @id(name))?.direction
  _ = @secretary.send(Server.votes.correct(@meeting, id, @id(name), Edit.of(was, direction)))
}
