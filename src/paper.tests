// Random meetings, run both by the server and by a secretary who works everything out on paper. The
// paper follows NOTES.md, and uses none of the server's logic.
import calls { Edit }
import time
import server/scenarios { TestClient }
import ../share/tally { Direction, Tally }
import ../share/terms { Quorum, Terms }
import ./cooperative { Cooperative, details_for, linked }
import ./growers
import ./hall
import ./journal
import ./main { play }
import ./motions
import ./projector
import ./proxies { Outcome }
import ./roll { Headcount, Move }
import ./sheet { Line, Sheet }
import ./state { Correction, Event, MeetingDetails, Source, Wording }
import ./votes

with scenarios

table Who | full_name: Str {
  anne    | "Anne"
  bruno   | "Bruno"
  claire  | "Claire"
  denis   | "Denis"
  elise   | "Élise"
  flore   | "Flore"
}

type Limit = Int where 1 <= it <= 3

table Start    | day: Str     | hour: time.Hour {
  tonight      | "2027-03-01" | 18
  this_morning | "2027-03-01" | 8
  tomorrow     | "2027-03-02" | 18
}

type Step =
  | arrive(Who)
  | leave(Who)
  | ask(Who, List<Who>)
  | withdraw(Who)
  | set_limit(Limit)
  | set_quorum(Quorum)
  | move(Start)
  | end_membership(Who)
  | restore_membership(Who)
  | open_doors
  | open_motion
  | count

// ## On paper

type Paper {
  has_begun: Bool = false,
  start: Start = :tonight,
  terms: Terms = Terms { limit: 1, quorum: :half },
  former_members: Set<Who> = Set(),
  in_hall: Set<Who> = Set(),
  pile: List<(Who, List<Who>)> = [],
  is_voting: Bool = false,
  journal: List<(Event, List<Move>)> = [],
}

const one_in_favor = Tally { in_favor: 1, against: 0, abstaining: 0 }

fn Paper.is_member(self, who: Who) -> Bool { not @former_members.has(who) }

fn Paper.carriers(self) -> Map<Who, Who> {
  var found = Map<Who, Who>()
  for (grower, choices) in @pile {
    if @in_hall.has(grower) { continue }
    carrier = choices.first_where(choice => {
      @in_hall.has(choice) and found.count((_, other) => other == choice) < @terms.limit
    }) else continue

    found[grower] = carrier
  }

  found
}

fn Paper.headcount(self) -> Headcount {
  (members, in_person, by_proxy) = (6 - @former_members.size, @in_hall.size, @carriers().size)
  share = match @terms.quorum {
    :quarter => (members + 3) / 4
    :third => (members + 2) / 3
    :half => (members + 1) / 2
    :two_thirds => (2 * members + 2) / 3
    :second_call => 0
  }

  needed = max(1, share)
  Headcount { members, in_person, by_proxy, needed, has_quorum: in_person + by_proxy >= needed }
}

fn Paper.sheet(self, coop: Cooperative) -> Sheet {
  carriers = @carriers()
  lines = Who.all.filter(who => @is_member(who)).map(who => {
    carries = carriers.keys().filter(grower => carriers.get(grower) == who)
    Line {
      id: coop.id(who.full_name),
      name: who.full_name,
      standing: if @in_hall.has(who) {
        :in_person
      } else if carriers.has(who) {
        :by_proxy
      } else {
        :unrepresented
      },
      carrier: name_of(carriers.get(who)),
      carries: carries.map(grower => Text(grower.full_name)),
      votes: Int(@in_hall.has(who)) + carries.size,
      is_yours: false,
    }
  })

  Sheet { headcount: @headcount(), terms: @terms, lines }
}

fn name_of(who: Who?) -> Text? { who.map(it => Text(it.full_name)) }

// Each request in order, with what has come of each of its choices.
fn Paper.queue(self) -> List<(Text, List<(Text, Outcome)>)> {
  @pile.map(((grower, choices)) => {
    outcomes = choices.map(choice => (Text(choice.full_name), @outcome(grower, choices, choice)))
    (Text(grower.full_name), outcomes)
  })
}

fn Paper.outcome(self, grower: Who, choices: [Who], choice: Who) -> Outcome {
  if @in_hall.has(grower) { return :in_reserve }
  carriers = @carriers()
  if carriers.get(grower) is some(carrier) {
    if carrier == choice { return :carrying }
    if choices.first_where(it => it == carrier or it == choice) == carrier { return :in_reserve }
  }

  if @in_hall.has(choice) { :full } else { :absent }
}

fn Paper.allows(self, step: Step) -> Bool {
  match step {
    :arrive(who) | :leave(who) => @has_begun and @is_member(who)
    :ask(who, named) => {
      choices = ranking(who, named)
      @is_member(who) and not choices.is_empty() and choices.all(choice => @is_member(choice))
    }
    :set_limit(limit) => not @has_begun or limit == @terms.limit
    :set_quorum(quorum) => not @has_begun or quorum == @terms.quorum
    :move(start) => not @has_begun or start == @start
    :open_doors => @start is not :tomorrow
    :end_membership(_) => not @has_begun
    :open_motion => @has_begun and not @is_voting and @headcount().has_quorum
    :withdraw(_) | :restore_membership(_) | :count => true
  }
}

// The form doesn't offer the grower themselves, or anyone twice.
fn ranking(who: Who, named: [Who]) -> List<Who> { Set.of(named).keys().filter(it => it != who) }

fn Paper.record(edit self, step: Step) {
  earlier = @carriers()
  event = @apply(step) else return
  later = @carriers()
  moves = Who.all.filter(who => earlier.get(who) != later.get(who)).map(who => Move {
    grower: who.full_name,
    from: name_of(earlier.get(who)),
    to: name_of(later.get(who)),
    is_taken_back: @in_hall.has(who),
  })

  is_private = event is :request_changed(_) and moves.is_empty()
  if @has_begun and not is_private { @journal.push((event, by_grower(moves))) }
}

fn by_grower(moves: [Move]) -> List<Move> { moves.sorted_by(move => move.grower[..]) }

// Returns what happened, unless it's nothing that a journal would tell.
fn Paper.apply(edit self, step: Step) -> Event? {
  match step {
    :arrive(who) => if @in_hall.add(who) { return :arrived(who.full_name) }
    :leave(who) => if @in_hall.swap_remove(who) { return :left(who.full_name) }
    :ask(who, named) => if not @pile.has((who, ranking(who, named))) {
      @discard_request(who)
      @pile.push((who, ranking(who, named)))
      return :request_changed(who.full_name)
    }
    :withdraw(who) => {
      @discard_request(who)
      return :request_changed(who.full_name)
    }
    :set_limit(limit) => @terms.limit = limit
    :set_quorum(quorum) => @terms.quorum = quorum
    :move(start) => @start = start
    :end_membership(who) => {
      @discard_request(who)
      @former_members.add(who)
    }
    :restore_membership(who) => _ = @former_members.swap_remove(who)
    :open_doors => if not replace(edit @has_begun, true) { return :doors_opened }
    :open_motion => {
      @is_voting = true
      return :motion_opened("A motion")
    }
    :count => if replace(edit @is_voting, false) { return :counted("A motion", one_in_favor) }
  }

  none
}

fn Paper.discard_request(edit self, who: Who) { @pile.retain(((grower, _)) => grower != who) }

// ## Side by side

// `frozen` has the paper's roll for each motion that has opened.
type Evening { coop: Cooperative, paper: Paper = Paper {}, frozen: List<(Text, Sheet)> = [] }

// Returns whether the server accepts the step.
fn Evening.send(edit self, step: Step) -> Bool {
  {
    match step {
      :arrive(who) => @coop.check_in([who.full_name])
      :leave(who) => @coop.check_out(who.full_name)
      :ask(who, named) => @coop.file(who.full_name, ranking(who, named).map(it => it.full_name))
      :withdraw(who) => @coop.withdraw(who.full_name)
      :set_limit(limit) => @coop.set_terms(Terms { ..@paper.terms, limit })
      :set_quorum(quorum) => @coop.set_terms(Terms { ..@paper.terms, quorum })
      :move(start) => {
        starts_at = time.TimeOfDay { hour: start.hour, minute: 0, second: 0, ms: 0 }
        @coop.set_details(MeetingDetails { ..details_for(start.day, @paper.terms), starts_at })
      }
      :end_membership(who) =>
        @coop.secretary.send(Server.growers.end_membership(@coop.id(who.full_name)))
      :restore_membership(who) =>
        @coop.secretary.send(Server.growers.restore_membership(@coop.id(who.full_name)))
      :open_doors => @coop.open_doors()
      :open_motion => @frozen.push((@coop.opened("A motion"), @paper.sheet(@coop)))
      :count => if @frozen.last() is some((id, _)) { @coop.count(id, 1, 0) }
    }
  } catch refusal {
    expect refusal.kind is :invalid
    return false
  }

  true
}

fn Evening.take_step(edit self, step: Step) {
  is_accepted = @send(step)
  expect is_accepted == @paper.allows(step)
  if is_accepted { @paper.record(step) }
  @compare_hall()
}

// The wall has the live headcount, and the latest motion with the votes on its frozen roll.
fn Evening.compare_wall(self) {
  wall = @coop.secretary.send(Server.projector.screen(@coop.meeting))
  expect wall.headcount == if @paper.has_begun { some(@paper.headcount()) } else { none }
  expect wall.motion?.id == @frozen.last()?.0 and wall.cast is none
  (id, frozen) = @frozen.last() else return
  expect wall.motion?.opened?.votes == frozen.lines.sum(line => line.votes)
  expect wall.motion?.tally == if @paper.is_voting { none } else { some(one_in_favor) }
  expect wall.motion == @coop.seen_motion(id).value
}

fn Evening.compare_hall(self) {
  expect @coop.secretary.send(Server.hall.roll(@coop.meeting)) == @paper.sheet(@coop)
  queue = @coop.secretary.send(Server.proxies.queue(@coop.meeting))
  expect queue.map(request => (request.name, request.choices.map(it => (it.name, it.outcome))))
    == @paper.queue()
}

fn Evening.compare_minutes(self) {
  for (id, expected) in @frozen { expect @coop.roll_of(id) == expected }
  entries = @coop.secretary.send(Server.journal.page(@coop.meeting, none)).entries.reversed()
  expect entries.map(entry => (entry.event, by_grower(entry.moves))) == @paper.journal
}

// Everyone begins with a request, and two people come early, so that carriers often fill up.
test "any meeting's rolls, queue, refusals and journal match the paper's" (
  limit: Limit,
  requests: [[Who; 4]; 6],
  beforehand: [Step; 6],
  early: [Who; 2],
  during: [Step; 24],
  afterward: [Step; 4],
) {
  set_time_limit(5m)
  play(() => {
    var evening = Evening { coop: cooperative.planned() }
    evening.take_step(:set_limit(limit))
    for who in Who.all { evening.take_step(:ask(who, requests[Int(who)][..])) }
    for step in beforehand { evening.take_step(step) }
    evening.compare_wall()

    evening.take_step(:move(:tonight))
    evening.take_step(:open_doors)
    for who in early { evening.take_step(:arrive(who)) }
    for step in during {
      evening.take_step(step)
      evening.compare_wall()
    }

    evening.take_step(:count)
    evening.coop.adjourn()
    evening.paper.journal.push((:adjourned, []))

    // Whatever is tried from here on, the paper stays as it is.
    for step in afterward { _ = evening.send(step) }
    evening.compare_hall()
    evening.compare_wall()
    evening.compare_minutes()
  })
}

// ## A motion by name

// Whoever should be able to make the call, the secretary, or a grower picked at random.
type Sender = rightful | secretary | grower(Who)

type Act =
  | instruct(Sender, Who, Direction?)
  | reword(is_changed: Bool)
  | cast(Sender, Who, Direction?)
  | correct(Who, Direction?)
  | arrive(Who)
  | leave(Who)

type Phase = drafted | open | closed

// `holders` is the frozen roll.
type Ballot {
  phase: Phase = :drafted,
  instructions: Map<Who, Direction> = Map(),
  holders: Map<Who, Who> = Map(),
  votes: Map<Who, (Direction, Source)> = Map(),
}

fn Ballot.open(edit self, paper: Paper) {
  @phase = :open
  for who in paper.in_hall { @holders[who] = who }
  for who, carrier in paper.carriers() {
    @holders[who] = carrier
    if @instructions.get(who) is some(direction) { @votes[who] = (direction, :instruction) }
  }
}

fn Ballot.is_free(self, who: Who) -> Bool {
  @holders.has(who) and @votes.get(who)?.1 != :instruction
}

fn Ballot.mark(edit self, who: Who, direction: Direction?, source: Source) {
  if direction is some(chosen) {
    @votes[who] = (chosen, source)
  } else {
    _ = @votes.swap_remove(who)
  }
}

fn Ballot.tally(self) -> Tally {
  var count = Tally { in_favor: 0, against: 0, abstaining: 0 }
  for _, vote in @votes {
    match vote.0 {
      :in_favor => count.in_favor += 1
      :against => count.against += 1
      :abstaining => count.abstaining += 1
    }
  }

  count
}

// A reader or a caller who is none is the secretary.
fn Ballot.votes_for(self, reader: Who?) -> List<Text> {
  Who.all.filter_map(who => {
    holder = try @holders.get(who)
    if @phase is :open and reader is some(grower) and grower != who and grower != holder {
      return none
    }

    (direction, source) = @votes.get(who) else return Text(who.full_name)
    Text("{who.full_name} {direction.name} {source.name}")
  })
}

fn Ballot.instructions_for(self, reader: Who?) -> List<Text> {
  Who.all.filter(who => reader is none or reader == who).filter_map(who => {
    @instructions.get(who).map(direction => Text("{who.full_name} {direction.name}"))
  })
}

fn Sender.caller(self, rightful: Who) -> Who? {
  match self {
    :rightful => rightful
    :secretary => none
    :grower(who) => who
  }
}

type Sitting { evening: Evening, id: Text, phones: List<TestClient>, ballot: Ballot = Ballot {} }

fn Sitting.client(self, caller: Who?) -> TestClient {
  if caller is some(who) { @phones[Int(who)] } else { @evening.coop.secretary }
}

fn goes_through(call: fn() fails calls.CallError) -> Bool {
  call() catch refusal {
    expect refusal.kind is :invalid | :forbidden
    return false
  }

  true
}

fn Sitting.perform(edit self, act: Act) {
  coop = copy @evening.coop
  match act {
    :instruct(sender, who, direction) => {
      caller = sender.caller(who)
      is_allowed = @ballot.phase is :drafted and (caller is none or caller == who)
      expect goes_through(
        () => @client(caller).send(coop.instructing(@id, who.full_name, direction))
      ) == is_allowed
      if not is_allowed { return }
      if direction is some(chosen) {
        @ballot.instructions[who] = chosen
      } else {
        _ = @ballot.instructions.swap_remove(who)
      }
    }
    :reword(is_changed) => {
      (was, given) = (coop.seen_motion(@id).value.wording, @ballot.instructions.size)
      change = Edit.of(was, if is_changed { Wording { ..was, text: "{was.text}!" } } else { was })
      is_allowed = @ballot.phase is :drafted
      expect goes_through(() => {
        _ = coop.secretary.send(Server.motions.reword(coop.meeting, @id, given, change))
      }) == is_allowed

      if is_allowed and is_changed and given > 0 {
        @ballot.instructions = Map()
        @evening.paper.journal.push((:instructions_dropped("A motion", given), []))
      }
    }
    :cast(sender, who, direction) => {
      holder = @ballot.holders.get(who) else who
      caller = sender.caller(holder)
      is_allowed =
        @ballot.phase is :open and @ballot.is_free(who) and (caller is none or caller == holder)
      casting = coop.casting(@id, (caller else holder).full_name, [who.full_name], direction)
      expect goes_through(() => @client(caller).send(casting)) == is_allowed
      if is_allowed {
        @ballot.mark(who, direction, if caller is none { :secretary } else { :holder })
      }
    }
    :correct(who, to) => {
      from = @ballot.votes.get(who)?.0
      correcting =
        Server.votes.correct(coop.meeting, @id, coop.id(who.full_name), Edit.of(from, to))
      is_allowed = @ballot.phase is :closed and @ballot.is_free(who)
      expect goes_through(() => { _ = coop.secretary.send(correcting) }) == is_allowed
      if not is_allowed or from == to { return }
      @ballot.mark(who, to, :secretary)
      made = Correction { title: "A motion", name: who.full_name, from, to, tally: @ballot.tally() }
      @evening.paper.journal.push((:vote_corrected(made), []))
    }
    :arrive(who) => @evening.take_step(:arrive(who))
    :leave(who) => @evening.take_step(:leave(who))
  }
}

fn Sitting.compare(self) {
  coop = @evening.coop
  wall = coop.secretary.send(Server.projector.screen(coop.meeting))
  expect wall.motion
    == if @ballot.phase is :drafted { none } else { some(coop.seen_motion(@id).value) }
  expect wall.cast == if @ballot.phase is :open { some(Int(@ballot.votes.size)) } else { none }
  for reader in Who.all.map(who => some(who)) + [none] {
    expect @client(reader).send(Server.projector.screen(coop.meeting)) == wall
    expect coop.instructions_seen(@id, @client(reader)) == @ballot.instructions_for(reader)
    if @ballot.phase is :drafted { continue }
    expect coop.votes_seen(@id, @client(reader)) == @ballot.votes_for(reader)
    expect coop.poll(@id, @client(reader)).cast == @ballot.votes.size
  }

  expect coop.seen_motion(@id).value.tally
    == if @ballot.phase is :closed { some(@ballot.tally()) } else { none }
  @evening.compare_hall()
}

test "any motion by name's refusals, count, journal and what each person sees match the paper's" (
  limit: Limit,
  requests: [[Who; 4]; 6],
  early: [Who; 2],
  told: [Direction?; 6],
  drafted: [Act; 5],
  marked: [Direction; 6],
  voting: [Act; 12],
  closed: [Act; 10],
) {
  set_time_limit(5m)
  play(() => {
    var evening = Evening { coop: cooperative.planned() }
    phones =
      Who.all.map(who => linked(evening.coop.secretary, who.name, evening.coop.id(who.full_name)))
    for step in [Step.set_limit(limit), :set_quorum(:second_call)] { evening.take_step(step) }
    for who in Who.all { evening.take_step(:ask(who, requests[Int(who)][..])) }
    evening.take_step(:open_doors)

    id = evening.coop.proposed_by_name("A motion")
    var sitting = Sitting { evening, id, phones }
    for who in Who.all { sitting.perform(:instruct(:rightful, who, told[Int(who)])) }
    for act in drafted { sitting.perform(act) }
    for who in early { sitting.perform(:arrive(who)) }
    sitting.compare()

    sitting.evening.coop.open(id)
    sitting.ballot.open(sitting.evening.paper)
    sitting.evening.paper.journal.push((:motion_opened("A motion"), []))
    for who in Who.all { sitting.perform(:cast(:rightful, who, marked[Int(who)])) }
    for act in voting { sitting.perform(act) }
    sitting.compare()

    sitting.evening.coop.close(id)
    sitting.ballot.phase = :closed
    sitting.evening.paper.journal.push((:counted("A motion", sitting.ballot.tally()), []))
    for act in closed { sitting.perform(act) }
    sitting.compare()
    sitting.evening.compare_minutes()
  })
}
