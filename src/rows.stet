// The rows of State's tables.
part of state

// A form shows the message that follows each `where`.
pub type UserName = Text
  where not it.is_blank() and it.char_count() <= 100, "Enter a name of up to 100 characters."

pub type Title = Text
  where not it.is_blank() and it.char_count() <= 160, "Enter a title of up to 160 characters."

pub type Place = Text where it.char_count() <= 120, "Keep this to 120 characters."

// A new name or estate has to be one line. Its type can't say so, since an earlier release saved
// some that aren't.
pub data GrowerDetails { name: UserName, estate: Place }

// A grower who has left the cooperative keeps their row, since old requests name them.
pub data Grower { details: GrowerDetails, account_id: Text? = none, is_member: Bool = true }

pub data GrowerIndexes { name: store.Index<Text>, account: store.Index<Text> }

pub GrowerIndexes is store.Indexes<Text, Grower> {
  fn add_keys(edit self, _id: Text, grower: Grower) {
    @name.add(as_read(grower.details.name))  // `State.rules` keeps new names unique.
    if grower.account_id is some(account_id) { @account.add_unique(account_id) }
  }
}

pub type Stage = planned | in_session | adjourned

pub data MeetingDetails {
  title: Title,
  day: time.Date,
  starts_at: time.TimeOfDay,
  place: Place,
  terms: Terms,
}

pub data Meeting { details: MeetingDetails, stage: Stage = :planned, last_roll: Roll? = none }
  where (stage is :adjourned) == (last_roll is not none)

pub data MeetingIndexes { stage: store.Index<Int> }

pub MeetingIndexes is store.Indexes<Text, Meeting> {
  fn add_keys(edit self, _id: Text, meeting: Meeting) { @stage.add(Int(meeting.stage)) }
}

pub data Request {
  number: Int,  // A later request has a higher one.
  filed_at: Moment,
  is_on_paper: Bool,             // A secretary filed it for the grower.
  choices: Private<List<Text>>,  // Their owner is the grower.
}

pub type MotionText = Text where it.char_count() <= 5_000, "Keep this to 5,000 characters."

pub data Wording {
  title: Title,
  text: MotionText,
  majority: Majority = :simple,
  method: Method = :show_of_hands,
}

// An opening that was saved before `two_thirds_of` existed is read with its default, so that has to
// stay the retired rule. `State.rules` stops a new two-thirds motion from opening under it.
pub data Opening { at: Moment, roll: Roll, two_thirds_of: Base = :for_and_against }

// A count never has more votes than the motion's roll.
pub data Motion { wording: Wording, opening: Opening? = none, tally: Tally? = none }
  where fits_roll(tally, opening)

fn fits_roll(count: Tally?, opening: Opening?) -> Bool {
  counted = count else return true
  opening is some(opened) and counted.total() <= opened.roll.votes()
}

// Returns none unless the motion has opened by name, with this grower's vote on its roll.
pub fn Motion.holder_of(self, grower_id: Str) -> Text? {
  if @wording.method is not :by_name { return none }
  (try @opening).roll.holder_of(grower_id)
}

// Both go by the meeting's id. A meeting has at most one motion that's still open.
pub data MotionIndexes { ever_opened: store.Index<Text>, open: store.Index<Text> }

pub MotionIndexes is store.Indexes<(Text, Text), Motion> {
  fn add_keys(edit self, key: (Text, Text), motion: Motion) {
    if motion.opening is none { return }
    @ever_opened.add(key.0)
    if motion.tally is none { @open.add_unique(key.0) }
  }
}

// The ids of a meeting, its motion and a grower.
pub type VoteKey = (Text, Text, Text)

pub type Source = holder | secretary | instruction

// The direction's owner is the grower whose vote it is.
pub data Vote { direction: Private<Direction>, source: Source }

// A vote that isn't cast has no direction. `tally` is the new count.
pub data Correction { title: Text, name: Text, from: Direction?, to: Direction?, tally: Tally }

// An event keeps names and titles as they were at the time.
pub type Event =
  | doors_opened
  | arrived(name: Text)
  | left(name: Text)
  | request_changed(name: Text)
  | terms_changed(terms: Terms)  // Only old entries have this.
  | motion_opened(title: Text)
  | counted(title: Text, tally: Tally)
  | adjourned
  | vote_corrected(Correction)
  | instructions_dropped(title: Text, count: Int)
  | account_linked(name: Text)
  | account_unlinked(name: Text)

pub data JournalEntry {
  at: Moment,
  account_id: Text,
  event: Event,
  moves: List<Move>,
  recorded_by: Text? = none,  // An old entry has none, and goes by its account's name.
}

// By meeting, and the account that made the change.
pub data JournalIndexes { request_changes: store.Index<(Text, Text)> }

pub JournalIndexes is store.Indexes<(Text, Text), JournalEntry> {
  fn add_keys(edit self, key: (Text, Text), entry: JournalEntry) {
    if entry.event is :request_changed(_) { @request_changes.add((key.0, entry.account_id)) }
  }
}
