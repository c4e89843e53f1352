// What the server saves. rules.stet has the rules that every change to it follows.
part rules

import fields
import unicode
import server/members
import server/private_rows { Private }
import server/saved_state
import server/store
import ../share/standing { Due, Standing }
import ../share/steps { Step }
import ./roles { Role }

// A form shows the message that follows each `where`.
pub type UserName = Text
  where not it.is_blank() and it.char_count() <= 100, "Enter a name of up to 100 characters."

pub type Code = Text
  where not it.is_blank() and it.char_count() <= 12, "Enter a code of up to 12 characters."

pub type Title = Text
  where not it.is_blank() and it.char_count() <= 60, "Enter up to 60 characters."

pub type Note = Text where it.char_count() <= 500, "Keep the note to 500 characters."

// Someone whose account is disabled has left. They stay in the records, but not on the board.
pub data Profile { name: UserName, has_left: Bool = false }

// `area` is the part of the line that the station is in, such as "Filling".
pub data StationDetails { code: Code, name: Title, area: Title }

pub StationDetails is fields.Fields

pub data Station { details: StationDetails, is_retired: Bool = false }

pub data StationIndexes { code: store.Index<Text> }

pub StationIndexes is store.Indexes<Text, Station> {
  fn add_keys(edit self, _id: Text, station: Station) {
    @code.add_unique(code_key(station.details.code))
  }
}

// Codes that differ only in their capitals, or the spaces around them, are the same.
pub fn code_key(code: Str) -> Text { unicode.lower(unicode.trim(code)) }

// A station's next revision, which its engineers share. `note` says why it's changing.
pub data ProcedureDraft { steps: List<Step>, note: Note = "" }

pub data SavedDraft { content: ProcedureDraft, saved_at: Moment }

pub data Revision { steps: List<Step>, note: Note, author_id: Text, published_at: Moment }

// A time that someone set for a revision to take effect.
pub data Timing { takes_effect_at: Moment, setter_id: Text, set_at: Moment }

pub data Withdrawal { reason: Note, author_id: Text, at: Moment }

pub type Stage = coming | in_effect | withdrawn

// Only a revision that's published for later has one. Any other took effect as it was published.
// Taking effect is saved, so a clock that's set back can't undo it, and open screens hear of it.
pub data Schedule {
  timing: Timing,
  earlier: List<Timing> = [],
  stage: Stage = :coming,
  withdrawal: Withdrawal? = none,
}

// The times that it had before are kept, the first of them first.
pub fn Schedule.retimed(self, timing: Timing) -> Schedule {
  Schedule { ..self, timing, earlier: @earlier + [@timing] }
}

pub data ScheduleIndexes { takes_effect: store.Due }

pub ScheduleIndexes is store.Indexes<RevisionKey, Schedule> {
  fn add_keys(edit self, _key: RevisionKey, schedule: Schedule) {
    if schedule.stage is :coming { @takes_effect.add(schedule.timing.takes_effect_at) }
  }
}

// The station, and the revision's number.
pub type RevisionKey = (Text, Int)

pub type Schedules = store.Table<RevisionKey, Schedule, store.InMemory, ScheduleIndexes>

pub data Coming { number: Int, takes_effect_at: Moment }

// Someone has asked for a trainer to watch them on this revision.
pub data Request { revision: Int, at: Moment }

// They can ask for both the current revision and the coming one, which may be in either order.
pub data Assignment { request: Request? = none, other_request: Request? = none }

pub type EntryKind = reading | demonstration | revocation

// One line of someone's training record. `signer_id` is the reader, or else the trainer.
pub data Entry { kind: EntryKind, revision: Int, signer_id: Text, signed_at: Moment, note: Note }

// The person, the station, and the entry's number in their record for it, which starts at 1.
pub type EntryKey = (Text, Text, Int)

pub type Entries = store.Table<EntryKey, Private<Entry>>

pub type State {
  pub people: store.Table<Text, Profile> = store.Table(),  // by account
  pub stations: store.Table<Text, Station, store.InMemory, StationIndexes> = store.Table(),
  pub drafts: store.Table<Text, SavedDraft> = store.Table(),          // by station
  pub revisions: store.Table<(Text, Int), Revision> = store.Table(),  // by station and number
  pub schedules: Schedules = store.Table(),
  pub assignments: store.Table<(Text, Text), Assignment> = store.Table(),  // by person and station
  pub entries: Entries = store.Table(),
}

pub State is store.Tables

pub fn State.name_of(self, person_id: Str) -> Text { @people.get(person_id)?.name else "" }

pub fn State.is_working(self, person_id: Str) -> Bool { @people.get(person_id)?.has_left == false }

pub fn State.is_in_service(self, station_id: Str) -> Bool {
  @stations.get(station_id)?.is_retired == false and @current_revision(station_id) > 0
}

// An assignment lapses while its person has left or its station is retired.
pub fn State.is_assigned(self, person_id: Str, station_id: Str) -> Bool {
  @assignments.has((person_id, station_id))
    and @is_working(person_id)
    and @is_in_service(station_id)
}

// A request lapses unless its revision is the current or the coming one.
pub fn State.requests(self, person_id: Str, station_id: Str) -> List<Request> {
  assignment = @assignments.get((person_id, station_id)) else return []
  [assignment.request, assignment.other_request]
    .filter_map(request => request)
    .filter(request => request.revision == @judged_by(station_id, request.revision))
}

pub fn State.asked_at(self, person_id: Str, station_id: Str, revision: Int) -> Moment? {
  @requests(person_id, station_id).first_where(request => request.revision == revision)?.at
}

// The number of a station's last revision, whatever its stage, or 0 if none has been published.
pub fn State.last_revision(self, station_id: Str) -> Int { @revisions.count_under(station_id) }

// A revision stays `:in_effect` once a later one has replaced it.
pub fn State.stage(self, station_id: Str, number: Int) -> Stage {
  @schedules.get((station_id, number))?.stage else :in_effect
}

// The number of the last revision to have taken effect, or 0 if none has been published.
pub fn State.current_revision(self, station_id: Str) -> Int {
  claim result == @current(station_id)

  @in_effect_up_to(station_id, @last_revision(station_id))
}

pub fn State.in_effect_up_to(self, station_id: Str, last: Int) -> Int {
  claim result == last_in_effect(@schedules, station_id, last)

  for number in reverse 1..=last {
    if @stage(station_id, number) is :in_effect { return number }
  }

  0
}

// Nothing is published while a revision is coming, so that's always the last.
pub fn State.coming(self, station_id: Str) -> Coming? {
  number = @last_revision(station_id)
  schedule = try @schedules.get((station_id, number))
  if schedule.stage is not :coming { return none }
  Coming { number, takes_effect_at: schedule.timing.takes_effect_at }
}

// Revision 0 has no steps.
pub fn State.steps_of(self, station_id: Str, number: Int) -> List<Step> {
  @revisions.get((station_id, number))?.steps else []
}

pub fn State.takes_sign_offs(self, station_id: Str, number: Int) -> Bool {
  @revisions.has((station_id, number)) and @stage(station_id, number) is not :withdrawn
}

// A coming revision is judged as if it had taken effect, and any other by the current one.
pub fn State.judged_by(self, station_id: Str, shown: Int) -> Int {
  if @stage(station_id, shown) is :coming { shown } else { @current_revision(station_id) }
}

// Goes through one more entry of someone's record, to find the highest revision that they've
// learned. Only the revision that they're judged `by` counts, and earlier ones that took effect.
pub fn State.learn(self, station_id: Str, by: Int, learned: Int?, entry: Entry) -> Int? {
  Entry { kind, revision, .. } = entry
  if kind is :revocation { return none }
  does_count = revision == by or (revision < by and @stage(station_id, revision) is :in_effect)
  if does_count { max(revision, learned else revision) } else { learned }
}

// Today's standing is `by` the current revision.
pub fn State.standing(self, station_id: Str, learned: Int?, by: Int) -> Standing {
  claim @is_standing(result, station_id, learned, by)

  standing.standing_of(@learned_steps(station_id, learned), @steps_of(station_id, by))
}

// What it takes to go from the revision that was `learned` to the one that's `shown`.
pub fn State.due(self, station_id: Str, learned: Int?, shown: Int) -> Due {
  spec by = @judged_by(station_id, shown)
  claim if shown > (learned else 0)
      and @revisions.row((station_id, shown)) is some(revision)
      and @stage(station_id, shown) is not :withdrawn {
    result == standing.due_for(
      @saved_if_learned(station_id, learned),
      revision.steps,
      @saved(station_id, by),
    )
  } else {
    result is :nothing
  }

  // Reading never clears someone who wasn't cleared, or makes them ready, whatever they read.
  claim if result is :reading and @standing(station_id, shown, by).is_cleared() {
    @standing(station_id, learned, by).is_cleared()
  }

  if shown <= (learned else 0) or not @takes_sign_offs(station_id, shown) { return :nothing }
  standing.due_for(
    @learned_steps(station_id, learned),
    @steps_of(station_id, shown),
    @steps_of(station_id, @judged_by(station_id, shown)),
  )
}

pub fn State.current_steps(self, station_id: Str) -> List<Step> {
  @steps_of(station_id, @current_revision(station_id))
}

pub fn State.learned_steps(self, station_id: Str, learned: Int?) -> List<Step>? {
  @steps_of(station_id, try learned)
}

// Missed revisions are judged as one comparison, since this reads only two of them.
pub spec fn State.is_standing(
  self,
  found: Standing,
  station_id: Str,
  learned: Int?,
  by: Int,
) -> Bool {
  standing.is_standing(found, @saved_if_learned(station_id, learned), @saved(station_id, by))
}

// Whether this is someone's standing, as the board shows it, when they're judged `by` a revision.
pub spec fn State.stands(self, found: Standing, person_id: Str, station_id: Str, by: Int) -> Bool {
  @is_standing(found, station_id, @learned(person_id, station_id, by), by)
}

// Claims read the revisions by these, so that they don't share a slip with `steps_of` and the like.
pub spec fn State.saved(self, station_id: Str, number: Int) -> List<Step> {
  if @revisions.row((station_id, number)) is some(revision) { revision.steps } else { [] }
}

pub spec fn State.saved_if_learned(self, station_id: Str, learned: Int?) -> List<Step>? {
  if learned is some(number) { @saved(station_id, number) } else { none }
}

// Revisions are numbered with no gaps, so the last one's number is their count.
pub spec fn State.last(self, station_id: Str) -> Int {
  min(@revisions.count_in(:under(station_id)), Int.max_value())  // so that it fits a key
}

pub spec fn State.current(self, station_id: Str) -> Int {
  last_in_effect(@schedules, station_id, @last(station_id))
}

pub spec fn last_in_effect(schedules: Schedules, station_id: Str, number: Int) -> Int {
  claim result == 0 or (1 <= result <= number and has_taken_effect(schedules, station_id, result))

  if number <= 0 { return 0 }
  if has_taken_effect(schedules, station_id, number) { return number }
  last_in_effect(schedules, station_id, number - 1)
}

pub spec fn has_taken_effect(schedules: Schedules, station_id: Str, number: Int) -> Bool {
  if schedules.row((station_id, number)) is some(schedule) {
    schedule.stage is :in_effect
  } else {
    true
  }
}

pub spec fn State.record_size(self, person_id: Str, station_id: Str) -> Int {
  min(@entries.count_in(:under((person_id, station_id))), Int.max_value())  // so that it fits a key
}

pub spec fn State.last_entry(self, person_id: Str, station_id: Str) -> Entry? {
  opened(@entries.row((person_id, station_id, @record_size(person_id, station_id))))
}

pub spec fn State.learned(self, person_id: Str, station_id: Str, by: Int) -> Int? {
  highest(@entries, @schedules, person_id, station_id, @record_size(person_id, station_id), by)
}

pub spec fn State.learned_today(self, person_id: Str, station_id: Str) -> Int? {
  @learned(person_id, station_id, @current(station_id))
}

// The highest revision that counts, in a record's first `size` entries and since any revocation.
pub spec fn highest(
  entries: Entries,
  schedules: Schedules,
  person_id: Str,
  station_id: Str,
  size: Int,
  by: Int,
) -> Int? {
  claim if result is some(revision) { counts(schedules, station_id, revision, by) }
  claim if result is some(revision) { Int.min_value() <= revision <= Int.max_value() }

  if size <= 0 { return none }
  earlier = highest(entries, schedules, person_id, station_id, size - 1, by)
  entry = entry_at(entries, person_id, station_id, size) else return earlier
  if entry.kind is :revocation { return none }
  if not counts(schedules, station_id, entry.revision, by) { return earlier }
  if earlier is some(known) and known > entry.revision { known } else { entry.revision }
}

pub spec fn entry_at(entries: Entries, person_id: Str, station_id: Str, number: Int) -> Entry? {
  if 1 <= number <= Int.max_value() {
    opened(entries.row((person_id, station_id, number)))
  } else {
    none
  }
}

pub spec fn counts(schedules: Schedules, station_id: Str, revision: Int, by: Int) -> Bool {
  revision == by or (revision < by and has_taken_effect(schedules, station_id, revision))
}

pub const database = saved_state.Database<State>.new()

// Users sign in with an email address that they've shown is theirs. Their session is in a cookie.
pub const store_options: saved_state.Options = saved_state.Options {
  members: members.Options {
    token_transport: :cookie,
    names: :confirmed_emails,
    // Any admin can demote or disable the rest, so that one who leaves can be removed.
    top_role: Role.admin.rank(),
  },
}
