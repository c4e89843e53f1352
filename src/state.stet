// What the server saves, and the rules that it follows. Rows are held in memory, and each change is
// synced to a log on disk before the reply is sent.
import fields
import unicode
import server/members
import server/saved_state
import server/store
import ../share/steps { Step }
import ./roles { Role }

// A form shows the message that follows each `where`.
pub type UserName = Text
  where not it.is_blank() and it.char_count() <= 100, "Enter a name of up to 100 characters."

pub type Code = Text
  where not it.is_blank() and it.char_count() <= 12, "Enter a code of up to 12 characters."

pub type Title = Text
  where not it.is_blank() and it.char_count() <= 60, "Enter up to 60 characters."

pub type Note = Text where it.char_count() <= 500, "Keep the note to 500 characters."

// `area` is the part of the line that the station is in, such as "Filling".
pub data StationDetails { code: Code, name: Title, area: Title }

pub StationDetails is fields.Fields

pub data Station { details: StationDetails }

pub data StationIndexes { code: store.Index<Text> }

pub StationIndexes is store.Indexes<Text, Station> {
  fn add_keys(edit self, _id: Text, station: Station) {
    @code.add_unique(code_key(station.details.code))
  }
}

// Codes that differ only in their capitals, or the spaces around them, are the same.
pub fn code_key(code: Str) -> Text { unicode.lower(unicode.trim(code)) }

// A station's next revision, which its engineers share. `note` says why it's changing.
pub data ProcedureDraft { steps: List<Step>, note: Note = "" }

pub data SavedDraft { content: ProcedureDraft, saved_at: Moment }

pub data Revision { steps: List<Step>, note: Note, author_id: Text, published_at: Moment }

pub type State {
  // By user id. These are shown to others, and email addresses aren't.
  pub names: store.Table<Text, UserName> = store.Table(),
  pub stations: store.Table<Text, Station, store.InMemory, StationIndexes> = store.Table(),
  pub drafts: store.Table<Text, SavedDraft> = store.Table(),          // by station
  pub revisions: store.Table<(Text, Int), Revision> = store.Table(),  // by station and number
}

pub State is store.Tables

// The number of a station's current revision, or 0 if none has been published.
pub fn State.current_revision(self, station_id: Str) -> Int { @revisions.count_under(station_id) }

// Revision 0 has no steps.
pub fn State.steps_of(self, station_id: Str, number: Int) -> List<Step> {
  @revisions.get((station_id, number))?.steps else []
}

pub const database = saved_state.Database<State>.new()

// Users sign in with an email address that they've shown is theirs. Their session is in a cookie.
pub const store_options: saved_state.Options = saved_state.Options {
  members: members.Options {
    token_transport: :cookie,
    names: :confirmed_emails,
    // So that an admin who leaves can be removed by another. Any admin can then demote or disable
    // the rest, so say that in your README.
    top_role: Role.admin.rank(),
  },
}

pub State is saved_state.Stored {
  keeps_members = true
  keeps_jobs = true
  staff_role = Role.admin.rank()  // The lowest rank for an export that takes `Staff`.

  // This runs after every change, whichever mutation, job or sign-up made it. If a rule is broken,
  // nothing is saved. Each `proved require` has `stet prove` show that no mutation breaks one.
  fn rules(before: State, after: State, edit tx: saved_state.Tx) {
    State { names, stations, drafts, revisions } = after
    is_admin = tx.role >= Role.admin.rank()
    is_engineer = tx.role == Role.engineer.rank() or is_admin

    only_own_name = names.all_changes(before.names, (id, _, _) => id == tx.user_id)
    tx.guard_rule("only an admin sets someone else's name", only_own_name or is_admin)

    by_engineers =
      stations.all_changes(before.stations, (_, _, station) => is_engineer and station is not none)
    kept_stations =
      tx.keeps_rule("only engineers change stations, and none is erased", by_engineers)
    proved require kept_stations

    engineers_draft = drafts.all_changes(before.drafts, (_, _, _) => is_engineer)
    kept_drafts = tx.keeps_rule("only engineers change drafts", engineers_draft)
    proved require kept_drafts

    are_fixed = revisions.all_old_rows(before.revisions, _ => false)
    kept_revisions = tx.keeps_rule("a revision is never changed or erased", are_fixed)
    proved require kept_revisions

    by_author = revisions.all_new_values(
      before.revisions,
      revision => revision.author_id,
      id => id == tx.user_id and is_engineer,
    )
    kept_authors = tx.keeps_rule("only engineers publish, and in their own names", by_author)
    proved require kept_authors

    in_sequence = revisions.all_changes(
      before.revisions,
      (key, _, _) => 1 <= key.1 <= revisions.count_under(key.0),
    )
    kept_sequence = tx.keeps_rule("revisions are numbered with no gaps", in_sequence)
    proved require kept_sequence
  }
}
