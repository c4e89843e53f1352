// Fills an empty app with a sample factory. It gets no exception from the rules, so the admin who
// loads it is the author of each revision and the witness of each demonstration.
import calls
import server/backend { Tx, User }
import server/members
import ../share/steps { Step }
import ./access
import ./drafting
import ./sample_data { SampleOperator, SampleStation }
import ./sign_offs
import ./state { Assignment, database, ProcedureDraft, Profile, State, Station }
import ./training { Sheet }

export mutation load(user: User, edit db: State, edit tx: Tx) {
  access.permit(user, :manage_people)
  if db.stations.size() > 0 {
    fail calls.invalid("The sample can only be loaded while there are no stations.")
  }

  // The prover can't follow the rules through these loops. They still guard this change as it runs.
  tx.skip_proof()

  var station_ids = List<Text>()
  for station in sample_data.stations { station_ids.push(add_station(edit db, edit tx, station)) }
  for operator in sample_data.operators { add_operator(edit db, edit tx, operator, station_ids) }
}

fn add_station(edit db: State, edit tx: Tx, station: SampleStation) -> Text {
  id = tx.new_id()
  db.stations.insert(id, Station { details: station.details })
  for revision in station.revisions {
    drafting.add_revision(edit db, tx, id, ProcedureDraft {
      steps: parse(revision.steps),
      note: revision.note,
    })
  }

  id
}

fn parse(text: Str) -> List<Step> {
  lines = text.lines()
  List.filled_by(lines.size, id => {
    line = lines[id]
    Step { id, text: line.strip_prefix("!") else line, is_critical: line.starts_with("!") }
  })
}

// The account has no password, so nobody can sign in to it until an admin invites them.
fn add_operator(edit db: State, edit tx: Tx, operator: SampleOperator, station_ids: [Text]) {
  person_id = members.add_account(edit tx, operator.email, members.no_password(), database).id
  db.people.insert(person_id, Profile { name: operator.name })
  for at, station_id in station_ids {
    revision = operator.learned[at].to_digit(10) else continue
    db.assignments.insert((person_id, station_id), Assignment {})
    if revision > 0 {
      sheet = Sheet { person_id, station_id, revision, entry_count: 0 }
      sign_offs.add_entry(edit db, tx, sheet, :demonstration, "")
    }
  }
}
