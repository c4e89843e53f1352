// The stations on the line. Each has one written procedure.
import calls { Edit }
import server/backend { Tx, User }
import ./access
import ./state { State, Station }

pub type StationDetails = state.StationDetails

export mutation add(user: User, edit db: State, edit tx: Tx, details: StationDetails) -> Text {
  access.permit(user, :write_procedures)
  id = tx.new_id()
  check_code_is_free(db, id, details.code)
  db.stations.insert(id, Station { details: trimmed(details) })
  id
}

export mutation update(
  user: User,
  edit db: State,
  id: Text,
  change: Edit<StationDetails>,
) -> StationDetails {
  access.permit(user, :write_procedures)
  station = access.station(db, id)
  details = trimmed(change.over(station.details))
  check_code_is_free(db, id, details.code)
  db.stations.put(id, Station { ..station, details })
  details
}

export mutation set_retired(user: User, edit db: State, id: Text, is_retired: Bool) {
  access.permit(user, :write_procedures)
  db.stations.put(id, Station { ..access.station(db, id), is_retired })
}

// A stray space would otherwise make two areas of one.
fn trimmed(typed: StationDetails) -> StationDetails {
  StationDetails { code: typed.code.trim(), name: typed.name.trim(), area: typed.area.trim() }
}

fn check_code_is_free(db: State, id: Str, code: Str) {
  if db.stations.find(it => it.code, state.code_key(code)) is some((other, _)) and other != id {
    fail calls.invalid("Another station has that code.", field: "code")
  }
}
