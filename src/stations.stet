// The stations on the line. Each has one written procedure.
import calls
import server/backend { Tx, User }
import ./access
import ./state { State, Station }

pub type StationDetails = state.StationDetails

export mutation add(user: User, edit db: State, edit tx: Tx, details: StationDetails) -> Text {
  access.permit(user, :write_procedures)
  id = tx.new_id()
  check_code_is_free(db, id, details.code)
  db.stations.insert(id, Station { details })
  id
}

fn check_code_is_free(db: State, id: Str, code: Str) {
  if db.stations.find(it => it.code, state.code_key(code)) is some((other, _)) and other != id {
    fail calls.invalid("Another station has that code.", field: "code")
  }
}
