// Assigning people to stations. What someone has learned outlasts their assignment.
import calls
import server/backend { User }
import ./access
import ./state { Assignment, State }

export mutation assign(user: User, edit db: State, station_id: Text, person_ids: List<Text>) {
  access.permit(user, :train)
  _ = access.station(db, station_id)
  if not db.is_in_service(station_id) {
    fail calls.invalid("This station is retired, or has no published procedure yet.")
  }

  for person_id in person_ids {
    if not db.is_working(person_id) { fail calls.not_found("That person no longer works here.") }
    if not db.assignments.has((person_id, station_id)) {
      db.assignments.insert((person_id, station_id), Assignment {})
    }
  }
}

export mutation unassign(user: User, edit db: State, station_id: Text, person_id: Text) {
  access.permit(user, :train)
  db.assignments.remove((person_id, station_id))
}
