// Where everyone stands, for those who oversee training.
import fields
import server/backend { User }
import ./access
import ./posts { Post }
import ./state { State, StationDetails }

pub data Worker { key id: Text, name: Text }

pub Worker is fields.Fields

pub data BoardStation { key id: Text, details: StationDetails, revision: Int }

pub data Board { people: List<Worker>, stations: List<BoardStation>, posts: List<Post> }

// An operator gets none, since screens that they use ask for this too.
export query overview(user: User, db: State) -> Board? {
  if not access.may(user, :oversee) { return none }
  people = db.people.all().map(row => Worker { id: row.key(), name: row.value().name })
  stations = db.stations.all().map(row => BoardStation {
    id: row.key(),
    details: row.value().details,
    revision: db.current_revision(row.key()),
  })

  Board {
    people: people.filter(person => db.is_working(person.id)),
    stations: stations.filter(it => db.is_in_service(it.id)).sorted_by(it => it.details.code[..]),
    posts: posts.gather(db, user, db.assignments.all().keys()),
  }
}

// The posts that need a demonstration. Those who have asked for one come first, in that order.
export query waiting(user: User, db: State) -> List<Post> {
  access.permit(user, :oversee)
  posts.gather(db, user, db.assignments.all().keys())
    .filter(post => not post.progress.standing.is_cleared())
    .sorted_by(post => (post.asked_at is none, post.asked_at else Moment.epoch()))
}
