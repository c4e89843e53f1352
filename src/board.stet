// Where everyone stands, for those who oversee training.
import fields
import server/backend { User }
import ./access
import ./posts { Post }
import ./state { Coming, State, StationDetails }

pub data Worker { key id: Text, name: Text }

pub Worker is fields.Fields

pub data BoardStation { key id: Text, details: StationDetails, revision: Int, coming: Coming? }

pub data Board { people: List<Worker>, stations: List<BoardStation>, posts: List<Post> }

// An operator gets none, since screens that they use ask for this too.
export query overview(user: User, db: State) -> Board? {
  claim if succeeds and result is some(board) {
    every post in board.posts { post.is_true_of(db) }
  }

  claim if succeeds and result is some(board) {
    every person_id: Text {
      every station_id: Text {
        if db.is_assigned(person_id, station_id) {
          posts.has_post(board.posts, person_id, station_id)
        }
      }
    }
  }

  if not access.may(user, :oversee) { return none }
  people = db.people.all().map(row => Worker { id: row.key(), name: row.value().name })
  stations = db.stations.all().map(row => BoardStation {
    id: row.key(),
    details: row.value().details,
    revision: db.current_revision(row.key()),
    coming: db.coming(row.key()),
  })

  Board {
    people: people.filter(person => db.is_working(person.id)),
    stations: stations.filter(it => db.is_in_service(it.id)).sorted_by(it => it.details.code[..]),
    posts: posts.gather(db, user, db.assignments.all().keys()),
  }
}

// The posts that need a demonstration. Those who have asked for one come first, in that order.
export query waiting(user: User, db: State) -> List<Post> {
  claim if succeeds {
    every post in result {
      post.is_true_of(db) and not post.progress.standing.is_cleared()
    }
  }

  claim if succeeds {
    every person_id: Text {
      every station_id: Text {
        if is_stopped(db, person_id, station_id) { posts.has_post(result, person_id, station_id) }
      }
    }
  }

  access.permit(user, :oversee)
  all = posts.gather(db, user, db.assignments.all().keys())
  prove every person_id: Text {
    every station_id: Text {
      if db.is_assigned(person_id, station_id) { posts.has_post(all, person_id, station_id) }
    }
  }

  queue_of(all)
}

fn queue_of(all: [Post]) -> List<Post> {
  claim every post in result { all.has(post) and not post.progress.standing.is_cleared() }
  claim every post in all {
    post.progress.standing.is_cleared() or posts.has_post(result, post.person_id, post.station_id)
  }

  all
    .filter(post => not post.progress.standing.is_cleared())
    .sorted_by(post => (post.asked_at is none, post.asked_at else Moment.epoch()))
}

spec fn is_stopped(db: State, person_id: Str, station_id: Str) -> Bool {
  learned = db.learned_today(person_id, station_id)
  db.is_assigned(person_id, station_id)
    and (learned is none or db.is_standing(:suspended, station_id, learned, db.current(station_id)))
}
