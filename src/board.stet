// Where everyone stands, for those who oversee training.
import fields
import server/backend { User }
import ./access
import ./posts { Post }
import ./state { Coming, State, StationDetails }

pub data Worker { key id: Text, name: Text }

pub Worker is fields.Fields

pub data BoardStation { key id: Text, details: StationDetails, revision: Int, coming: Coming? }

pub data Board { people: List<Worker>, stations: List<BoardStation>, posts: List<Post> }

// An operator gets none, since screens that they use ask for this too.
export query overview(user: User, db: State) -> Board? {
  claim if succeeds and result is some(board) {
    every post in board.posts { post.is_true_of(db) }
  }

  claim if succeeds and result is some(board) {
    every person_id: Text {
      every station_id: Text {
        if db.is_assigned(person_id, station_id) {
          posts.has_post(board.posts, person_id, station_id)
        }
      }
    }
  }

  if not access.may(user, :oversee) { return none }
  people = db.people.all().map(row => Worker { id: row.key(), name: row.value().name })
  stations = db.stations.all().map(row => BoardStation {
    id: row.key(),
    details: row.value().details,
    revision: db.current_revision(row.key()),
    coming: db.coming(row.key()),
  })

  Board {
    people: people.filter(person => db.is_working(person.id)),
    stations: stations.filter(it => db.is_in_service(it.id)).sorted_by(it => it.details.code[..]),
    posts: posts.gather(db, user, db.assignments.all().keys()),
  }
}

// The posts that need a demonstration `today`, and those that need one `ahead`, with the soonest
// revision first. Apart from that, those who have asked for one come first, in that order.
pub data Queue { today: List<Post>, ahead: List<Post> }

export query waiting(user: User, db: State) -> Queue {
  claim if succeeds {
    every post in result.today {
      post.is_true_of(db) and not post.progress.standing.is_cleared()
    }
  }

  claim if succeeds {
    every post in result.ahead { post.is_true_of(db) and post.is_unready() }
  }

  claim if succeeds {
    every person_id: Text {
      every station_id: Text {
        if is_stopped(db, person_id, station_id, db.current(station_id)) {
          posts.has_post(result.today, person_id, station_id)
        }
      }
    }
  }

  claim if succeeds {
    every person_id: Text {
      every station_id: Text {
        if db.coming(station_id) is some(coming)
            and is_stopped(db, person_id, station_id, coming.number) {
          posts.has_post(result.ahead, person_id, station_id)
        }
      }
    }
  }

  access.permit(user, :oversee)
  all = posts.gather(db, user, db.assignments.all().keys())
  prove every person_id: Text {
    every station_id: Text {
      if db.is_assigned(person_id, station_id) { posts.has_post(all, person_id, station_id) }
    }
  }

  Queue { today: queue_of(all), ahead: queue_ahead(all) }
}

fn queue_of(all: [Post]) -> List<Post> {
  claim every post in result { all.has(post) and not post.progress.standing.is_cleared() }
  claim every post in all {
    post.progress.standing.is_cleared() or posts.has_post(result, post.person_id, post.station_id)
  }

  all
    .filter(post => not post.progress.standing.is_cleared())
    .sorted_by(post => (post.asked_at is none, post.asked_at else Moment.epoch()))
}

fn queue_ahead(all: [Post]) -> List<Post> {
  claim every post in result { all.has(post) and post.is_unready() }
  claim every post in all {
    if post.is_unready() { posts.has_post(result, post.person_id, post.station_id) }
  }

  all.filter(post => post.is_unready()).sorted_by(post => {
    ahead = post.ahead else panic("someone is only unready for a revision that's coming")
    asked_at = ahead.asked_at
    (
      ahead.takes_effect_at,
      asked_at is none,
      asked_at else Moment.epoch(),
      Int(ahead.progress.standing),
    )
  })
}

spec fn is_stopped(db: State, person_id: Str, station_id: Str, by: Int) -> Bool {
  learned = db.learned(person_id, station_id, by)
  db.is_assigned(person_id, station_id)
    and (learned is none or db.is_standing(:suspended, station_id, learned, by))
}
