// A post is one person at one station that they're assigned to.
import fields
import extra/text_order
import server/backend { User }
import ../share/comparison
import ../share/standing { Standing }
import ./access
import ./state { State, StationDetails }

// `change_count` is how many steps differ between the `learned` revision and the `current` one.
pub data Progress { standing: Standing, learned: Int?, current: Int, change_count: Int }

pub Progress is fields.Fields

pub data Post {
  person_id: Text,
  person_name: Text,
  station_id: Text,
  station: StationDetails,
  progress: Progress,
  asked_at: Moment?,
}

pub Post is fields.Fields

// Whether a post has the standing that follows from its own person's record.
pub spec fn Post.is_true_of(self, db: State) -> Bool {
  @progress.learned == db.learned_today(@person_id, @station_id)
    and db.is_standing(@progress.standing, @station_id, @progress.learned, db.current(@station_id))
}

pub spec fn has_post(posts: [Post], person_id: Str, station_id: Str) -> Bool {
  any post in posts {
    post.person_id == person_id and post.station_id == station_id
  }
}

// Returns the posts for those of these assignments that haven't lapsed, the most urgent first.
pub fn gather(db: State, user: User, assignments: [(Text, Text)]) -> List<Post> {
  claim if succeeds {
    every post in result {
      post.is_true_of(db) and assignments.has((post.person_id, post.station_id))
    }
  }

  claim if succeeds {
    every key in assignments {
      if db.is_assigned(key.0, key.1) { has_post(result, key.0, key.1) }
    }
  }

  // Most of a crew has learned the same revision, so they share one comparison.
  var compared = Map<(Text, Int?), Progress>(), posts = List<Post>()
  for at, key in assignments {
    invariant every known, progress in compared {
      progress.learned == known.1 and db.is_standing(progress.standing, known.0, known.1, db.current(known.0))
    }

    invariant every post in posts {
      post.is_true_of(db) and assignments.has((post.person_id, post.station_id))
    }

    invariant every done in assignments[..at] {
      if db.is_assigned(done.0, done.1) { has_post(posts, done.0, done.1) }
    }

    (person_id, station_id) = key
    if not db.is_assigned(person_id, station_id) { continue }
    learned = access.learned(db, user, person_id, station_id, db.current_revision(station_id))
    progress = compared.get((station_id, learned)) else progress_from(db, station_id, learned)
    compared[(station_id, learned)] = progress
    posts.push(Post {
      person_id,
      person_name: db.name_of(person_id),
      station_id,
      station: access.station(db, station_id).details,
      progress,
      asked_at: db.asked_at(person_id, station_id),
    })
  }

  text_order.sort_by(edit posts, post => "{post.station.code} {post.person_name}")
  posts.sorted_by(post => Int(post.progress.standing))
}

fn progress_from(db: State, station_id: Str, learned: Int?) -> Progress {
  claim result.learned == learned and db.is_standing(result.standing, station_id, learned, db.current(station_id))

  current = db.current_revision(station_id)
  known = db.learned_steps(station_id, learned)
    else return Progress { standing: :untrained, learned, current, change_count: 0 }
  compared = comparison.compare(known, db.steps_of(station_id, current))
  Progress {
    standing: standing.standing_under(compared.demand),
    learned,
    current,
    change_count: compared.changed_lines().size,
  }
}
