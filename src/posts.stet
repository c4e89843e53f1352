// A post is one person at one station that they're assigned to.
import fields
import extra/text_order
import server/backend { User }
import ../share/comparison
import ../share/standing { Standing }
import ./access
import ./state { State, StationDetails }

// `change_count` is how many steps differ between the `learned` revision and the `current` one.
pub data Progress { standing: Standing, learned: Int?, current: Int, change_count: Int }

pub Progress is fields.Fields

// How someone would stand if the coming revision took effect now, and so was the `current` one.
pub data Ahead { takes_effect_at: Moment, progress: Progress, asked_at: Moment? }

pub Ahead is fields.Fields

pub data Post {
  person_id: Text,
  person_name: Text,
  station_id: Text,
  station: StationDetails,
  progress: Progress,
  asked_at: Moment?,
  ahead: Ahead?,
}

pub Post is fields.Fields

pub fn Post.is_unready(self) -> Bool {
  @ahead is some(ahead) and not ahead.progress.standing.is_cleared()
}

// Whether a post has the standings that follow from its own person's record.
pub spec fn Post.is_true_of(self, db: State) -> Bool {
  @progress.is_true_of(db, @person_id, @station_id, db.current(@station_id))
    and match db.coming(@station_id) {
      none => @ahead is none
      some(coming) => @ahead is some(ahead)
        and ahead.takes_effect_at == coming.takes_effect_at
        and ahead.progress.is_true_of(db, @person_id, @station_id, coming.number)
    }
}

spec fn Progress.is_true_of(self, db: State, person_id: Str, station_id: Str, by: Int) -> Bool {
  @learned == db.learned(person_id, station_id, by) and @is_judged(db, station_id, @learned, by)
}

spec fn Progress.is_judged(self, db: State, station_id: Str, learned: Int?, by: Int) -> Bool {
  @learned == learned and @current == by and db.is_standing(@standing, station_id, learned, by)
}

pub spec fn has_post(posts: [Post], person_id: Str, station_id: Str) -> Bool {
  any post in posts {
    post.person_id == person_id and post.station_id == station_id
  }
}

// Returns the posts for those of these assignments that haven't lapsed, the most urgent first.
pub fn gather(db: State, user: User, assignments: [(Text, Text)]) -> List<Post> {
  claim if succeeds {
    every post in result {
      post.is_true_of(db) and assignments.has((post.person_id, post.station_id))
    }
  }

  claim if succeeds {
    every key in assignments {
      if db.is_assigned(key.0, key.1) { has_post(result, key.0, key.1) }
    }
  }

  var compared = Comparisons(), posts = List<Post>()
  for at, key in assignments {
    invariant are_judged(compared, db)
    invariant every post in posts {
      post.is_true_of(db) and assignments.has((post.person_id, post.station_id))
    }

    invariant every done in assignments[..at] {
      if db.is_assigned(done.0, done.1) { has_post(posts, done.0, done.1) }
    }

    (person_id, station_id) = key
    if not db.is_assigned(person_id, station_id) { continue }
    posts.push(post_of(db, user, edit compared, person_id, station_id))
  }

  text_order.sort_by(edit posts, post => "{post.station.code} {post.person_name}")
  posts.sorted_by(post => Int(post.progress.standing))
}

// Most of a crew has learned the same revision, so they share one comparison. The key is the
// station, the revision that was learned, and the one that it's judged by.
type Comparisons = Map<(Text, Int?, Int), Progress>

spec fn are_judged(compared: Comparisons, db: State) -> Bool {
  every key, progress in compared { progress.is_judged(db, key.0, key.1, key.2) }
}

fn post_of(
  db: State,
  user: User,
  edit compared: Comparisons,
  person_id: Str,
  station_id: Str,
) -> Post {
  proved require are_judged(compared, db)
  claim are_judged(compared, db)
  claim if succeeds {
    result.person_id == person_id and result.station_id == station_id and result.is_true_of(db)
  }

  var ahead: Ahead? = none
  if db.coming(station_id) is some(coming) {
    ahead = Ahead {
      takes_effect_at: coming.takes_effect_at,
      progress: progress_of(db, user, edit compared, person_id, station_id, coming.number),
      asked_at: db.asked_at(person_id, station_id, coming.number),
    }
  }

  current = db.current_revision(station_id)
  Post {
    person_id,
    person_name: db.name_of(person_id),
    station_id,
    station: access.station(db, station_id).details,
    progress: progress_of(db, user, edit compared, person_id, station_id, current),
    asked_at: db.asked_at(person_id, station_id, current),
    ahead,
  }
}

fn progress_of(
  db: State,
  user: User,
  edit compared: Comparisons,
  person_id: Str,
  station_id: Str,
  by: Int,
) -> Progress {
  proved require are_judged(compared, db)
  claim are_judged(compared, db)
  claim if succeeds { result.is_true_of(db, person_id, station_id, by) }

  learned = access.learned(db, user, person_id, station_id, by)
  progress = compared.get((station_id, learned, by)) else progress_from(db, station_id, learned, by)
  compared[(station_id, learned, by)] = progress
  progress
}

fn progress_from(db: State, station_id: Str, learned: Int?, current: Int) -> Progress {
  claim result.is_judged(db, station_id, learned, current)

  known = db.learned_steps(station_id, learned)
    else return Progress { standing: :untrained, learned, current, change_count: 0 }
  compared = comparison.compare(known, db.steps_of(station_id, current))
  Progress {
    standing: standing.standing_under(compared.demand),
    learned,
    current,
    change_count: compared.changed_lines().size,
  }
}
