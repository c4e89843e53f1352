// Published procedures, which everyone who works here may read.
import fields
import server/backend { Now, User }
import ../share/comparison { Comparison, Line }
import ./access
import ./state { Coming, Revision, Schedule, State, Station, StationDetails }

pub type Stage = state.Stage

// `revision` is the current one's number, or 0 if none has been published.
pub data Summary {
  key id: Text,
  details: StationDetails,
  revision: Int,
  published_at: Moment?,
  coming: Coming?,
  is_retired: Bool,
  has_draft: Bool,
}

pub Summary is fields.Fields

pub type Deed = set_time(Moment) | put_into_effect | withdrew(reason: Text)

// Something that was done to the plan for a revision that was published for later.
pub data Event { deed: Deed, author: Text, at: Moment }

// `follows` is the revision that was current when this one was published, or else 0.
pub data Publication {
  key number: Int,
  follows: Int,
  note: Text,
  author: Text,
  published_at: Moment,
  stage: Stage,
  takes_effect_at: Moment,
  events: List<Event>,
}

// The `lines` are the current revision's steps, and the `history` has the newest first.
pub data Procedure { summary: Summary, lines: List<Line>, history: List<Publication> }

export query list(user: User, db: State) -> List<Summary> {
  db.stations.all().to_list().map(((id, station)) => summary(db, user, id, station))
}

export query one(user: User, db: State, station_id: Text) -> Procedure {
  steps = db.current_steps(station_id)
  Procedure {
    summary: summary(db, user, station_id, access.station(db, station_id)),
    lines: comparison.compare(steps, steps).lines,
    history: db.revisions.all()
      .under(station_id)
      .reversed()
      .to_list()
      .map(((key, saved)) => { publication(db, station_id, key.1, saved) }),
  }
}

// The `lines` compare it with the revision that it follows.
pub data ShownRevision { station: StationDetails, publication: Publication, lines: List<Line> }

export query revision(_user: User, db: State, station_id: Text, number: Int) -> ShownRevision {
  saved = access.revision(db, station_id, number)
  shown = publication(db, station_id, number, saved)
  before = db.steps_of(station_id, if shown.follows > 0 { shown.follows } else { number })
  ShownRevision {
    station: access.station(db, station_id).details,
    publication: shown,
    lines: comparison.compare(before, saved.steps).lines,
  }
}

export query compare(_user: User, db: State, station_id: Text, from: Int, to: Int) -> Comparison {
  comparison.compare(
    access.revision(db, station_id, from).steps,
    access.revision(db, station_id, to).steps,
  )
}

// Taking effect has to be saved, so a full or broken disk holds it up. This names the stations
// whose standings are then out of date. It's the only query that takes the time, since an open
// screen runs such a one every two seconds.
export query overdue(_user: User, db: State, now: Now) -> List<Text> {
  stations = db.stations.all().to_list()
  late = stations.filter(((id, _)) => db.coming(id) is some(it) and it.takes_effect_at < now - 10s)
  late.map(((_, station)) => Text(station.details.name))
}

fn publication(db: State, station_id: Str, number: Int, saved: Revision) -> Publication {
  schedule = db.schedules.get((station_id, number))
  Publication {
    number,
    follows: db.in_effect_up_to(station_id, number - 1),
    note: saved.note,
    author: db.name_of(saved.author_id),
    published_at: saved.published_at,
    stage: db.stage(station_id, number),
    takes_effect_at: schedule?.timing.takes_effect_at else saved.published_at,
    events: schedule.map(it => events_of(db, it)) else [],
  }
}

fn events_of(db: State, schedule: Schedule) -> List<Event> {
  var events = (schedule.earlier + [schedule.timing]).map(it => Event {
    deed: if it.takes_effect_at > it.set_at {
      :set_time(it.takes_effect_at)
    } else {
      :put_into_effect
    },
    author: db.name_of(it.setter_id),
    at: it.set_at,
  })

  if schedule.withdrawal is some(it) {
    events.push(Event { deed: :withdrew(it.reason), author: db.name_of(it.author_id), at: it.at })
  }

  events
}

fn summary(db: State, user: User, id: Str, station: Station) -> Summary {
  current = db.current_revision(id)
  Summary {
    id,
    details: station.details,
    revision: current,
    published_at: db.revisions.get((id, current))?.published_at,
    coming: db.coming(id),
    is_retired: station.is_retired,
    has_draft: access.draft(db, user, id) is not none,
  }
}
