// Published procedures, which everyone who works here may read.
import fields
import server/backend { User }
import ../share/comparison { Comparison, Line }
import ./access
import ./state { State, Station, StationDetails }

// `revision` is the current one's number, or 0 if none has been published.
pub data Summary {
  key id: Text,
  details: StationDetails,
  revision: Int,
  published_at: Moment?,
  is_retired: Bool,
  has_draft: Bool,
}

pub Summary is fields.Fields

pub data Publication { key number: Int, note: Text, author: Text, published_at: Moment }

// The `lines` are the current revision's steps, and the `history` has the newest first.
pub data Procedure { summary: Summary, lines: List<Line>, history: List<Publication> }

export query list(user: User, db: State) -> List<Summary> {
  db.stations.all().to_list().map(((id, station)) => summary(db, user, id, station))
}

export query one(user: User, db: State, station_id: Text) -> Procedure {
  steps = db.current_steps(station_id)
  Procedure {
    summary: summary(db, user, station_id, access.station(db, station_id)),
    lines: comparison.compare(steps, steps).lines,
    history: db.revisions.all().under(station_id).reversed().to_list().map(((key, revision)) => {
      Publication {
        number: key.1,
        note: revision.note,
        author: db.name_of(revision.author_id),
        published_at: revision.published_at,
      }
    }),
  }
}

export query compare(_user: User, db: State, station_id: Text, from: Int, to: Int) -> Comparison {
  comparison.compare(
    access.revision(db, station_id, from).steps,
    access.revision(db, station_id, to).steps,
  )
}

fn summary(db: State, user: User, id: Str, station: Station) -> Summary {
  revision = db.current_revision(id)
  Summary {
    id,
    details: station.details,
    revision,
    published_at: db.revisions.get((id, revision))?.published_at,
    is_retired: station.is_retired,
    has_draft: access.draft(db, user, id) is not none,
  }
}
