// The board's table, with a row for each person and a column for each station.
import avatar { Avatar }
import icons { Icon }
import messages { translate }
import extra/data_table { column }
import ../../src/board { Board, BoardStation, Worker }
import ../../src/crews
import ../../src/posts { Ahead, Post }
import ./badges { StandingIcon }
import ./paging { FooterIfNeeded }
import ./record_export
import ./training_screen { ahead_address, lesson_address }
import ./words { brief_coming_text, progress_text, say, standing_name }

pub fn cleared_count(shown: Board, station_id: Str) -> Int {
  shown.posts.count(post => post.station_id == station_id and post.progress.standing.is_cleared())
}

pub fn ready_count(shown: Board, station_id: Str) -> Int {
  shown.posts.count(post => {
    post.station_id == station_id
      and post.ahead is some(ahead)
      and ahead.progress.standing.is_cleared()
  })
}

pub view Matrix(shown: Board, may_assign: Bool) {
  live columns = [column("name", translate("Person"))]
    + shown.stations.map(station => column(station.id, station.details.name, has_data: false))
  live table = data_table.table(shown.people, person => person.id, @columns, default_sort: "name")
  live cells = Map.of(shown.posts, post => ((post.person_id, post.station_id), post))

  <div class="row off-paper">
    <data_table.Search table={@table}/>
    <button class="ghost end wide-only" on.click={await record_export.download()}>
      <Icon name={icons.download}/>{translate("Download the records")}
    </button>
  </div>
  <data_table.Table
    table={@table}
    label={translate("Training board")}
    cards={false}
    class="matrix pin-first"
  >
    view header(index, heading) {
      if shown.stations.first_where(it => it.id == heading.field) is some(station) {
        <StationHeader station={station} shown={shown}/>
      } else {
        <data_table.Header table={@table} index={index} column={heading}/>
      }
    }
    view cell(person, field) {
      if field == "name" {
        <a class="person" href="/training/{person.id}">
          <Avatar name={person.name} class="wide-only"/><span>{person.name}</span>
        </a>
      } else if @cells.get((person.id, field)) is some(post) {
        <PostCell post={post}/>
        if post.ahead is some(ahead) { <AheadCell post={post} ahead={ahead}/> }
      } else if may_assign and shown.stations.first_where(it => it.id == field) is some(station) {
        <FreeCell person={person} station={station}/>
      }
    }
  </data_table.Table>
  <FooterIfNeeded table={@table}/>
}

view StationHeader(station: BoardStation, shown: Board) {
  live crew_size = shown.posts.count(post => post.station_id == station.id)

  <th scope="col" class="station-heading">
    <a href="/procedures/{station.id}">{station.details.name}</a>
    <small>"{station.details.code} · {say(:short_revision(station.revision))}"</small>
    <small class="coverage">
      {say(:cleared_people(cleared_count(shown, station.id), @crew_size))}
    </small>
    if station.coming is some(coming) {
      <a class="ahead" href="/procedures/{station.id}/revisions/{coming.number}">
        <small>{brief_coming_text(coming)}</small>
        <small class="readiness">
          {say(:ready_people(ready_count(shown, station.id), @crew_size))}
        </small>
      </a>
    }
  </th>
}

view PostCell(post: Post) {
  live standing = post.progress.standing

  <a
    class="tile toned is-{@standing.name}"
    href={lesson_address(post)}
    aria-label="{post.person_name}, {post.station.name}: {standing_name(@standing)}"
    data-tip={progress_text(post.progress)}
  >
    <StandingIcon standing={@standing}/>{standing_name(@standing)}
  </a>
}

view AheadCell(post: Post, ahead: Ahead) {
  live standing = ahead.progress.standing
  live label = say(:would_be(ahead.progress.current, standing_name(@standing)))

  <a
    class="tile foretold is-{@standing.name}"
    href={ahead_address(post, ahead)}
    aria-label="{post.person_name}, {post.station.name}, {@label}"
    data-tip={progress_text(ahead.progress)}
  >
    {@label}
  </a>
}

view FreeCell(person: Worker, station: BoardStation) {
  live label = say(:assign(person.name, station.details.name))

  <button
    class="tile free plain"
    aria-label={@label}
    data-tip={@label}
    on.click={await Server.crews.assign(station.id, [person.id])}
  >
    <Icon name={icons.plus}/>
  </button>
}
