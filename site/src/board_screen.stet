// The first screen. That's the training board, or for an operator, their own stations.
import locale
import messages { translate }
import widgets/dialog
import ../../share/standing { Standing }
import ../../src/account { Me }
import ../../src/board { Board }
import ../../src/sample
import ../../src/training
import ./badges { StandingIcon }
import ./layout { Shell }
import ./matrix { Matrix }
import ./training_screen { PersonTraining }
import ./words { say, standing_name }

view Home(edit area: Text = "") at "/" in Shell {
  live me = await Server.account.me()
  live overview = await Server.board.overview()
  live mine = await Server.training.mine()

  if @overview is some(whole) {
    <BoardPage whole={whole} me={@me} area={edit @area}/>
  } else {
    <PersonTraining heading={translate("My stations")} shown={@mine}/>
  }
}

view BoardPage(whole: Board, me: Me, edit area: Text) {
  live areas = Map.of(whole.stations, it => (Text(it.details.area), true)).keys()
  live shown = if @areas.has(@area) { only_area(whole, @area) } else { whole }

  <title>{translate("Training board")}</title>
  <header>
    <hgroup>
      <h1>{translate("Training board")}</h1>
      <p>{translate("Who may run which station, right now.")}</p>
    </hgroup>
    if @areas.size > 1 {
      <select aria-label={translate("Area")} value={edit @area}>
        <option value="">{translate("The whole line")}</option>
        for name in @areas { <option value={name}>{name}</option> }
      </select>
    }
  </header>
  if whole.stations.is_empty() {
    <EmptyBoard me={me}/>
    return
  }
  <Totals shown={@shown}/>
  for station in @shown.stations {
    if matrix.cleared_count(@shown, station.id) == 0 {
      <p class="alert danger">{say(:nobody_cleared(station.details.name))}</p>
    }
  }
  for station in @shown.stations {
    if station.coming is some(coming) and matrix.ready_count(@shown, station.id) == 0 {
      time = locale.date_time(coming.takes_effect_at)
      <p class="alert warning">{say(:nobody_ready(station.details.name, coming.number, time))}</p>
    }
  }
  <Matrix shown={@shown} may_assign={me.duties.has(:train)}/>
}

fn only_area(whole: Board, area: Str) -> Board {
  Board {
    people: whole.people,
    stations: whole.stations.filter(station => station.details.area == area),
    posts: whole.posts.filter(post => post.station.area == area),
  }
}

// These are the key to the board's icons too.
view Totals(shown: Board) {
  <dl class="totals">
    for standing in Standing.all.reversed() key standing {
      <div class="toned is-{standing.name}">
        <dt><StandingIcon standing={standing}/>{standing_name(standing)}</dt>
        <dd class="total">{shown.posts.count(post => post.progress.standing == standing)}</dd>
        <dd>
          {match standing {
            :qualified => translate("Cleared to run")
            :to_read => translate("Cleared, with changes to confirm")
            :untrained => translate("Needs a first demonstration")
            :suspended => translate("Stopped by a critical change")
          }}
        </dd>
      </div>
    }
  </dl>
}

view EmptyBoard(me: Me) {
  <div class="empty">
    <h2>{translate("Nothing is on the board yet")}</h2>
    <p>{translate("A station appears here once an engineer publishes its procedure.")}</p>
    <div class="row">
      <a class="button primary" href="/procedures">{translate("Go to the procedures")}</a>
      if me.duties.has(:manage_people) {
        <button on.click={await load_sample()}>{translate("Load a sample factory")}</button>
      }
    </div>
  </div>
}

fn load_sample() {
  is_sure = await dialog.confirm(
    translate("Load a sample factory?"),
    detail: translate("Its records can't be erased, so use it only to try the app out."),
    accept: translate("Load it"),
  )
  if is_sure { await Server.sample.load() }
}
