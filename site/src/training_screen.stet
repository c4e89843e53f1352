// One person's stations, and their training record.
import locale
import messages { translate }
import extra/data_table { column }
import ../../src/posts { Ahead, Post }
import ../../src/training { ShownEntry, Training }
import ./badges { StandingBadge }
import ./coming_views { coming_for }
import ./layout { Shell }
import ./paging { FooterIfNeeded }
import ./words { ahead_text, coming_text, entry_name, progress_text, say }

view MyStationsScreen() at "/my-stations" in Shell {
  live mine = await Server.training.mine()

  <PersonTraining heading={translate("My stations")} shown={@mine}/>
}

view TrainingScreen(person_id: Text) at "/training/{person_id}" in Shell {
  live theirs = await Server.training.of_person(person_id)

  <PersonTraining heading={@theirs.name} shown={@theirs}/>
}

pub fn lesson_address(post: Post) -> Href {
  "/training/{post.person_id}/{post.station_id}/{post.progress.current}"
}

pub fn ahead_address(post: Post, ahead: Ahead) -> Href {
  "/training/{post.person_id}/{post.station_id}/{ahead.progress.current}"
}

pub view PersonTraining(heading: Str, shown: Training) {
  live cleared = shown.posts.count(post => post.progress.standing.is_cleared())

  <title>{heading}</title>
  <header>
    <hgroup>
      <h1>{heading}</h1>
      if not shown.posts.is_empty() {
        <p>{say(:cleared_stations(@cleared, shown.posts.size))}</p>
      }
    </hgroup>
  </header>
  if shown.posts.is_empty() {
    <p class="empty">
      {translate("No stations yet. They'll appear here once a trainer assigns them.")}
    </p>
  }
  <ul class="post-cards">
    for post in shown.posts key post.station_id { <PostCard post={post}/> }
  </ul>
  <section>
    <h2>{translate("Training record")}</h2>
    <Record entries={shown.record}/>
  </section>
}

view PostCard(post: Post) {
  live standing = post.progress.standing

  <li class="card post-card is-{@standing.name}">
    <div class="row"><h2>{post.station.name}</h2><StandingBadge standing={@standing}/></div>
    <small class="muted">
      "{post.station.code} · {post.station.area} · {say(:revision(post.progress.current))}"
    </small>
    <p>
      <strong>
        {if @standing.is_cleared() { translate("Cleared to run") } else { translate("Do not run") }}
      </strong>
      <span>{progress_text(post.progress)}</span>
      if post.asked_at is not none {
        <span class="muted">{translate("Waiting for a trainer")}</span>
      }
    </p>
    <a class="button" href={lesson_address(post)}>
      {match @standing {
        :suspended | :to_read => translate("See what changed")
        :untrained => translate("Study the procedure")
        :qualified => translate("Open the procedure")
      }}
    </a>
    if post.ahead is some(ahead) { <AheadPart post={post} ahead={ahead}/> }
  </li>
}

view AheadPart(post: Post, ahead: Ahead) {
  live number = ahead.progress.current

  <div class="ahead">
    <small>{coming_text(coming_for(ahead))}</small>
    <b>{ahead_text(ahead.progress.standing, ahead.progress.learned == @number)}</b>
    if ahead.asked_at is not none {
      <span class="muted">{translate("Waiting for a trainer")}</span>
    }
    <a class="button" href={ahead_address(post, ahead)}>{say(:open_revision(@number))}</a>
  </div>
}

view Record(entries: List<ShownEntry>) {
  live columns = [
    column("station.name", translate("Station")),
    column("kind", translate("Entry")),
    column("revision", translate("Revision")),
    column("signer", translate("Signed by")),
    column("signed_at", translate("When")),
    column("note", translate("Remarks"), sortable: false, cell_class: "wrap"),
  ]
  live table = data_table.table(entries, entry => entry.id, @columns)

  <data_table.Table
    table={@table}
    label={translate("Training record")}
    empty={translate("Nothing has been signed off yet.")}
  >
    view cell(entry, field) {
      match field {
        "kind" => <span class.danger={entry.kind is :revocation}>{entry_name(entry)}</span>
        "signed_at" => "{locale.date_time(entry.signed_at)}"
        else => "{@table.cell_text(entry, field)}"
      }
    }
  </data_table.Table>
  <FooterIfNeeded table={@table}/>
}
