// The trainers' list of who needs to be watched.
import avatar { Avatar }
import icons { Icon }
import messages { translate }
import extra/data_table { column }
import widgets/relative_time { RelativeTime }
import ../../src/board
import ../../src/posts { Post }
import ./badges { StandingBadge }
import ./coming_views { coming_for }
import ./layout { Shell }
import ./training_screen { lesson_address }
import ./words { brief_coming_text, progress_text, say }

view QueueScreen() at "/demonstrations" in Shell {
  live waiting = await Server.board.waiting()

  <title>{translate("Demonstrations")}</title>
  <header>
    <hgroup>
      <h1>{translate("Demonstrations")}</h1>
      <p>
        {translate(
          "These people can't run a station until a trainer watches. Those who have asked for a trainer come first."
        )}
      </p>
    </hgroup>
  </header>
  <QueueTable posts={@waiting.today} is_ahead={false}/>
  if not @waiting.ahead.is_empty() {
    <section class="needed-ahead stack">
      <hgroup>
        <h2>{translate("Needed ahead")}</h2>
        <p>
          {translate(
            "These people need a demonstration for a coming revision. The soonest comes first."
          )}
        </p>
      </hgroup>
      <QueueTable posts={@waiting.ahead.filter_map(as_foretold)} is_ahead={true}/>
    </section>
  }
}

// A row ahead shows the post as it would be if the coming revision took effect now.
fn as_foretold(post: Post) -> Post? {
  ahead = try post.ahead
  Post { ..post, progress: ahead.progress, asked_at: ahead.asked_at }
}

view QueueTable(posts: List<Post>, is_ahead: Bool) {
  live columns = [
    column("person_name", translate("Person")),
    column("station.name", translate("Station"), filter: true),
    column("progress.current", translate("Revision"), searchable: false),
    column(
      "progress.standing",
      if is_ahead { translate("Would be") } else { translate("Standing") },
      searchable: false,
    ),
    column("changes", translate("To catch up on"), has_data: false),
    column("asked_at", translate("Asked for a trainer"), searchable: false),
  ]
  live table = data_table.table(posts, post => "{post.person_id}/{post.station_id}", @columns)

  <data_table.DataTable
    table={@table}
    label={if is_ahead { translate("Needed ahead") } else { translate("Demonstrations") }}
    empty={translate("Nobody is waiting for a trainer.")}
  >
    view cell(post, field) {
      match field {
        "person_name" => <a class="person row-link" href={lesson_address(post)}>
          <Avatar name={post.person_name}/><span>{post.person_name}</span>
        </a>
        "progress.current" => if is_ahead and post.ahead is some(ahead) {
          "{brief_coming_text(coming_for(ahead))}"
        } else {
          "{say(:revision(post.progress.current))}"
        }
        "progress.standing" => <StandingBadge standing={post.progress.standing}/>
        "changes" => "{progress_text(post.progress)}"
        "asked_at" => if post.asked_at is some(at) {
          <span class="badge primary">
            <Icon name={icons.hand}/><RelativeTime at={at} is_past={true}/>
          </span>
        }
        else => "{@table.cell_text(post, field)}"
      }
    }
  </data_table.DataTable>
}
