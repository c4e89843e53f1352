// The trainers' list of who needs to be watched.
import avatar { Avatar }
import icons { Icon }
import messages { translate }
import extra/data_table { column }
import widgets/relative_time { RelativeTime }
import ../../src/board
import ./badges { StandingBadge }
import ./layout { Shell }
import ./training_screen { lesson_address }
import ./words { progress_text }

view QueueScreen() at "/demonstrations" in Shell {
  live waiting = await Server.board.waiting()
  live columns = [
    column("person_name", translate("Person")),
    column("station.name", translate("Station"), filter: true),
    column("progress.standing", translate("Standing"), searchable: false),
    column("changes", translate("To catch up on"), has_data: false),
    column("asked_at", translate("Ready since"), searchable: false),
  ]
  live table = data_table.table(@waiting, post => "{post.person_id}/{post.station_id}", @columns)

  <title>{translate("Demonstrations")}</title>
  <header>
    <hgroup>
      <h1>{translate("Demonstrations")}</h1>
      <p>
        {translate(
          "These people can't run a station until a trainer watches. Those who are ready come first."
        )}
      </p>
    </hgroup>
  </header>
  <data_table.DataTable
    table={@table}
    label={translate("Demonstrations")}
    empty={translate("Nobody is waiting for a trainer.")}
  >
    view cell(post, field) {
      match field {
        "person_name" => <a class="person row-link" href={lesson_address(post)}>
          <Avatar name={post.person_name}/><span>{post.person_name}</span>
        </a>
        "progress.standing" => <StandingBadge standing={post.progress.standing}/>
        "changes" => "{progress_text(post.progress)}"
        "asked_at" => if post.asked_at is some(at) {
          <span class="badge primary">
            <Icon name={icons.hand}/><RelativeTime at={at} is_past={true}/>
          </span>
        }
        else => "{@table.cell_text(post, field)}"
      }
    }
  </data_table.DataTable>
}
