// The people who are assigned to one station.
import avatar { Avatar }
import icons { Icon }
import messages { translate }
import text_search
import extra/data_table { column }
import widgets/combobox { MultiSelect, Option }
import ../../src/board { Board, Worker }
import ../../src/crews
import ./badges { StandingBadge }
import ./paging { FooterIfNeeded }
import ./training_screen { lesson_address }
import ./words { progress_text, say }

pub view Crew(station_id: Text, whole: Board, may_assign: Bool) {
  live posts = whole.posts.filter(post => post.station_id == station_id)
  live others = whole.people.filter(person => @posts.all(post => post.person_id != person.id))
  live columns = [
    column("person_name", translate("Person")),
    column("progress.standing", translate("Standing")),
    column("changes", translate("To catch up on"), has_data: false),
    data_table.actions_column(translate("Actions")),
  ]
  live table = data_table.table(@posts, post => post.person_id, @columns)

  if may_assign { <AssignForm station_id={station_id} people={@others}/> }
  <data_table.Table
    table={@table}
    label={translate("Crew")}
    empty={translate("Nobody is assigned to this station yet.")}
  >
    view cell(post, field) {
      match field {
        "person_name" => <a class="person" href={lesson_address(post)}>
          <Avatar name={post.person_name}/><span>{post.person_name}</span>
        </a>
        "progress.standing" => <StandingBadge standing={post.progress.standing}/>
        "changes" => "{progress_text(post.progress)}"
        else => if may_assign {
          label = say(:unassign(post.person_name))
          <button
            class="ghost icon"
            aria-label={label}
            data-tip={label}
            on.click={await Server.crews.unassign(station_id, post.person_id)}
          >
            <Icon name={icons.user_minus}/>
          </button>
        }
      }
    }
  </data_table.Table>
  <FooterIfNeeded table={@table}/>
}

view AssignForm(station_id: Text, people: List<Worker>) {
  var chosen: List<Option> = []
  var search = ""
  live options = people
    .filter(person => text_search.contains(person.name, @search))
    .map(person => Option { value: person.id, label: person.name })

  <form
    class="assign"
    on.submit={
      await Server.crews.assign(station_id, @chosen.map(option => option.value))
      @chosen = []
    }
  >
    <MultiSelect
      aria-label={translate("People to assign")}
      placeholder={translate("People to assign")}
      chosen={@chosen}
      options={@options}
      on.search={@search = value}
      on.change={@chosen = value}
    />
    <button disabled={@chosen.is_empty()}>{translate("Assign")}</button>
  </form>
}
