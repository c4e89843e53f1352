// Every station's procedure.
import icons { Icon }
import locale
import messages { translate }
import extra/data_table { column }
import ../../src/account
import ../../src/procedures { Summary }
import ./layout { Shell }
import ./station_forms { NewStation }
import ./words { brief_coming_text }

view ProceduresScreen() at "/procedures" in Shell {
  live me = await Server.account.me()
  live listed = await Server.procedures.list()
  live columns = [
    column("details.name", translate("Station")),
    column("details.code", translate("Code")),
    column("details.area", translate("Area"), filter: true),
    column("revision", translate("Revision")),
    column("published_at", translate("Published")),
  ]
  live table = data_table.table(@listed, it => it.id, @columns, default_sort: "details.code")
  var is_adding = false

  <title>{translate("Procedures")}</title>
  <header>
    <hgroup>
      <h1>{translate("Procedures")}</h1>
      <p>
        {translate("Each station has one written procedure, and every revision of it is kept.")}
      </p>
    </hgroup>
    if @me.duties.has(:write_procedures) {
      <button class="primary" on.click={@is_adding = true}>
        <Icon name={icons.plus}/>{translate("New station")}
      </button>
    }
  </header>
  <data_table.DataTable
    table={@table}
    label={translate("Procedures")}
    empty={translate("There are no stations yet.")}
  >
    view cell(summary, field) {
      match field {
        "details.name" => <StationLink summary={summary}/>
        "revision" => if summary.revision > 0 { {summary.revision} }
        "published_at" => if summary.published_at is some(at) {
          {locale.moment_date(at)}
        } else {
          {translate("Not yet")}
        }
        else => "{@table.cell_text(summary, field)}"
      }
    }
  </data_table.DataTable>
  if @is_adding { <NewStation on.close={@is_adding = false}/> }
}

view StationLink(summary: Summary) {
  <span class="row">
    <a class="row-link" href="/procedures/{summary.id}">{summary.details.name}</a>
    if summary.has_draft { <span class="badge primary">{translate("Draft")}</span> }
    if summary.coming is some(coming) {
      <span class="badge primary coming-badge">{brief_coming_text(coming)}</span>
    }
    if summary.is_retired { <span class="badge">{translate("Retired")}</span> }
  </span>
}
