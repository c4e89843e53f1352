// Adding a station, changing its details, and retiring it.
import calls
import editing { Draft }
import icons { Icon }
import messages { translate }
import router
import widgets/dialog
import widgets/menus
import ../../src/procedures { Summary }
import ../../src/stations { StationDetails }
import ./layout { Field }

pub view NewStation(on.close) {
  var draft = Draft<StationDetails>.blank()

  <dialog.Dialog aria-label={translate("New station")} on.close={on.close()}>
    <h2>{translate("New station")}</h2>
    <form
      edits={edit @draft}
      key="new"
      on.submit={
        id = await Server.stations.add(form)
        router.push("/procedures/{id}/draft")
      }
    >
      <StationFields details={edit @draft}/>
      <footer>
        <button type="button" on.click={on.close()}>{translate("Cancel")}</button>
        <button class="primary">{translate("Add station")}</button>
      </footer>
    </form>
  </dialog.Dialog>
}

pub view StationMenu(station: Summary) {
  var is_editing = false

  <menus.Menu class="ghost icon" aria-label={translate("More")}>
    view label() { <Icon name={icons.ellipsis}/> }
    <menus.MenuItem on.click={@is_editing = true}>{translate("Edit the station")}</menus.MenuItem>
    if station.is_retired {
      <menus.MenuItem on.click={Server.stations.set_retired(station.id, false)}>
        {translate("Put it back in service")}
      </menus.MenuItem>
    } else {
      <menus.MenuItem on.click={retire(station.id)}>
        {translate("Retire the station…")}
      </menus.MenuItem>
    }
  </menus.Menu>
  if @is_editing {
    <StationEditor station={station} on.close={@is_editing = false}/>
  }
}

action retire(id: Text) {
  skip if running

  is_sure = await dialog.confirm(
    translate("Retire this station?"),
    detail: translate(
      "It leaves the board. Its revisions and records are kept, and it can be put back in service."
    ),
    accept: translate("Retire"),
  )
  if is_sure { await Server.stations.set_retired(id, true) }
}

view StationEditor(station: Summary, on.close) {
  var draft = Draft.of(station.details)

  <dialog.Dialog aria-label={translate("Edit the station")} on.close={on.close()}>
    <h2>{translate("Edit the station")}</h2>
    <form
      edits={edit @draft}
      key={station.id}
      on.submit={
        await Server.stations.update(station.id, form)
        on.close()
      }
    >
      <StationFields details={edit @draft}/>
      <footer>
        <button type="button" on.click={on.close()}>{translate("Cancel")}</button>
        <button class="primary">{translate("Save")}</button>
      </footer>
    </form>
  </dialog.Dialog>
}

view StationFields(edit details: Draft<StationDetails>) {
  <Field label={translate("Station name")} value={edit @details.name} required autofocus/>
  <Field
    label={translate("Procedure code")}
    value={edit @details.code}
    required
    placeholder="POP-210"
  />
  <Field label={translate("Area of the line")} value={edit @details.area} required/>
}
