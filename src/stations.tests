import test_tabs { css }
import server/scenarios
import ./main { play }
import ./people { invited }

with scenarios

const filler = StationDetails { code: "POP-210", name: "Filler", area: "Filling" }

test "an engineer adds a station, but not with a code that's taken" with test_tabs {
  play(() => {
    (edu, _) = invited("edu", :engineer)
    _ = edu.send(Server.stations.add(filler))
    tab = edu.open_tab("/procedures")
    tab.click("New station")
    tab.type("Station name", "Mixer")
    tab.type("Procedure code", " pop-210")
    tab.type("Area of the line", "Compounding")
    tab.click("Add station")
    expect tab.is_visible("Another station has that code.")
    tab.type("Procedure code", "POP-110")
    tab.click("Add station")
    expect tab.texts(css("tbody tr > :first-child")) == ["Mixer", "Filler"]
  })
}

test "operators and trainers can't add a station" with test_tabs {
  play(() => {
    (ana, _) = invited("ana", each(:operator, :trainer))
    tab = ana.open_tab("/procedures")
    expect tab.is_visible("There are no stations yet.") and not tab.is_visible("New station")
    expect ana.send(Server.stations.add(filler)) fails e and e.kind is :forbidden
  })
}
