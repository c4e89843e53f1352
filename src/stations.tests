import test_tabs { css }
import server/scenarios
import ./fixtures { at_78, factory_expecting, go_to, march, trained_factory }
import ./main { play }
import ./people { invited }

with scenarios

const filler = StationDetails { code: "POP-210", name: "Filler", area: "Filling" }

test "an engineer adds a station, but not with a code that's taken" with test_tabs {
  play(() => {
    (edu, _) = invited("edu", :engineer)
    _ = edu.send(Server.stations.add(filler))
    tab = edu.open_tab("/procedures")
    tab.click("New station")
    tab.type("Station name", "Mixer")
    tab.type("Procedure code", " pop-210")
    tab.type("Area of the line", "Compounding")
    tab.click("Add station")
    expect tab.is_visible("Another station has that code.")
    tab.type("Procedure code", "POP-110")
    tab.click("Add station")
    tab.click("Add a step")
    tab.type("Blank row", "Mix")
    tab.click("Save and review")
    tab.click("Publish revision 1")
    tab.click("Procedures")
    expect tab.texts(css("tbody tr > :first-child")) == ["Mixer", "Filler"]
  })
}

test "operators and trainers can't add a station" with test_tabs {
  play(() => {
    (ana, _) = invited("ana", each(:operator, :trainer))
    tab = ana.open_tab("/procedures")
    expect tab.is_visible("There are no stations yet.") and not tab.is_visible("New station")
    expect ana.send(Server.stations.add(filler)) fails e and e.kind is :forbidden
  })
}

test "a station is renamed, retired and put back, and its crew stays qualified" with test_tabs {
  play(() => {
    factory = trained_factory()
    tab = factory.edu.open_tab("/procedures/{factory.mixer}")
    tab.click("More")
    tab.click("Edit the station")
    tab.type("Station name", "Tank 2 ")
    tab.click("Save")
    expect factory.posts()[0].station.name == "Tank 2"

    tab.click("More")
    tab.click("Retire the station…")
    tab.click("Retire")
    expect tab.is_visible("This station is retired.") and factory.posts().is_empty()
    tab.click("More")
    tab.click("Put it back in service")
    expect factory.progress() == (:qualified, 1)
  })
}

test "the review of a retired station's draft says whom it suspends" with test_tabs {
  play(() => {
    factory = trained_factory()
    factory.edu.send(Server.stations.set_retired(factory.mixer, true))
    tab = factory.open_review(at_78)
    expect tab.is_visible("1 person loses their qualification.")

    tab.click("Publish revision 2")
    factory.edu.send(Server.stations.set_retired(factory.mixer, false))
    expect factory.progress() == (:suspended, 1)
  })
}

test "a retired station's coming revision takes effect, and counts once the station is back" {
  play(() => {
    factory = factory_expecting(at_78)
    factory.watch(factory.ana, 2)
    factory.edu.send(Server.stations.set_retired(factory.mixer, true))
    go_to(march(8, "06:00"))
    expect factory.current() == 2 and factory.posts().is_empty()
    factory.edu.send(Server.stations.set_retired(factory.mixer, false))
    expect factory.standings() == "qualified suspended untrained"
  })
}
