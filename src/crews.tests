import test_tabs { role }
import server/scenarios
import ./account { signed_in }
import ./board { people_listed }
import ./drafting
import ./fixtures { Factory, at_78, small_factory, trained_factory }
import ./main { play }
import ./people
import ./stations { StationDetails }

with scenarios

test "someone who is assigned is on the board once, untrained, until they're taken off" {
  play(() => {
    factory = small_factory()
    factory.tina.send(Server.crews.assign(factory.mixer, [factory.ana.id, factory.ana.id]))
    expect factory.posts().map(post => "{post.person_name} {post.progress.standing.name}")
      == ["ana untrained"]
    expect factory.ana.client.send(Server.board.overview()) is none
    factory.tina.send(Server.crews.unassign(factory.mixer, factory.ana.id))
    expect factory.posts().is_empty()
  })
}

test "someone who is disabled is off the board until they're enabled" {
  play(() => {
    (factory, admin) = (small_factory(), signed_in("admin"))
    admin.send(Server.people.set_disabled(factory.ana.id, true))
    expect factory.posts().is_empty()
    expect factory.edu.send(Server.drafting.open(factory.mixer)).effects.is_empty()
    expect factory.tina.send(Server.crews.assign(factory.mixer, [factory.ana.id])) fails e
      and e.message == "That person no longer works here."
    admin.send(Server.people.set_disabled(factory.ana.id, false))
    expect factory.posts().size == 1
  })
}

test "someone who is off a station isn't in its review, and is judged when they come back"
    with test_tabs {
  play(() => {
    factory = trained_factory()
    factory.tina.send(Server.crews.unassign(factory.mixer, factory.ana.id))
    review = factory.open_review(at_78)
    expect review.is_visible("Nobody loses their qualification.")
    review.click("Publish revision 2")
    factory.tina.send(Server.crews.assign(factory.mixer, [factory.ana.id]))
    expect factory.progress() == (:suspended, 1)
    expect factory.ana.client.open_tab("/").is_visible("1 step has changed since revision 1")
  })
}

test "nobody is assigned to a station that has no procedure" {
  play(() => {
    Factory { edu, tina, ana, .. } = small_factory()
    capper =
      edu.send(Server.stations.add(StationDetails { code: "C", name: "Capper", area: "Filling" }))
    expect tina.send(Server.crews.assign(capper, [ana.id])) fails e and e.kind is :invalid
  })
}

test "a trainer assigns several people at once, and takes one off" with test_tabs {
  play(() => {
    factory = small_factory()
    address = "/procedures/{factory.mixer}?tab=crew"
    tab = factory.tina.open_tab(address)
    for name in ["edu", "tina"] {
      tab.type("People to assign", name)
      tab.click(role(:option, name))
    }

    tab.click("Assign")
    expect people_listed(tab) == ["ana", "edu", "tina"]
    tab.click("Take edu off this station")
    expect people_listed(tab) == ["ana", "tina"]
    expect not factory.edu.open_tab(address).is_visible("Assign")
    expect not factory.ana.client.open_tab(address).is_visible("Crew")
  })
}
