import server/scenarios
import ./account { signed_in }
import ./board
import ./fixtures { Factory, small_factory }
import ./main { play }
import ./people
import ./stations { StationDetails }

with scenarios

test "someone who is assigned is on the board once, untrained, until they're taken off" {
  play(() => {
    factory = small_factory()
    factory.tina.send(Server.crews.assign(factory.mixer, [factory.ana_id, factory.ana_id]))
    expect factory.posts().map(post => "{post.person_name} {post.progress.standing.name}")
      == ["ana untrained"]
    expect factory.ana.send(Server.board.overview()) is none
    factory.tina.send(Server.crews.unassign(factory.mixer, factory.ana_id))
    expect factory.posts().is_empty()
  })
}

test "someone who is disabled is off the board until they're enabled" {
  play(() => {
    (factory, admin) = (small_factory(), signed_in("admin"))
    admin.send(Server.people.set_disabled(factory.ana_id, true))
    expect factory.posts().is_empty()
    expect factory.tina.send(Server.crews.assign(factory.mixer, [factory.ana_id])) fails e
      and e.message == "That person no longer works here."
    admin.send(Server.people.set_disabled(factory.ana_id, false))
    expect factory.posts().size == 1
  })
}

test "nobody is assigned to a station that has no procedure" {
  play(() => {
    Factory { edu, tina, ana_id, .. } = small_factory()
    capper =
      edu.send(Server.stations.add(StationDetails { code: "C", name: "Capper", area: "Filling" }))
    expect tina.send(Server.crews.assign(capper, [ana_id])) fails e and e.kind is :invalid
  })
}
