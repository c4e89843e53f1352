import server/access_test { Customer }
import server/scenarios { anonymous }
import server/two_worlds
import ./account { joined, signed_in }
import ./drafting { published_station, saving_draft, write_draft }
import ./main { play }
import ./people { invited }
import ./crews

// This finds each export by itself, and fails if an operator can see or change what's another's, or
// if anyone can use what isn't meant for their role.
test "each route keeps users apart" with scenarios {
  set_time_limit(5m)
  access_test.run(play, set_up_users, [
    :shared("/_calls/account/join"),
    :shared("/_calls/reset/*"),
    :shared("/_calls/stations/list"),
  ])
}

// This plays a scene twice, changing only a secret, and fails if any route then sends an outsider
// something different.
test "only an admin can tell what someone's email address is" with scenarios {
  set_time_limit(5m)
  two_worlds.run(play, worlds => {
    (admin, (bo, _)) = (signed_in("admin"), invited("bo"))
    _ = worlds.secretly_either(
      owner: admin,
      outsiders: [bo, anonymous()],
      () => admin.post_call(Server.people.invite("Ann", "ann@example.com", :operator)),
      () => admin.post_call(Server.people.invite("Ann", "amy@example.com", :operator)),
    )
  })
}

test "only engineers can tell that there's a draft" with scenarios {
  set_time_limit(5m)
  two_worlds.run(play, worlds => {
    (edu, ana, tina) = (invited("edu", :engineer).0, joined("ana"), invited("tina", :trainer).0)
    mixer = published_station(edu, "Mixer", ["Mix"])
    _ = worlds.secretly(owner: edu, outsiders: [ana, tina], () => {
      edu.post_call(saving_draft(edu, mixer, ["Add the new fragrance"]))
    })
  })
}

// What a role may use comes after `except`, so that a route that's added later is refused too.
const not_for_trainers =
  "/_calls/people/* /_calls/drafting/* /_calls/stations/* except /_calls/stations/list"

const not_for_engineers = "/_calls/people/* /_calls/crews/*"

// This is called for each of two operators, on one server.
fn set_up_users(name: Str) -> Customer {
  ((user, user_id), signed_out, admin) = (invited(name), joined("old-{name}"), signed_in("admin"))
  expect signed_out.post("/_calls/sign_out", "").status() == 204
  (trainer, _) = invited("trainer-{name}", :trainer)
  (engineer, _) = invited("engineer-{name}", :engineer)
  (leaver, leaver_id) = invited("left-{name}", :trainer)
  station_id = published_station(engineer, name, ["Weigh", "!Mix"])
  trainer.send(Server.crews.assign(station_id, [user_id]))
  write_draft(engineer, station_id, ["Weigh", "!Mix", "Pour"])
  Customer {
    people: [user],
    staff: [copy admin, copy trainer, copy engineer],  // They may see everyone's training.
    staff_only: [
      "/_calls/people/*", "/_calls/crews/*", "/_calls/drafting/*", "/_calls/stations/add",
    ],
    refused: [
      (signed_out, "/_calls/account/me"),
      (trainer, not_for_trainers),
      (engineer, not_for_engineers),
    ],
    leavers: [(leaver, admin.new_call(Server.people.set_disabled(leaver_id, true)))],
  }
}
