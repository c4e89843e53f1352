import calls { Edit, ExportCall, Seen }
import server/access_test { Customer }
import server/scenarios { Reply, TestClient, anonymous }
import server/two_worlds
import ./account { signed_in }
import ./drafting {
  published_station, publishing, publishing_for, revise, saving_draft, write_draft,
}
import ./fixtures {
  at_78, factory_expecting, for_15, march, renumbered, small_factory, trained_factory,
}
import ./main { play }
import ./people { invited }
import ./plans { moving, starting, withdrawing }
import ./schedules
import ./roles { Role }
import ./sign_offs
import ./stations { StationDetails }
import ./training { SharedLesson, Sheet, Trainee }
import ./board
import ./crews
import ./procedures

// This finds each export by itself, and fails if an operator can see or change what's another's, or
// if anyone can use what isn't meant for their role.
test "each route keeps users apart" with scenarios {
  set_time_limit(5m)
  access_test.run(play, set_up_users, [
    :shared("/_calls/account/join"),
    :shared("/_calls/reset/*"),
    :shared("/_calls/procedures/*"),
  ])
}

// The test above can't try every role on calls that only work once.
test "each role is refused just what NOTES.md's table keeps from it" with scenarios {
  play(() => {
    role = each(Role.all)
    (factory, (user, _)) = (trained_factory(), invited("user", role))
    (edu, ana_id, mixer) = (factory.edu, factory.ana.id, factory.mixer)
    revise(edu, mixer, at_78)

    overseeing = [
      user.post_call(Server.board.waiting()),
      user.post_call(Server.training.of_person(ana_id)),
      user.post_call(Server.training.lesson(ana_id, mixer, 2)),
      user.post_call(Server.training.all_records()),
    ]
    expect_allowed(overseeing, role is not :operator)
    expect_allowed(
      [user.post_call(Server.sign_offs.ask_for_trainer(factory.sheet(factory.ana, 2)))],
      false,
    )

    shared = SharedLesson { station_id: mixer, revision: 2, learned: 1 }
    coaching = [
      user.post_call(Server.training.classmates(shared)),
      user.post_call(factory.demonstration(factory.ana, 2)),
      user.post_call(Server.sign_offs.revoke(factory.sheet(factory.ana, 2), "A mistake")),
      user.post_call(Server.crews.unassign(mixer, ana_id)),
      user.post_call(Server.crews.assign(mixer, [ana_id])),
    ]
    expect_allowed(coaching, role is :trainer | :admin)

    writing = [
      user.post_call(Server.drafting.open(mixer)),
      user.post_call(
        Server.drafting.discard(Seen.of(edu.send(Server.drafting.open(mixer)).proposal))
      ),
      user.post_call(saving_draft(edu, mixer, for_15)),
      user.post_call(publishing(edu, mixer)),
      user.post_call(Server.stations.add(StationDetails { code: "C", name: "Capper", area: "A" })),
      user.post_call(renaming(mixer)),
      user.post_call(Server.stations.set_retired(mixer, true)),
    ]
    expect_allowed(writing, role is :engineer | :admin)
  })
}

test "only an engineer or an admin publishes for later, or changes the plan" with scenarios {
  play(() => {
    role = each(Role.all)
    (factory, (user, _)) = (factory_expecting(at_78), invited("user", role))
    capper = published_station(factory.edu, "Capper", renumbered)
    write_draft(factory.edu, capper, at_78)
    planning = [
      user.post_call(publishing_for(factory.edu, capper, march(8, "06:00"))),
      user.post_call(Server.schedules.outlook(factory.mixer)),
      user.post_call(moving(factory, march(9, "06:00"))),
      user.post_call(each(starting(factory), withdrawing(factory, "Late"))),
    ]
    expect_allowed(planning, role is :engineer | :admin)
  })
}

fn renaming(mixer: Str) -> ExportCall<StationDetails> {
  details = StationDetails { code: "Mixer", name: "Mixer", area: "Line 1" }
  Server.stations.update(mixer, Edit.of(details, StationDetails { ..details, name: "Blender" }))
}

// Records a shift that has just the sheet's person, as someone who was never trained.
fn shift_of(sheet: Sheet) -> ExportCall<()> {
  Sheet { person_id, station_id, revision, entry_count } = sheet
  shared = SharedLesson { station_id, revision, learned: none }
  watched = [Trainee { id: person_id, name: "", entry_count }]
  Server.sign_offs.record_demonstrations(shared, watched, "")
}

fn expect_allowed(replies: [Reply], is_allowed: Bool) {
  for reply in replies {
    expect reply.status() == (if is_allowed { 200 } else { 403 })
  }
}

// This plays a scene twice, changing only a secret, and fails if any route then sends an outsider
// something different.
test "only an admin can tell what someone's email address is" with scenarios {
  set_time_limit(5m)
  two_worlds.run(play, worlds => {
    (admin, (bo, bo_id)) = (signed_in("admin"), invited("bo"))
    _ = worlds.secretly_either(
      owner: admin,
      outsiders: [bo, anonymous()],
      () => admin.post_call(Server.people.invite("Ann", "ann@example.com", :operator)),
      () => admin.post_call(Server.people.invite("Ann", "amy@example.com", :operator)),
    )

    _ = bo.post_call(Server.crews.assign("mixer", [bo_id, "ann@example.com"]))
    sheet = Sheet { person_id: "ann@example.com", station_id: "mixer", revision: 1, entry_count: 0 }
    _ = bo.post_call(shift_of(sheet))
  })
}

test "only engineers can tell that there's a draft" with scenarios {
  set_time_limit(5m)
  two_worlds.run(play, worlds => {
    (edu, ana) = (invited("edu", :engineer).0, invited("ana").0)
    (tina, tina_id) = invited("tina", :trainer)
    mixer = published_station(edu, "Mixer", ["Mix"])
    guess = Seen.of(edu.send(Server.drafting.open(mixer)).proposal)
    overwriting = saving_draft(edu, mixer, ["Stir"])
    _ = worlds.secretly(owner: edu, outsiders: [ana, tina], () => {
      edu.post_call(saving_draft(edu, mixer, ["Add the new fragrance"]))
    })

    // These fit only while there's no draft, so being told that it has changed would give it away.
    for outsider in [ana, tina] {
      _ = outsider.post_call(overwriting)
      _ = outsider.post_call(Server.drafting.publish(guess))
      _ = outsider.post_call(Server.drafting.discard(guess))
      _ = outsider.post_call(Server.crews.assign(mixer, [tina_id]))
      sheet = Sheet { person_id: tina_id, station_id: mixer, revision: 2, entry_count: 0 }
      _ = outsider.post_call(shift_of(sheet))
    }
  })
}

test "an operator can't tell whether a colleague is qualified" with scenarios {
  set_time_limit(5m)
  two_worlds.run(play, worlds => {
    factory = small_factory()
    (bia, bia_id) = (factory.bia.client, factory.bia.id)
    factory.tina.send(Server.crews.assign(factory.mixer, [bia_id]))
    _ = worlds.secretly(owner: factory.tina, outsiders: [copy bia, anonymous()], () => {
      factory.tina.post_call(factory.demonstration(factory.ana, 1))
    })

    _ = bia.post_call(renaming(factory.mixer))
    shared = SharedLesson { station_id: factory.mixer, revision: 1, learned: none }
    _ = bia.post_call(Server.training.classmates(shared))

    // A sheet has the size of its record, so a refusal could tell her whether she'd guessed that.
    for person_id in [factory.ana.id, bia_id] {
      _ = bia.post_call(Server.training.lesson(person_id, factory.mixer, 1))
      for entry_count in 0..=1 {
        seen = Seen.of(Sheet { person_id, station_id: factory.mixer, revision: 1, entry_count })
        _ = bia.post_call(Server.sign_offs.confirm_reading(seen))
        _ = bia.post_call(Server.sign_offs.ask_for_trainer(seen))
        _ = bia.post_call(Server.sign_offs.record_demonstration(seen, ""))
        _ = bia.post_call(Server.sign_offs.revoke(seen, "A guess"))
        _ = bia.post_call(shift_of(seen.value))
      }
    }
  })
}

test "an operator can't tell whether a colleague has signed ahead" with scenarios {
  set_time_limit(5m)
  two_worlds.run(play, worlds => {
    factory = factory_expecting(at_78)
    guess = Seen.of(plans.outlook_of(factory).recall)
    _ = worlds.secretly(owner: factory.tina, outsiders: [copy factory.bia.client], () => {
      factory.tina.post_call(factory.demonstration(factory.ana, 2))
    })

    // This fits only while nobody has signed, so being told that it has changed would give it away.
    _ = factory.bia.client.post_call(Server.schedules.withdraw(guess, "A guess"))
    _ = factory.bia.client.post_call(Server.procedures.revision(factory.mixer, 2))
    _ = factory.bia.client.post_call(Server.training.lesson(factory.bia.id, factory.mixer, 2))
    _ = factory.bia.client.post_call(renaming(factory.mixer))
    for entry_count in 1..=2 {
      sheet = Sheet {
        person_id: factory.ana.id,
        station_id: factory.mixer,
        revision: 2,
        entry_count,
      }

      _ = factory.bia.client.post_call(Server.sign_offs.confirm_reading(Seen.of(sheet)))
      _ = factory.bia.client.post_call(shift_of(sheet))
    }
  })
}

// What a role may use comes after `except`, so that a route that's added later is refused too.
const not_for_trainers =
  "/_calls/people/* /_calls/sample/* /_calls/drafting/* /_calls/schedules/* /_calls/stations/*"

const not_for_engineers = """
  /_calls/people/* /_calls/sample/* /_calls/crews/* /_calls/sign_offs/* /_calls/training/classmates
  except /_calls/sign_offs/confirm_reading /_calls/sign_offs/ask_for_trainer
  """

// This is called for each of two operators, on one server.
fn set_up_users(name: Str) -> Customer {
  ((user, user_id), signed_out, admin) =
    (invited(name), invited("old-{name}").0, signed_in("admin"))
  expect signed_out.post("/_calls/sign_out", "").status() == 204
  (trainer, _) = invited("trainer-{name}", :trainer)
  (engineer, _) = invited("engineer-{name}", :engineer)
  (leaver, leaver_id) = invited("left-{name}", :trainer)

  // Everyone may see a station, so it mustn't have the name by which a leak is recognized.
  mixer = published_station(engineer, "Mixer {name[..1]}", renumbered)
  train(engineer, trainer, user, user_id, mixer)

  Customer {
    people: [user],
    staff: [copy admin, copy trainer, copy engineer],  // They may see everyone's training.
    staff_only: [
      "/_calls/people/*", "/_calls/board/waiting", "/_calls/training/all_records",
      "/_calls/sample/*", "/_calls/crews/*", "/_calls/sign_offs/record_demonstration",
      "/_calls/sign_offs/revoke", "/_calls/drafting/*", "/_calls/schedules/*", "/_calls/stations/*",
      "/_calls/training/classmates", "/_calls/sign_offs/record_demonstrations",
    ],
    refused: [
      (signed_out, "/_calls/account/me"),
      (trainer, not_for_trainers),
      (engineer, not_for_engineers),
    ],
    leavers: [(leaver, admin.new_call(Server.people.set_disabled(leaver_id, true)))],
  }
}

// The test copies these calls, since it couldn't find their order by itself.
fn train(edu: TestClient, tina: TestClient, ana: TestClient, ana_id: Str, mixer: Str) {
  tina.send(Server.crews.assign(mixer, [ana_id]))
  first = Seen.of(ana.send(Server.training.lesson(ana_id, mixer, 1)).sheet)
  ana.send(Server.sign_offs.ask_for_trainer(first))
  tina.send(Server.sign_offs.record_demonstration(first, ""))
  revise(edu, mixer, for_15)
  second = Seen.of(ana.send(Server.training.lesson(ana_id, mixer, 2)).sheet)
  ana.send(Server.sign_offs.confirm_reading(second))
  write_draft(edu, mixer, at_78)

  capper = published_station(edu, "Capper {mixer[mixer.size - 4..]}", renumbered)
  write_draft(edu, capper, at_78)
  edu.send(publishing_for(edu, capper, march(8, "06:00")))
  plan = edu.send(Server.schedules.outlook(capper))?.start.plan else panic("it's coming")
  edu.send(Server.schedules.move(Seen.of(plan), march(9, "06:00")))
}
