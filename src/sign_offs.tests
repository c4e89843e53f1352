import tasks
import server/scenarios { kill, start }
import ./account { signed_in }
import ./crews
import ./drafting { revise }
import ./fixtures { as_at_first, hotter, mixed_longer, small_factory, trained_factory }
import ./main { play }
import ./people { invited }

with scenarios

test "a first qualification takes a demonstration" {
  play(() => {
    factory = small_factory()
    expect factory.ana.send(factory.reading(1)) fails e
      and e.message.contains("Reading isn't enough")
    factory.tina.send(factory.demonstration(1))
    expect factory.progress() == (:qualified, 1)
  })
}

test "an ordinary change is confirmed by the operator, and by nobody else" {
  play(() => {
    factory = trained_factory()
    revise(factory.edu, factory.mixer, mixed_longer)
    expect factory.progress() == (:to_read, 1)
    expect factory.tina.send(factory.reading(2)) fails e and e.kind is :forbidden
    expect factory.tina.send(factory.demonstration(2)) fails e
      and e.message.contains("only need to be read")
    factory.ana.send(factory.reading(2))
    expect factory.progress() == (:qualified, 2)
    expect factory.ana.send(factory.reading(each(1, 2))) fails e
      and e.message.contains("nothing to sign")
  })
}

test "a critical change suspends her until a trainer has watched" {
  play(() => {
    factory = trained_factory()
    revise(factory.edu, factory.mixer, hotter)
    expect factory.ana.send(factory.reading(2)) fails e
      and e.message.contains("Reading isn't enough")
    expect factory.ana.send(factory.demonstration(2)) fails e and e.kind is :forbidden
    expect factory.edu.send(factory.demonstration(2)) fails e and e.kind is :forbidden
    expect factory.progress() == (:suspended, 1)
    factory.tina.send(factory.demonstration(2))
    expect factory.progress() == (:qualified, 2)
  })
}

test "a critical change that's undone costs nothing, even with new numbers and spacing" {
  play(() => {
    factory = trained_factory()
    revise(factory.edu, factory.mixer, hotter)
    revise(factory.edu, factory.mixer, as_at_first)
    expect factory.progress() == (:qualified, 1)
  })
}

test "a critical change isn't hidden by a later revision that changes nothing" {
  play(() => {
    factory = trained_factory()
    for _ in 0..2 { revise(factory.edu, factory.mixer, hotter) }
    expect factory.progress() == (:suspended, 1)
    factory.tina.send(factory.demonstration(3))
    expect factory.progress() == (:qualified, 3)
  })
}

test "neither a trainer nor an admin witnesses their own demonstration" {
  play(() => {
    (factory, (tom, tom_id)) = (small_factory(), invited("tom", each(:trainer, :admin)))
    tom.send(Server.crews.assign(factory.mixer, [tom_id]))
    sheet = tom.send(Server.training.lesson(tom_id, factory.mixer, 1)).sheet
    witnessing = Server.sign_offs.record_demonstration(Seen.of(sheet), "")
    expect tom.send(witnessing) fails e and e.message.contains("your own demonstration")
    factory.tina.send(witnessing)
  })
}

test "reading counts for the revision on the screen, and not for one published since" {
  play(() => {
    factory = trained_factory()
    revise(factory.edu, factory.mixer, mixed_longer)
    on_screen = factory.reading(2)
    revise(factory.edu, factory.mixer, mixed_longer + ["Rinse"])
    factory.ana.send(on_screen)
    expect factory.progress() == (:to_read, 2)
  })
}

test "a demonstration counts for the revision on the screen, and not for one published since" {
  play(() => {
    factory = small_factory()
    on_screen = factory.demonstration(1)
    revise(factory.edu, factory.mixer, hotter)
    factory.tina.send(on_screen)
    expect factory.progress() == (:suspended, 1)
  })
}

test "a suspension can't be ended by reading the missed revisions one at a time" {
  play(() => {
    factory = trained_factory()
    revise(factory.edu, factory.mixer, ["Wear gloves", "Heat to 70 °C", "Mix for 10 min"])
    revise(factory.edu, factory.mixer, ["Wear gloves", "Heat to 80 °C", "Mix for 10 min"])
    expect factory.ana.send(factory.reading(2)) fails e and e.message.contains("A newer revision")
    expect factory.progress() == (:suspended, 1)
  })
}

test "a request for a trainer lasts until she's cleared, or there's another revision" {
  play(() => {
    factory = small_factory()
    factory.ana.send(Server.sign_offs.ask_for_trainer(factory.sheet(1)))
    revise(factory.edu, factory.mixer, hotter)
    expect factory.posts()[0].asked_at is none
    factory.ana.send(Server.sign_offs.ask_for_trainer(factory.sheet(2)))
    factory.tina.send(factory.demonstration(1))
    expect factory.posts()[0].asked_at is not none
    factory.tina.send(factory.demonstration(2))
    expect factory.posts()[0].asked_at is none
  })
}

test "nobody signs for a revision ahead of its publication, or after being taken off the station" {
  play(() => {
    factory = small_factory()
    early = Seen.of(Sheet { ..factory.sheet(1).value, revision: 2 })
    expect factory.tina.send(Server.sign_offs.record_demonstration(early, "")) fails e
      and e.kind is :not_found
    factory.tina.send(Server.crews.unassign(factory.mixer, factory.ana_id))
    expect factory.tina.send(factory.demonstration(1)) fails e
      and e.message.contains("isn't assigned")
  })
}

test "a revoked qualification isn't brought back by a screen from before it was given" {
  play(() => {
    factory = small_factory()
    stale = factory.demonstration(1)
    factory.tina.send(factory.demonstration(1))
    expect factory.tina.send(Server.sign_offs.revoke(factory.sheet(1), " ")) fails e
      and e.field == "reason"
    factory.tina.send(Server.sign_offs.revoke(factory.sheet(1), "Wrong person"))
    expect signed_in("admin").send(stale) fails e and e.message.contains("has changed since")
    expect factory.progress() == (:untrained, 0)
    factory.tina.send(factory.demonstration(1))
    expect factory.ana.send(Server.training.mine()).record.size == 3
  })
}

test "two trainers who sign at once record one demonstration" {
  play(() => {
    (factory, (tom, _)) = (small_factory(), invited("tom", :trainer))
    call = factory.demonstration(1)
    statuses = tasks.map([copy factory.tina, tom], trainer => trainer.post_call(call).status())
    expect statuses.count(status => status < 300) == 1
    expect factory.ana.send(Server.training.mine()).record.size == 1
  })
}

test "a sign-off is saved once, through crashes, disk failures and a restart" {
  play(() => {
    factory = small_factory()
    (call, same_try) = (factory.demonstration(1), factory.tina.with_header("idempotency-key", "k1"))
    _ = simulate(() => same_try.post_call(call))
    same_try.send(call)
    kill()
    start([])
    expect factory.progress() == (:qualified, 1)
    expect factory.ana.send(Server.training.mine()).record.size == 1
  })
}
