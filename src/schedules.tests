// Revisions that are published for later.
import time
import server/scenarios { kill, move_clock, start, wait }
import ./drafting { publishing, publishing_for, write_draft }
import ./fixtures {
  Factory, as_today, at_78, both_suspended, factory_expecting, for_15, go_to, march,
  staffed_factory,
}
import ./main { play }
import ./procedures
import ./stations { StationDetails }

with scenarios

test "a revision that's published for later changes nothing until its time, and then does" {
  play(() => {
    factory = factory_expecting(at_78)
    expect factory.standings() == as_today and factory.current() == 1
    go_to(march(8, "05:59"))
    expect factory.standings() == as_today and factory.current() == 1
    go_to(march(8, "06:00"))
    expect factory.standings() == both_suspended and factory.current() == 2
  })
}

test "the first answer after a restart has what took effect while the server was off" {
  play(() => {
    factory = factory_expecting(at_78)
    go_to(march(8, "05:00"))
    kill()
    wait(2h)
    start([])
    expect factory.standings() == both_suspended
  })
}

test "setting the clock back doesn't undo a revision that has taken effect" {
  play(() => {
    factory = factory_expecting(at_78)
    go_to(march(8, "06:00"))
    move_clock(-1h)
    kill()
    start([])
    expect factory.standings() == both_suspended
  })
}

test "a time that has passed is refused, and so is a first revision for later" {
  play(() => {
    Factory { edu, .. } = factory_expecting(at_78)
    capper = edu.send(Server.stations.add(StationDetails { code: "C", name: "Capper", area: "A" }))
    write_draft(edu, capper, ["Tampe"])
    expect edu.send(publishing_for(edu, capper, march(8, "06:00"))) fails e
      and e.message == "A station's first revision takes effect at once."
    edu.send(publishing(edu, capper))

    write_draft(edu, capper, ["Tampe", "Limpe"])
    before = edu.send(Server.drafting.open(capper))
    expect edu.send(publishing_for(edu, capper, march(1, "06:00"))) fails e
      and e.message.contains("has passed")
    expect edu.send(Server.drafting.open(capper)) == before and before.proposal.number == 2
  })
}

test "a draft can't be written or published while a revision is coming, and can afterward" {
  play(() => {
    factory = factory_expecting(at_78)
    Factory { edu, mixer, .. } = factory
    expect write_draft(edu, mixer, for_15) fails e and e.message.contains("is coming")
    expect edu.send(
      each(publishing(edu, mixer), publishing_for(edu, mixer, march(9, "06:00")))
    ) fails e and e.message.contains("is coming")
    expect not edu.send(Server.procedures.one(mixer)).summary.has_draft

    go_to(march(8, "06:00"))
    drafting.revise(edu, mixer, for_15)
    expect factory.current() == 3
  })
}

test "the furthest time that can be sent is kept like any other" {
  play(() => {
    factory = staffed_factory()
    factory.plan(
      factory.mixer,
      at_78,
      time.parse("9999-12-31T23:59:59.999Z") else panic("that's a time"),
    )
    kill()
    start([])
    wait(1m)
    expect factory.standings() == as_today
  })
}
