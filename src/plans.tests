// Changing the plan for a coming revision.
import calls { ExportCall, Seen }
import tasks
import test_tabs { BrowserTab, css }
import server/scenarios { TestClient, move_clock }
import ./account { signed_in }
import ./coming { in_sao_paulo, words_in }
import ./fixtures {
  Factory, as_today, at_78, both_suspended, factory_expecting, for_15, go_to, march, time_until,
}
import ./main { play }
import ./procedures
import ./schedules { Outlook }

with scenarios, test_tabs

pub fn outlook_of(factory: Factory) -> Outlook {
  factory.edu.send(Server.schedules.outlook(factory.mixer)) else panic("a revision is coming")
}

pub fn moving(factory: Factory, to: Moment) -> ExportCall<()> {
  Server.schedules.move(Seen.of(outlook_of(factory).start.plan), to)
}

pub fn starting(factory: Factory) -> ExportCall<()> {
  Server.schedules.start_now(Seen.of(outlook_of(factory).start))
}

pub fn withdrawing(factory: Factory, reason: Str) -> ExportCall<()> {
  Server.schedules.withdraw(Seen.of(outlook_of(factory).recall), reason)
}

fn any_change(factory: Factory) -> ExportCall<()> {
  each(moving(factory, march(10, "06:00")), starting(factory), withdrawing(factory, "Atraso"))
}

fn open_revision(factory: Factory, viewer: TestClient) -> BrowserTab {
  in_sao_paulo(viewer, "/procedures/{factory.mixer}/revisions/2")
}

test "an engineer moves a revision, and later puts it into effect after seeing whom that suspends" {
  play(() => {
    factory = factory_expecting(at_78)
    factory.ask(factory.caio, 1)
    factory.ask(factory.bia, 2)
    tab = open_revision(factory, factory.edu)
    tab.click("Change the time…")
    tab.type("Date and time, in your zone", "2027-03-10T06:00")
    tab.click("Save")
    expect words_in(tab, ".coming-notice p")
      == ["Revision 2 is coming. It takes effect on Mar 10, 2027, 6:00 AM."]

    go_to(march(9, "12:00"))
    expect factory.standings() == as_today and factory.requests() == ["bia 2", "caio 1"]
    tab.click("Put into effect now…")
    expect tab.is_visible("2 people lose their qualification.")
    expect tab.texts(css(".effects li > *"))
      == ["caio", "Not trained", "ana", "Suspended", "bia", "Suspended"]
    tab.click("Put into effect")
    expect words_in(tab, ".alert") == ["Took effect on Mar 9, 2027, 12:00 PM"]
    expect factory.standings() == both_suspended and factory.requests() == ["bia 2"]
  })
}

test "a revision that's moved takes effect at its new time, whether that's sooner or later" {
  play(() => {
    (factory, day) = (factory_expecting(at_78), each(5, 10))
    signed_in("admin").send(moving(factory, march(day, "06:00")))
    go_to(march(day, "05:59"))
    expect factory.current() == 1
    go_to(march(day, "06:00"))
    expect factory.current() == 2
  })
}

test "a revision isn't moved to a time that has passed, or over someone else's move" {
  play(() => {
    factory = factory_expecting(at_78)
    stale = any_change(factory)
    expect factory.edu.send(moving(factory, march(1, "06:00"))) fails e
      and e.message.contains("has passed")
    factory.edu.send(moving(factory, march(9, "06:00")))
    expect factory.edu.send(stale) fails e and e.code == "changed_elsewhere"
    expect outlook_of(factory).start.plan.coming.takes_effect_at == march(9, "06:00")
  })
}

test "a revision isn't put into effect if it would suspend someone who wasn't shown" {
  play(() => {
    factory = factory_expecting(at_78)
    factory.watch(factory.ana, 2)
    stale = starting(factory)
    expect outlook_of(factory).start.suspended == [factory.bia.id]
    factory.watch(factory.caio, 1)
    expect factory.edu.send(stale) fails e and e.code == "changed_elsewhere"
    expect factory.current() == 1
  })
}

test "neither a trainer nor an operator changes the plan, or sees whom it would suspend" {
  play(() => {
    factory = factory_expecting(at_78)
    (user, before) = (each(copy factory.tina, copy factory.ana.client), outlook_of(factory))
    expect user.send(any_change(factory)) fails e and e.kind is :forbidden
    expect user.send(Server.schedules.outlook(factory.mixer)) fails e and e.kind is :forbidden
    expect open_revision(factory, user).count(css("main button")) == 0
    expect outlook_of(factory) == before
  })
}

test "a change from a screen that was opened before the time is refused after it" {
  play(() => {
    factory = factory_expecting(at_78)
    go_to(march(8, "05:59"))
    late = any_change(factory)

    // After a jump of the clock, the call comes before the server has saved the taking effect.
    if each(true, false) { go_to(march(8, "06:01")) } else { move_clock(2m) }
    expect factory.edu.send(late) fails e and e.message == "This revision has already taken effect."
    scenarios.wait(5s)
    history = factory.edu.send(Server.procedures.one(factory.mixer)).history
    expect factory.standings() == both_suspended and history[0].takes_effect_at == march(8, "06:00")
  })
}

test "the history has when each revision took effect, and each time and withdrawal, with who and when" {
  play(() => {
    factory = factory_expecting(at_78)
    go_to(march(2, "09:00"))
    signed_in("admin").send(moving(factory, march(10, "06:00")))
    go_to(march(3, "10:00"))
    factory.edu.send(withdrawing(factory, "Atraso"))
    factory.plan(factory.mixer, for_15, march(12, "06:00"))
    go_to(march(4, "11:00"))
    factory.edu.send(starting(factory))
    factory.plan(factory.mixer, at_78, march(15, "06:00"))

    tab = in_sao_paulo(factory.ana.client, "/procedures/{factory.mixer}?tab=history")
    expect words_in(tab, ".timeline :is(button, .event, .badge)") == [
      "Revision 4",
      "On Mar 4, 2027, 11:00 AM, edu set it for Mar 15, 2027, 6:00 AM.",
      "Rev. 4 from Mar 15, 2027, 6:00 AM",
      "Revision 3",
      "On Mar 3, 2027, 10:00 AM, edu set it for Mar 12, 2027, 6:00 AM.",
      "On Mar 4, 2027, 11:00 AM, edu put it into effect.",
      "Took effect on Mar 4, 2027, 11:00 AM",
      "Revision 2",
      "On Mar 1, 2027, 6:00 AM, edu set it for Mar 8, 2027, 6:00 AM.",
      "On Mar 2, 2027, 9:00 AM, Admin set it for Mar 10, 2027, 6:00 AM.",
      "On Mar 3, 2027, 10:00 AM, edu withdrew it: “Atraso”",
      "Withdrawn",
      "Revision 1",
      "Took effect on Mar 1, 2027, 6:00 AM",
    ]

    // It opens at the current revision's changes, which skip the withdrawn one.
    expect (tab.value("From"), tab.value("To")) == ("1", "3")
    expect tab.texts(css(".changed .step-text")) == ["Misture por 15 min"]
    tab.click(css(".timeline button", text: "Revision 2"))
    expect tab.texts(css(".changed .step-text")) == ["Aqueça a 78 °C"]
    expect tab.has_text(css(".alert.danger"), "Revision 2 was withdrawn.")
  })
}

test "of a withdrawal and a start that race, just one happens" {
  play(() => {
    factory = factory_expecting(at_78)
    racers = [
      (copy factory.edu, withdrawing(factory, "Atraso")),
      (signed_in("admin"), starting(factory)),
    ]
    statuses =
      simulate(only: [], () => tasks.map(racers, ((user, call)) => user.post_call(call).status()))
    expect statuses.sorted() == [200, 400]
    expect factory.standings() == if statuses[0] == 200 { as_today } else { both_suspended }
  })
}

test "a withdrawal that races the revision's time either stops it for good or is refused" {
  play(() => {
    factory = factory_expecting(at_78)
    call = withdrawing(factory, "Atraso")
    go_to(march(8, "05:59"))
    scenarios.wait(time_until(march(8, "06:00")) + each(-20ms, -1ms, 0ms, 1ms))
    status = simulate(only: [], () => factory.edu.post_call(call).status())
    scenarios.wait(5s)
    expect (status, factory.standings()[..]) is (200, fixtures.as_today)
      | (400, fixtures.both_suspended)
  })
}

test "a revision takes effect through crashes and disk failures at its time" {
  play(() => {
    factory = factory_expecting(at_78)
    go_to(march(8, "05:59"))
    scenarios.wait(58s)
    simulate(() => scenarios.wait(4s))
    expect scenarios.becomes_true(90s, () => factory.standings() == both_suspended)
  })
}
