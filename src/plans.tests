// Changing the plan for a coming revision.
import calls { ExportCall, Seen }
import tasks
import test_tabs { BrowserTab, css }
import server/scenarios { TestClient, move_clock }
import ./account { signed_in }
import ./coming { in_sao_paulo, words_in }
import ./fixtures { at_78, for_15 }
import ./main { play }
import ./procedures
import ./schedules {
  Line, Outlook, as_today, both_suspended, go_to, line_expecting, march, time_until,
}

with scenarios, test_tabs

pub fn outlook_of(line: Line) -> Outlook {
  line.edu.send(Server.schedules.outlook(line.mixer)) else panic("a revision is coming")
}

pub fn moving(line: Line, to: Moment) -> ExportCall<()> {
  Server.schedules.move(Seen.of(outlook_of(line).start.plan), to)
}

pub fn starting(line: Line) -> ExportCall<()> {
  Server.schedules.start_now(Seen.of(outlook_of(line).start))
}

pub fn withdrawing(line: Line, reason: Str) -> ExportCall<()> {
  Server.schedules.withdraw(Seen.of(outlook_of(line).recall), reason)
}

fn Line.any_change(self) -> ExportCall<()> {
  each(moving(self, march(10, "06:00")), starting(self), withdrawing(self, "Atraso"))
}

fn Line.open_revision(self, viewer: TestClient) -> BrowserTab {
  in_sao_paulo(viewer, "/procedures/{@mixer}/revisions/2")
}

test "an engineer moves a revision, and later puts it into effect after seeing whom that suspends" {
  play(() => {
    line = line_expecting(at_78)
    line.ask(line.caio, 1)
    line.ask(line.bia, 2)
    tab = line.open_revision(line.edu)
    tab.click("Change the time…")
    tab.type("Date and time, in your zone", "2027-03-10T06:00")
    tab.click("Save")
    expect words_in(tab, ".coming-notice p")
      == ["Revision 2 is coming. It takes effect on Mar 10, 2027, 6:00 AM."]

    go_to(march(9, "12:00"))
    expect line.standings() == as_today and line.requests() == ["bia 2", "caio 1"]
    tab.click("Put into effect now…")
    expect tab.is_visible("2 people lose their qualification.")
    expect tab.texts(css(".effects li > *"))
      == ["caio", "Not trained", "ana", "Suspended", "bia", "Suspended"]
    tab.click("Put into effect")
    expect words_in(tab, ".alert") == ["Took effect on Mar 9, 2027, 12:00 PM"]
    expect line.standings() == both_suspended and line.requests() == ["bia 2"]
  })
}

test "a revision that's moved takes effect at its new time, whether that's sooner or later" {
  play(() => {
    (line, day) = (line_expecting(at_78), each(5, 10))
    signed_in("admin").send(moving(line, march(day, "06:00")))
    go_to(march(day, "05:59"))
    expect line.current() == 1
    go_to(march(day, "06:00"))
    expect line.current() == 2
  })
}

test "a revision isn't moved to a time that has passed, or over someone else's move" {
  play(() => {
    line = line_expecting(at_78)
    stale = line.any_change()
    expect line.edu.send(moving(line, march(1, "06:00"))) fails e
      and e.message.contains("has passed")
    line.edu.send(moving(line, march(9, "06:00")))
    expect line.edu.send(stale) fails e and e.code == "changed_elsewhere"
    expect outlook_of(line).start.plan.coming.takes_effect_at == march(9, "06:00")
  })
}

test "a revision isn't put into effect if it would suspend someone who wasn't shown" {
  play(() => {
    line = line_expecting(at_78)
    line.watch(line.ana, 2)
    stale = starting(line)
    expect outlook_of(line).start.suspended == [line.bia.id]
    line.watch(line.caio, 1)
    expect line.edu.send(stale) fails e and e.code == "changed_elsewhere"
    expect line.current() == 1
  })
}

test "neither a trainer nor an operator changes the plan, or sees whom it would suspend" {
  play(() => {
    line = line_expecting(at_78)
    (user, before) = (each(copy line.tina, copy line.ana.client), outlook_of(line))
    expect user.send(line.any_change()) fails e and e.kind is :forbidden
    expect user.send(Server.schedules.outlook(line.mixer)) fails e and e.kind is :forbidden
    expect line.open_revision(user).count(css("main button")) == 0
    expect outlook_of(line) == before
  })
}

test "a change from a screen that was opened before the time is refused after it" {
  play(() => {
    line = line_expecting(at_78)
    go_to(march(8, "05:59"))
    late = line.any_change()

    // After a jump of the clock, the call comes before the server has saved the taking effect.
    if each(true, false) { go_to(march(8, "06:01")) } else { move_clock(2m) }
    expect line.edu.send(late) fails e and e.message == "This revision has already taken effect."
    scenarios.wait(5s)
    history = line.edu.send(Server.procedures.one(line.mixer)).history
    expect line.standings() == both_suspended and history[0].takes_effect_at == march(8, "06:00")
  })
}

test "the history has when each revision took effect, and each time and withdrawal, with who and when" {
  play(() => {
    line = line_expecting(at_78)
    go_to(march(2, "09:00"))
    signed_in("admin").send(moving(line, march(10, "06:00")))
    go_to(march(3, "10:00"))
    line.edu.send(withdrawing(line, "Atraso"))
    line.plan(line.mixer, for_15, march(12, "06:00"))
    go_to(march(4, "11:00"))
    line.edu.send(starting(line))
    line.plan(line.mixer, at_78, march(15, "06:00"))

    tab = in_sao_paulo(line.ana.client, "/procedures/{line.mixer}?tab=history")
    expect words_in(tab, ".timeline :is(button, .event, .badge)") == [
      "Revision 4",
      "On Mar 4, 2027, 11:00 AM, edu set it for Mar 15, 2027, 6:00 AM.",
      "Rev. 4 from Mar 15, 2027, 6:00 AM",
      "Revision 3",
      "On Mar 3, 2027, 10:00 AM, edu set it for Mar 12, 2027, 6:00 AM.",
      "On Mar 4, 2027, 11:00 AM, edu put it into effect.",
      "Took effect on Mar 4, 2027, 11:00 AM",
      "Revision 2",
      "On Mar 1, 2027, 6:00 AM, edu set it for Mar 8, 2027, 6:00 AM.",
      "On Mar 2, 2027, 9:00 AM, Admin set it for Mar 10, 2027, 6:00 AM.",
      "On Mar 3, 2027, 10:00 AM, edu withdrew it: “Atraso”",
      "Withdrawn",
      "Revision 1",
      "Took effect on Mar 1, 2027, 6:00 AM",
    ]

    // It opens at the current revision's changes, which skip the withdrawn one.
    expect (tab.value("From"), tab.value("To")) == ("1", "3")
    expect tab.texts(css(".changed .step-text")) == ["Misture por 15 min"]
    tab.click(css(".timeline button", text: "Revision 2"))
    expect tab.texts(css(".changed .step-text")) == ["Aqueça a 78 °C"]
    expect tab.has_text(css(".alert.danger"), "Revision 2 was withdrawn.")
  })
}

test "of a withdrawal and a start that race, just one happens" {
  play(() => {
    line = line_expecting(at_78)
    racers = [(copy line.edu, withdrawing(line, "Atraso")), (signed_in("admin"), starting(line))]
    statuses =
      simulate(only: [], () => tasks.map(racers, ((user, call)) => user.post_call(call).status()))
    expect statuses.sorted() == [200, 400]
    expect line.standings() == if statuses[0] == 200 { as_today } else { both_suspended }
  })
}

test "a withdrawal that races the revision's time either stops it for good or is refused" {
  play(() => {
    line = line_expecting(at_78)
    call = withdrawing(line, "Atraso")
    go_to(march(8, "05:59"))
    scenarios.wait(time_until(march(8, "06:00")) + each(-20ms, -1ms, 0ms, 1ms))
    status = simulate(only: [], () => line.edu.post_call(call).status())
    scenarios.wait(5s)
    expect (status, line.standings()[..]) is (200, schedules.as_today)
      | (400, schedules.both_suspended)
  })
}

test "a revision takes effect through crashes and disk failures at its time" {
  play(() => {
    line = line_expecting(at_78)
    go_to(march(8, "05:59"))
    scenarios.wait(58s)
    simulate(() => scenarios.wait(4s))
    expect scenarios.becomes_true(90s, () => line.standings() == both_suspended)
  })
}
