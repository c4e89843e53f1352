// Withdrawing a coming revision, and what's left of it.
import calls { Edit, Seen }
import test_tabs { css }
import server/scenarios { becomes_true }
import ../share/pairing { procedure }
import ./board { column_of }
import ./crews
import ./drafting { ProcedureDraft, revise }
import ./fixtures { at_78, for_15 }
import ./main { play }
import ./plans { moving, outlook_of, starting, withdrawing }
import ./schedules {
  Line, as_today, both_suspended, go_to, line_expecting, march, mixer_line, publishing_for,
}
import ./sign_offs
import ./training

with scenarios, test_tabs

const notice: Str =
  "Revision 2 was withdrawn. It never took effect, and its sign-offs count for nothing."

test "a withdrawn revision becomes the draft, never takes effect, and clears nobody" {
  play(() => {
    line = line_expecting(at_78)
    line.watch(line.ana, 2)
    on_screen = Server.sign_offs.record_demonstration(line.sheet(line.bia, 2), "")
    tab = line.edu.open_tab("/procedures/{line.mixer}/revisions/2")
    tab.click("Withdraw…")
    expect tab.is_visible("1 person has signed it off.")
    tab.type("Reason, which everyone can read", "O fornecedor atrasou")
    tab.click("Withdraw")
    expect tab.texts(css(".alert")) == [notice] and tab.is_visible("Aqueça a 78 °C")
    expect line.tina.send(on_screen) fails e and e.message == "This revision has been withdrawn."

    go_to(march(9, "06:00"))
    expect line.standings() == as_today and line.current() == 1
    tab.click("Mixer")
    tab.click("Continue the draft")
    expect tab.value("Step 2") == "Aqueça a 78 °C"
    expect tab.is_visible("1 step has changed since revision 1")
    tab.click("Save and review")
    expect tab.is_visible("2 people lose their qualification.")
    tab.click("Publish revision 3")
    expect line.standings() == both_suspended and line.current() == 3

    tab.visit("/training/{line.ana.id}")
    expect column_of(tab, 2) == ["Demonstration (revision withdrawn)", "Demonstration"]
    tab.click("Board")
    tab.click("Download the records")
    expect tab.downloads()[0]
      .text()
      .lines()[1]
      .starts_with("ana,Mixer,Mixer,2,Demonstration (revision withdrawn),tina,")
  })
}

test "a withdrawal needs a reason, and the count of sign-offs that was shown" {
  play(() => {
    line = line_expecting(at_78)
    expect line.edu.send(withdrawing(line, " ")) fails e and e.field == "reason"
    stale = withdrawing(line, "Atraso")
    for who in [line.ana, line.bia, line.caio] { line.watch(who, 2) }
    line.tina.send(Server.crews.unassign(line.mixer, line.bia.id))
    line.tina.send(Server.sign_offs.revoke(line.sheet(line.caio, 2), "Engano"))
    expect line.edu.send(stale) fails e and e.code == "changed_elsewhere"
    expect outlook_of(line).recall.signed_count == 2
  })
}

test "a withdrawn revision can't be changed again, even once the next is coming" {
  play(() => {
    line = line_expecting(at_78)
    stale = each(moving(line, march(9, "06:00")), starting(line), withdrawing(line, "De novo"))
    line.edu.send(withdrawing(line, "Atraso"))
    if each(true, false) {
      line.edu.send(publishing_for(line.edu, line.mixer, march(8, "06:00")))
    }

    expect line.edu.send(stale) fails e and e.message == "This revision has been withdrawn."
  })
}

test "a withdrawal lapses its own requests, and gives its note to the draft but not to lessons" {
  play(() => {
    line = mixer_line()
    Line { edu, mixer, .. } = line
    draft = ProcedureDraft { steps: procedure(at_78), note: "Nova cera" }
    was = edu.send(Server.drafting.open(mixer)).proposal.draft
    _ = edu.send(Server.drafting.save(mixer, Edit.of(was, draft)))
    edu.send(publishing_for(edu, mixer, march(8, "06:00")))
    for revision in [1, 2] { line.ask(line.caio, revision) }
    tab = line.ana.client.open_tab("/training/{line.ana.id}/{mixer}/2")
    expect tab.is_visible("Nova cera")

    edu.send(withdrawing(line, "Atraso"))
    expect line.requests() == ["caio 1"]
      and edu.send(Server.drafting.open(mixer)).proposal.draft == draft
    expect line.ask(line.ana, 2) fails e and e.message == "This revision has been withdrawn."
    expect becomes_true(5s, () => tab.is_visible(notice))
    expect not tab.is_visible("Nova cera") and not tab.is_visible("Ask for a trainer")

    revise(edu, mixer, for_15)
    lesson = edu.send(Server.training.lesson(line.ana.id, mixer, 3))
    expect lesson.reasons.is_empty() and lesson.due is :reading
  })
}

test "a sign-off of a withdrawn revision leaves nothing to revoke, and a revocation still stands" {
  play(() => {
    line = line_expecting(at_78)
    for who in [line.ana, line.caio] { line.watch(who, 2) }
    line.tina.send(Server.sign_offs.revoke(line.sheet(line.ana, 2), "Engano"))
    line.edu.send(withdrawing(line, "Atraso"))
    expect line.standings() == "untrained qualified untrained"
    expect line.ana.client.send(Server.training.mine()).record.map(it => it.is_withdrawn)
      == [false, true, false]
    expect line.tina.send(Server.sign_offs.revoke(line.sheet(line.caio, 1), "Engano")) fails e
      and e.message == "There's no qualification to revoke."
  })
}
