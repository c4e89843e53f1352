// Withdrawing a coming revision, and what's left of it.
import calls { Edit, Seen }
import test_tabs { css }
import server/scenarios { becomes_true }
import ../share/pairing { procedure }
import ./board { column_of }
import ./crews
import ./drafting { ProcedureDraft, publishing_for, revise }
import ./fixtures {
  Factory, as_today, at_78, both_suspended, factory_expecting, for_15, go_to, march,
  staffed_factory,
}
import ./main { play }
import ./plans { moving, outlook_of, starting, withdrawing }
import ./training

with scenarios, test_tabs

const notice: Str =
  "Revision 2 was withdrawn. It never took effect, and its sign-offs count for nothing."

test "a withdrawn revision becomes the draft, never takes effect, and clears nobody" {
  play(() => {
    factory = factory_expecting(at_78)
    factory.watch(factory.ana, 2)
    on_screen = factory.demonstration(factory.bia, 2)
    tab = factory.edu.open_tab("/procedures/{factory.mixer}/revisions/2")
    tab.click("Withdraw…")
    expect tab.is_visible("1 person has signed it off.")
    tab.type("Reason, which everyone can read", "O fornecedor atrasou")
    tab.click("Withdraw")
    expect tab.texts(css(".alert")) == [notice] and tab.is_visible("Aqueça a 78 °C")
    expect factory.tina.send(on_screen) fails e and e.message == "This revision has been withdrawn."

    go_to(march(9, "06:00"))
    expect factory.standings() == as_today and factory.current() == 1
    tab.click("Mixer")
    tab.click("Continue the draft")
    expect tab.value("Step 2") == "Aqueça a 78 °C"
    expect tab.is_visible("1 step has changed since revision 1")
    tab.click("Save and review")
    expect tab.is_visible("2 people lose their qualification.")
    tab.click("Publish revision 3")
    expect factory.standings() == both_suspended and factory.current() == 3

    tab.visit("/training/{factory.ana.id}")
    expect column_of(tab, 2) == ["Demonstration (revision withdrawn)", "Demonstration"]
    tab.click("Board")
    tab.click("Download the records")
    expect tab.downloads()[0]
      .text()
      .lines()[1]
      .starts_with("ana,Mixer,Mixer,2,Demonstration (revision withdrawn),tina,")
  })
}

test "a withdrawal needs a reason, and the count of sign-offs that was shown" {
  play(() => {
    factory = factory_expecting(at_78)
    expect factory.edu.send(withdrawing(factory, " ")) fails e and e.field == "reason"
    stale = withdrawing(factory, "Atraso")
    for who in [factory.ana, factory.bia, factory.caio] { factory.watch(who, 2) }
    factory.tina.send(Server.crews.unassign(factory.mixer, factory.bia.id))
    factory.revoke(factory.caio, 2)
    expect factory.edu.send(stale) fails e and e.code == "changed_elsewhere"
    expect outlook_of(factory).recall.signed_count == 2
  })
}

test "a withdrawn revision can't be changed again, even once the next is coming" {
  play(() => {
    factory = factory_expecting(at_78)
    stale =
      each(moving(factory, march(9, "06:00")), starting(factory), withdrawing(factory, "De novo"))
    factory.edu.send(withdrawing(factory, "Atraso"))
    if each(true, false) {
      factory.edu.send(publishing_for(factory.edu, factory.mixer, march(8, "06:00")))
    }

    expect factory.edu.send(stale) fails e and e.message == "This revision has been withdrawn."
  })
}

test "a withdrawal lapses its own requests, and gives its note to the draft but not to lessons" {
  play(() => {
    factory = staffed_factory()
    Factory { edu, mixer, .. } = factory
    draft = ProcedureDraft { steps: procedure(at_78), note: "Nova cera" }
    was = edu.send(Server.drafting.open(mixer)).proposal.draft
    _ = edu.send(Server.drafting.save(mixer, Edit.of(was, draft)))
    edu.send(publishing_for(edu, mixer, march(8, "06:00")))
    for revision in [1, 2] { factory.ask(factory.caio, revision) }
    tab = factory.open_lesson(factory.ana.client, factory.ana, 2)
    expect tab.is_visible("Nova cera")

    edu.send(withdrawing(factory, "Atraso"))
    expect factory.requests() == ["caio 1"]
      and edu.send(Server.drafting.open(mixer)).proposal.draft == draft
    expect factory.ask(factory.ana, 2) fails e and e.message == "This revision has been withdrawn."
    expect becomes_true(5s, () => tab.is_visible(notice))
    expect not tab.is_visible("Nova cera") and not tab.is_visible("Ask for a trainer")

    revise(edu, mixer, for_15)
    lesson = edu.send(Server.training.lesson(factory.ana.id, mixer, 3))
    expect lesson.reasons.is_empty() and lesson.due is :reading
  })
}

test "a sign-off of a withdrawn revision leaves nothing to revoke, and a revocation still stands" {
  play(() => {
    factory = factory_expecting(at_78)
    for who in [factory.ana, factory.caio] { factory.watch(who, 2) }
    factory.revoke(factory.ana, 2)
    factory.edu.send(withdrawing(factory, "Atraso"))
    expect factory.standings() == "untrained qualified untrained"
    expect factory.ana.client.send(Server.training.mine()).record.map(it => it.is_withdrawn)
      == [false, true, false]
    expect factory.revoke(factory.caio, 1) fails e
      and e.message == "There's no qualification to revoke."
  })
}
