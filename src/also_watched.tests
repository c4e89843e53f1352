// Choosing whom else a trainer watched, on a lesson's form.
import calls { Edit }
import test_tabs { BrowserTab, css }
import server/scenarios { becomes_true, wait }
import ./account { signed_in }
import ./crews
import ./drafting { revise }
import ./fixtures {
  Factory, at_78, both_suspended, factory_expecting, go_to, march, member, time_until,
}
import ./main { play }
import ./plans { withdrawing }
import ./shifts { Crew, crew_of_six, refusal_of, signed }
import ./sign_offs
import ./people

with scenarios, test_tabs

const remarks: Str = "Remarks (optional)"
const critical_change: Str = "Watched: Aqueça a 78 °C"

fn listed(tab: BrowserTab) -> List<Text> { tab.texts(css(".also-watched label > span")) }

fn chosen(tab: BrowserTab) -> List<Text> { tab.texts(css(".also-watched :checked + .name")) }

fn toggle(tab: BrowserTab, name: Str) { tab.click(css(".also-watched label", showing: name)) }

// Tina has chosen everyone on Ana's lesson ahead, ticked its box and typed her remarks.
fn filled_in(factory: Factory, revision: Int = 3) -> BrowserTab {
  tab = factory.open_lesson(factory.tina, factory.ana, revision)
  tab.click("Choose all")
  tab.click(critical_change)
  tab.type(remarks, "Turno da manhã")
  tab
}

test "a trainer chooses all, ticks once, and records three demonstrations" {
  play(() => {
    factory = crew_of_six().factory
    (standings, tab) = (factory.standings(), factory.open_lesson(factory.tina, factory.ana, 3))
    expect listed(tab) == ["bia", "caio", "Asked for a trainer"] and chosen(tab).is_empty()
    expect tab.is_visible("Also watched") and tab.is_disabled("Record 1 demonstration")
    tab.click("Choose all")
    expect chosen(tab) == ["bia", "caio"] and tab.is_disabled("Record 3 demonstrations")
    tab.click(critical_change)
    tab.type(remarks, "Turno da manhã")
    tab.set_network(each(:ok, :lost_reply(1)))
    tab.click("Record 3 demonstrations")
    expect becomes_true(45s, () => {
      expect not tab.is_visible("Can no longer be recorded")
      tab.is_visible("3 demonstrations are recorded.")
    })

    expect tab.is_visible("Signed off ahead") and tab.count(css("aside form")) == 0
    expect factory.requests().is_empty() and factory.standings() == standings
    tab.click("Board")
    expect tab.is_visible("3 of 6 ready")
    tab.click("Download the records")
    rows = tab.downloads()[0].text().lines().map(row => Text(row))
    time = rows[1].split(',').list()[6]
    expect rows.size == 1 + 6 + 3
    expect rows[1..4].sorted() == ["ana", "bia", "caio"].map(name => {
      "{name},Mixer,Mixer,3,Demonstration,tina,{time},Turno da manhã"
    })
  })
}

test "only those who are chosen are recorded" {
  play(() => {
    factory = crew_of_six().factory
    tab = factory.open_lesson(factory.tina, factory.ana, 3)
    for name in ["bia", "caio", "bia"] { toggle(tab, name) }
    tab.click(critical_change)
    tab.click("Record 2 demonstrations")
    expect signed(factory, 3) == "ana caio"
    tab.click("Board")
    expect tab.is_visible("2 of 6 ready")
    bias = factory.open_lesson(factory.tina, factory.bia, 3)
    expect not bias.is_visible("Also watched") and bias.is_visible("Record demonstration")
  })
}

test "with nobody chosen, the recording is for one person, as before" {
  play(() => {
    factory = crew_of_six().factory
    tab = factory.open_lesson(factory.tina, factory.ana, 3)
    tab.click(critical_change)
    tab.click("Record 1 demonstration")
    expect signed(factory, 3) == "ana" and factory.requests() == ["caio 3"]
  })
}

test "those who are trained together today then share the others' lesson ahead" {
  play(() => {
    Crew { factory, davi, eva, .. } = crew_of_six()
    davis = factory.open_lesson(factory.tina, davi, 3)
    expect not davis.is_visible("Also watched") and davis.is_visible("Record demonstration")

    tab = factory.open_lesson(factory.tina, eva, 2)
    expect listed(tab) == ["fabi"]
    toggle(tab, "fabi")
    tab.click("Watched: Aqueça a 70 °C")
    tab.click("Record 2 demonstrations")
    expect factory.standings() == "qualified qualified qualified to_read qualified qualified"
    expect factory.posts().all(post => post.is_unready())
    expect listed(factory.open_lesson(factory.tina, factory.ana, 3))
      == ["bia", "caio", "Asked for a trainer", "eva", "fabi"]
  })
}

test "a refusal names who can't be recorded, and keeps the tick, the remarks and the choices" {
  play(() => {
    (factory, tom, admin) = (crew_of_six().factory, member("tom", :trainer), signed_in("admin"))
    (change, others) = each(
      (factory.demonstration(factory.bia, 3), "bia"),
      (Server.crews.unassign(factory.mixer, factory.bia.id), ""),
      (Server.people.set_disabled(factory.bia.id, true), ""),
    )
    meddler = if others == "bia" { copy tom.client } else { admin }
    tab = filled_in(factory)

    // The change comes while her recording is on its way, or the page has already heard of it.
    if each(true, false) {
      tab.set_network(:late_request(5s))
      tab.click("Record 3 demonstrations")
      meddler.send(change)
      tab.set_network(:ok)
    } else {
      meddler.send(change)
      expect becomes_true(10s, () => tab.is_visible("Can no longer be recorded"))
      tab.click("Record 3 demonstrations")
    }

    wait(20s)
    expect tab.is_visible(refusal_of("bia")) and signed(factory, 3) == others
    expect listed(tab) == ["bia", "Can no longer be recorded", "caio", "Asked for a trainer"]
    expect chosen(tab) == ["bia", "caio"] and tab.is_checked(critical_change)
    expect tab.value(remarks) == "Turno da manhã"

    toggle(tab, "bia")
    expect listed(tab) == ["caio", "Asked for a trainer"]
    tab.click("Record 2 demonstrations")
    expect signed(factory, 3) == if others == "bia" { "ana bia caio" } else { "ana caio" }
  })
}

test "if it's the lesson's own person who can't be recorded, the rest still can" {
  play(() => {
    (factory, tom) = (crew_of_six().factory, member("tom", :trainer))
    (change, others) = each(
      (factory.demonstration(factory.ana, 3), "ana"),
      (Server.sign_offs.revoke(factory.sheet(factory.ana, 3), "Engano"), ""),
      (Server.crews.unassign(factory.mixer, factory.ana.id), ""),
    )
    tab = filled_in(factory)
    tom.client.send(change)
    wait(each(0s, 10s))
    tab.click("Record 3 demonstrations")
    expect tab.is_visible(refusal_of("ana")) and signed(factory, 3) == others
    expect listed(tab) == ["ana", "Can no longer be recorded", "bia", "caio", "Asked for a trainer"]
    expect tab.is_checked(critical_change) and tab.value(remarks) == "Turno da manhã"

    toggle(tab, "ana")
    expect chosen(tab) == ["bia", "caio"] and not tab.screen().contains("I watched ana")
    tab.click("Record 2 demonstrations")
    expect signed(factory, 3) == "{others} bia caio".trim()
    expect tab.is_visible("2 demonstrations are recorded.")
      and tab.count(css(".tick :checked")) == 0
  })
}

test "someone whose record has changed can be ticked again, if they still have the lesson" {
  play(() => {
    Crew { factory, eva, fabi, .. } = crew_of_six()
    (who, name) = each((copy eva, "eva"), (fabi, "fabi"))
    factory.tina.send(Server.crews.assign(factory.mixer, [member("gil").id]))
    tab = factory.open_lesson(factory.tina, eva, 2)
    tab.click("Choose all")
    tab.click("Watched: Aqueça a 70 °C")
    factory.watch(who, 3)
    expect becomes_true(10s, () => tab.is_visible("Can no longer be recorded"))
    tab.click("Record 3 demonstrations")
    expect tab.is_visible(refusal_of(name))
    for _ in 0..2 { toggle(tab, name) }
    tab.click("Record 3 demonstrations")
    expect factory.standings()
      == "qualified qualified qualified to_read qualified qualified qualified"
  })
}

test "the lesson follows its person's record again once nobody else is chosen" {
  play(() => {
    factory = crew_of_six().factory
    tab = filled_in(factory)
    factory.watch(factory.ana, 3)
    expect becomes_true(10s, () => tab.is_visible("Signed off ahead"))
    for name in ["bia", "caio"] { toggle(tab, name) }
    expect tab.count(css("aside form, .tick")) == 0
  })
}

test "someone who joins the list after Choose all isn't chosen" {
  play(() => {
    (Crew { factory, eva, .. }, gil) = (crew_of_six(), member("gil"))
    tab = factory.open_lesson(factory.tina, eva, 2)
    tab.click("Choose all")
    factory.tina.send(Server.crews.assign(factory.mixer, [gil.id]))
    expect becomes_true(10s, () => listed(tab) == ["fabi", "gil"])
    expect chosen(tab) == ["fabi"]
    tab.click("Watched: Aqueça a 70 °C")
    tab.click("Record 2 demonstrations")
    expect factory.standings()
      == "qualified qualified qualified to_read qualified qualified untrained"
  })
}

test "nobody is chosen after a reload, or after going to another lesson and back" {
  play(() => {
    factory = crew_of_six().factory
    tab = factory.open_lesson(factory.tina, factory.ana, 3)
    toggle(tab, "caio")
    if each(true, false) {
      tab.reload()
    } else {
      tab.click("Open revision 2")
      expect tab.count(css(".tick")) == 0
      tab.back()
    }

    wait(5s)
    expect chosen(tab).is_empty() and tab.is_visible("Record 1 demonstration")
  })
}

test "a replaced revision offers nobody more, and those who were chosen are recorded for it" {
  play(() => {
    (Crew { factory, eva, .. }, gil) = (crew_of_six(), member("gil"))
    factory.tina.send(Server.crews.assign(factory.mixer, [gil.id]))
    factory.edu.send(withdrawing(factory, "Atraso"))
    tab = factory.open_lesson(factory.tina, eva, 2)
    toggle(tab, "fabi")
    revise(factory.edu, factory.mixer, at_78)
    expect becomes_true(10s, () => listed(tab) == ["fabi"])
    expect not factory.open_lesson(factory.tina, gil, 2).is_visible("Also watched")
    tab.click("Watched: Aqueça a 70 °C")
    tab.click("Record 2 demonstrations")
    expect factory.posts().map(post => post.progress.learned else 0) == [2, 2, 2, 1, 2, 2, 0]
  })
}

test "a form that's open as its revision takes effect keeps its choices, its tick and its remarks" {
  play(() => {
    factory = factory_expecting(at_78)
    go_to(march(8, "05:59"))
    tab = filled_in(factory, revision: 2)
    wait(time_until(march(8, "06:00")))
    expect becomes_true(5s, () => tab.texts(css(".verdict strong")) == ["Suspended"])
    expect factory.standings() == both_suspended
    expect chosen(tab) == ["bia"] and tab.is_checked(critical_change)
    expect tab.value(remarks) == "Turno da manhã"
    tab.click("Record 2 demonstrations")
    expect factory.standings() == "qualified qualified untrained"
  })
}

test "a trainer who loses their role loses the form, and nobody is chosen when it comes back" {
  play(() => {
    (factory, tom, admin) = (crew_of_six().factory, member("tom", :trainer), signed_in("admin"))
    tab = factory.open_lesson(tom.client, factory.ana, 3)
    tab.click("Choose all")
    admin.send(Server.people.set_role(tom.id, :engineer))
    expect becomes_true(10s, () => tab.count(css("aside form, .tick")) == 0)
    admin.send(Server.people.set_role(tom.id, :trainer))
    expect becomes_true(10s, () => tab.is_visible("Record 1 demonstration"))
    expect chosen(tab).is_empty()
  })
}

test "the list, the button and the refusal are in Portuguese too" {
  play(() => {
    factory = crew_of_six().factory
    tab = factory.tina.open_tab("/training/{factory.ana.id}/{factory.mixer}/3?lang=pt")
    expect tab.is_visible("Também observei") and tab.is_visible("Registrar 1 demonstração")
    tab.click("Escolher todos")
    tab.click(css(".step .tick"))
    factory.watch(factory.bia, 3)
    wait(5s)
    expect listed(tab) == ["bia", "Não é mais possível registrar", "caio", "Pediu instrutor"]
    tab.click("Registrar 3 demonstrações")
    expect tab.is_visible(
      "Nada foi salvo, pois não é mais possível registrar bia. Desmarque e tente de novo."
    )
  })
}

test "the form fits a phone, even with the longest name" {
  play(() => {
    factory = crew_of_six().factory
    renaming = Server.people.rename(factory.caio.id, Edit.of("caio", "W".repeat(100)))
    _ = signed_in("admin").send(renaming)
    tab = filled_in(factory)
    tab.resize(320, 640)
    expect not tab.overflows_horizontally(css("html"))
    factory.watch(factory.caio, 3)
    tab.click("Record 3 demonstrations")
    expect tab.is_visible(refusal_of("W".repeat(100)))
    expect not tab.overflows_horizontally(css("html"))
  })
}
