// Signing off a revision before it takes effect.
import test_tabs { css }
import server/scenarios { kill, start, wait }
import ./coming { announced, in_sao_paulo, words_in }
import ./crews
import ./drafting { revise }
import ./fixtures {
  as_today, at_70, at_78, both_suspended, factory_expecting, for_15, go_to, march, member,
  staffed_factory,
}
import ./main { play }
import ./review { changes_in }
import ./training

with scenarios, test_tabs

test "a critical change that's coming is shown as reworded, and can't be confirmed by reading" {
  play(() => {
    factory = factory_expecting(at_78)
    tab = in_sao_paulo(factory.ana.client, "/training/{factory.ana.id}/{factory.mixer}/1")
    tab.click("Open revision 2")
    expect words_in(tab, ".coming-notice p") == [announced]
    expect changes_in(tab) == ["2", "Reworded"]
    expect tab.texts(css(".ahead-verdict strong, .ahead-verdict .badge"))
      == ["Needs a demonstration", "Up to date"]
    expect not tab.is_visible("Confirm revision 2")
    expect factory.ana.client.send(factory.reading(factory.ana, 2)) fails e
      and e.message.contains("Reading isn't enough")
  })
}

test "a demonstration ahead counts from the revision's time, even if the server is off then" {
  play(() => {
    factory = factory_expecting(at_78)
    factory.watch(factory.ana, 2)
    tab = factory.open_lesson(factory.tina, factory.caio, 2)
    tab.click("Watched: Aqueça a 78 °C")
    tab.click("Record demonstration")
    expect tab.texts(css(".ahead-verdict strong, .ahead-verdict .badge"))
      == ["Signed off ahead", "Not trained"]
    tab.close()
    expect factory.standings() == as_today
    records = factory.tina.send(Server.training.all_records())

    if each(true, false) {
      go_to(march(8, "05:59"))
      expect factory.standings() == as_today
      go_to(march(8, "06:00"))
    } else {
      go_to(march(8, "05:00"))
      kill()
      wait(2h)
      start([])
    }

    expect factory.standings() == "qualified suspended qualified"
    expect factory.tina.send(Server.training.all_records()) == records
  })
}

test "catching up on the current revision doesn't undo a sign-off ahead" {
  play(() => {
    factory = factory_expecting(at_78)
    factory.watch(factory.caio, 2)
    factory.watch(factory.caio, 1)
    expect factory.standings() == "qualified qualified qualified"
    expect factory.watch(factory.caio, each(1, 2)) fails e and e.message.contains("nothing to sign")
    go_to(march(8, "06:00"))
    expect factory.standings() == "suspended suspended qualified"
  })
}

test "a revocation cancels both sign-offs, and is possible with either" {
  play(() => {
    factory = factory_expecting(at_78)
    for revision in each<List<Int>>([2, 1], [2], [1]) { factory.watch(factory.caio, revision) }
    expect factory.open_lesson(factory.tina, factory.caio, 1).is_visible("Revoke qualification…")
    factory.revoke(factory.caio, each(1, 2))
    expect factory.standings() == as_today
    go_to(march(8, "06:00"))
    expect factory.standings() == both_suspended
  })
}

test "an ordinary change can be read ahead" {
  play(() => {
    factory = factory_expecting(for_15)
    tab = factory.open_lesson(factory.ana.client, factory.ana, 2)
    tab.click("Read: Misture por 15 min")
    tab.click("Confirm revision 2")
    tab.close()
    expect factory.standings() == as_today
    go_to(march(8, "06:00"))
    expect factory.standings() == "qualified to_read untrained"
    expect factory.bia.client.send(Server.training.mine()).posts[0].progress.change_count == 1
  })
}

test "reading ahead a revision that undoes a critical change ends no suspension before its time" {
  play(() => {
    factory = staffed_factory()
    revise(factory.edu, factory.mixer, [at_70[0], "Aqueça a 78 °C", at_70[2]])
    factory.plan(factory.mixer, [at_70[0], "Aqueça a 70 °C", at_70[2]], march(8, "06:00"))
    factory.read(factory.ana, 3)
    expect factory.standings() == both_suspended
    go_to(march(8, "06:00"))
    expect factory.standings() == "qualified to_read untrained"
  })
}

test "a trainer doesn't witness their own demonstration ahead" {
  play(() => {
    (factory, tom) = (factory_expecting(at_78), member("tom", :trainer))
    factory.tina.send(Server.crews.assign(factory.mixer, [tom.id]))
    expect tom.client.send(factory.demonstration(tom, 2)) fails e
      and e.message.contains("your own demonstration")
    expect tom.client.send(Server.training.mine()).record.is_empty()
  })
}
