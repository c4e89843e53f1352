// Who is ready for a coming revision, on the board and on each person's own list.
import test_tabs { BrowserTab, css }
import server/scenarios { becomes_true }
import ./board { column_of, people_listed }
import ./coming { announced, in_sao_paulo, words_in }
import ./crews
import ./drafting { published_station, revise }
import ./fixtures { at_70, at_78, factory_expecting, for_15, go_to, march, staffed_factory }
import ./main { play }

with scenarios, test_tabs

fn todays(board: BrowserTab) -> List<Text> { board.texts(css(".tile.toned")) }

fn foretold(board: BrowserTab) -> List<Text> { board.texts(css(".tile.foretold")) }

test "the board has the time, who is ready and each standing ahead, and flags a station with nobody" {
  play(() => {
    factory = factory_expecting(at_78)
    board = in_sao_paulo(factory.tina, "/")
    expect words_in(board, ".ahead small") == ["Rev. 2 from Mar 8, 2027, 6:00 AM", "0 of 3 ready"]
    expect words_in(board, ".alert")
      == ["Nobody is ready for revision 2 of Mixer, which takes effect on Mar 8, 2027, 6:00 AM."]
    expect todays(board) == ["Up to date", "Up to date", "Not trained"]
    expect foretold(board) == ["Rev. 2: Suspended", "Rev. 2: Suspended", "Rev. 2: Not trained"]

    factory.watch(factory.ana, 2)
    factory.watch(factory.caio, 2)
    expect becomes_true(5s, () => board.is_visible("2 of 3 ready"))
    expect board.count(css(".alert")) == 0 and board.is_visible("2 of 3 cleared")
    expect board.texts(css(".total")) == ["2", "0", "1", "0"]
    expect todays(board) == ["Up to date", "Up to date", "Not trained"]
    expect foretold(board) == ["Rev. 2: Up to date", "Rev. 2: Suspended", "Rev. 2: Up to date"]

    go_to(march(8, "05:59"))
    expect board.is_visible("2 of 3 ready")
    go_to(march(8, "06:00"))
    expect becomes_true(5s, () => todays(board) == ["Up to date", "Suspended", "Up to date"])
    expect board.count(css(".ahead, .foretold")) == 0
  })
}

test "those who only have to read are ready at once" {
  play(() => {
    factory = factory_expecting(for_15)
    board = factory.tina.open_tab("/")
    expect board.is_visible("2 of 3 ready") and board.count(css(".alert")) == 0
    board.click("bia, Mixer, Rev. 2: To read")
    expect board.address() == "/training/{factory.bia.id}/{factory.mixer}/2"
  })
}

test "an operator's list has the coming revision, its time and what it asks of them" {
  play(() => {
    (texts, asked) = each(
      (at_78, "Needs a demonstration"),
      (for_15, "Needs reading"),
      (at_70, "Nothing to catch up on"),
    )
    factory = factory_expecting(texts)
    tab = in_sao_paulo(factory.ana.client, "/")
    expect words_in(tab, ".ahead > *") == [announced, asked, "Open revision 2"]
    expect tab.texts(css(".post-card strong")) == ["Cleared to run"]
    tab.click("Open revision 2")
    expect tab.address() == "/training/{factory.ana.id}/{factory.mixer}/2"
  })
}

test "someone who has only signed ahead is still told not to run the station" {
  play(() => {
    factory = factory_expecting(at_78)
    factory.watch(factory.caio, 2)
    expect factory.caio.client.open_tab("/").texts(css(".post-card strong, .ahead b"))
      == ["Do not run", "Signed off ahead"]
  })
}

test "the queue has today's demonstrations, and after them those that are needed ahead" {
  play(() => {
    factory = factory_expecting(at_78)
    tab = in_sao_paulo(factory.tina, "/demonstrations")
    ahead = "Rev. 2 from Mar 8, 2027, 6:00 AM"
    expect people_listed(tab) == ["caio", "ana", "bia", "caio"]
    expect words_in(tab, "tbody tr > :nth-child(3)") == ["Revision 1", ahead, ahead, ahead]
    expect column_of(tab, 4) == ["Not trained", "Suspended", "Suspended", "Not trained"]
    tab.click(css("a.person:not([aria-label])", showing: "bia"))
    expect tab.address() == "/training/{factory.bia.id}/{factory.mixer}/2"
  })
}

test "the soonest revision comes first in the queue, and then those who have asked" {
  play(() => {
    factory = factory_expecting(at_78)
    for (name, day) in [("Capper", 9), ("Pump", 7)] {
      station = published_station(factory.edu, name, at_70)
      factory.tina.send(Server.crews.assign(station, [factory.ana.id]))
      factory.plan(station, at_78, march(day, "06:00"))
    }

    factory.ask(factory.caio, 2)
    factory.watch(factory.bia, 2)
    ahead = factory.tina.send(Server.board.waiting()).ahead
    expect ahead.map(post => "{post.station.name} {post.person_name}")
      == ["Pump ana", "Mixer caio", "Mixer ana", "Capper ana"]
  })
}

test "someone can ask for a trainer for both revisions, and a demonstration meets just its own" {
  play(() => {
    factory = factory_expecting(at_78)
    tab = factory.caio.client.open_tab("/")
    tab.click("Open revision 2")
    tab.click("Ask for a trainer")
    expect factory.requests() == ["caio 2"]
    tab.click("Open revision 1")
    tab.click("Ask for a trainer")
    tab.click("My stations")
    expect tab.count(css(".post-card .muted", text: "Waiting for a trainer")) == 2

    watched = each(1, 2)
    factory.watch(factory.caio, watched)
    expect factory.requests() == ["caio {3 - watched}"]
  })
}

test "a request ahead outlasts its revision's taking effect, and the next one's being planned" {
  play(() => {
    factory = factory_expecting(at_78)
    for revision in [1, 2] { factory.ask(factory.caio, revision) }
    go_to(march(8, "06:00"))
    expect factory.requests() == ["caio 2"]
    factory.plan(factory.mixer, for_15, march(9, "06:00"))
    factory.ask(factory.caio, 3)
    expect factory.requests() == ["caio 2", "caio 3"]
  })
}

test "a request ahead ends when catching up today leaves only reading to do" {
  play(() => {
    factory = staffed_factory()
    revise(factory.edu, factory.mixer, [at_70[0], "Aqueça a 70 °C", at_70[2]])
    factory.plan(factory.mixer, [at_70[0], "Aqueça a 78 °C", at_70[2]], march(8, "06:00"))
    for who in [factory.ana, factory.bia, factory.caio] { factory.ask(who, 3) }
    factory.read(factory.ana, 2)
    factory.watch(factory.caio, 2)
    expect factory.requests() == ["bia 3"]
  })
}

test "someone who has only asked for a trainer is never called ready" {
  play(() => {
    factory = factory_expecting(at_78)
    for revision in [1, 2] {
      address = "/training/{factory.caio.id}/{factory.mixer}/{revision}"
      own = factory.caio.client.open_tab(address)
      expect not says_ready(own)
      own.click("Ask for a trainer")
      expect own.is_visible("You've asked for a trainer.") and not says_ready(own)
      expect not says_ready(factory.tina.open_tab(address))
    }

    tab = factory.tina.open_tab("/demonstrations")
    expect tab.texts(css("thead th:last-child")) == ["Asked for a trainer", "Asked for a trainer"]
    expect not says_ready(tab)
    tab.click("Board")
    expect tab.is_visible("0 of 3 ready")
  })
}

fn says_ready(tab: BrowserTab) -> Bool { tab.screen().lower_ascii().contains("ready") }
