// The screens that publish a revision for later, and show one that's coming.
import test_tabs { BrowserTab, css }
import server/scenarios { TestClient, becomes_true }
import ./account
import ./drafting { write_draft }
import ./fixtures { as_today, at_78, factory_expecting, go_to, march, staffed_factory, time_until }
import ./main { play }
import ./procedures
import ./stations { StationDetails }

with scenarios, test_tabs

// A page reads its zone as it loads, so this starts from a blank tab, and signs in there.
pub fn in_sao_paulo(viewer: TestClient, address: Str) -> BrowserTab {
  name = viewer.send(Server.account.me()).name
  tab = test_tabs.open_blank_tab(browser: "{name}'s")
  tab.set_time_zone("America/Sao_Paulo")
  tab.visit(address)
  account.sign_in_by_form(tab, name, "a-password")
  tab
}

// A browser puts a narrow space before AM and PM.
pub fn words_in(tab: BrowserTab, selector: Str) -> List<Text> {
  tab.texts(css(selector)).map(text => text.replace("\u{202f}", " "))
}

pub const announced: Str = "Revision 2 is coming. It takes effect on Mar 8, 2027, 6:00 AM."

test "an engineer publishes for a time in their own zone, which can't be blank or have passed" {
  play(() => {
    factory = staffed_factory()
    write_draft(factory.edu, factory.mixer, at_78)
    tab = in_sao_paulo(factory.edu, "/procedures/{factory.mixer}/review")
    expect tab.is_checked("Now")
    tab.click("Later, so that the crew can train first")
    expect tab.is_visible("2 people lose their qualification.")
    tab.click("Publish revision 2")
    expect tab.count(css(".field-error")) == 1
    tab.type("Date and time, in your zone", "2027-03-01T05:59")
    tab.click("Publish revision 2")
    expect tab.texts(css(".field-error")) == ["That time has passed. Choose a later one."]

    tab.type("Date and time, in your zone", "2027-03-08T06:00")
    tab.click("Publish revision 2")
    expect words_in(tab, ".coming-notice p") == [announced]
      and not tab.is_visible("Write a revision")
    expect factory.edu.send(Server.procedures.one(factory.mixer)).summary.coming?.takes_effect_at
      == march(8, "06:00")
    expect factory.standings() == as_today

    tab.visit("/procedures/{factory.mixer}/{each("draft", "review")}")
    expect tab.has_text(css("p.empty"), "A revision is coming") and tab.count(css("form")) == 0
  })
}

test "a first revision's review offers no later time" {
  play(() => {
    edu = staffed_factory().edu
    capper = edu.send(Server.stations.add(StationDetails { code: "C", name: "Capper", area: "A" }))
    write_draft(edu, capper, ["Tampe"])
    tab = edu.open_tab("/procedures/{capper}/review")
    expect tab.is_visible("Publish revision 1") and tab.count(css("[type=radio]")) == 0
  })
}

test "the procedure opens at the current revision, with a way to the coming one" {
  play(() => {
    tab = in_sao_paulo(factory_expecting(at_78).ana.client, "/procedures")
    expect words_in(tab, "tbody .badge") == ["Rev. 2 from Mar 8, 2027, 6:00 AM"]
    tab.click("Mixer")
    expect tab.texts(css(".step-text"))[1] == "Aqueça a 70 °C"
    tab.click("Open revision 2")
    expect tab.texts(css(".step-text"))[1] == "Aqueça a 78 °C"
    expect words_in(tab, ".coming-notice p") == [announced]
  })
}

test "open screens show that a revision has taken effect" {
  play(() => {
    factory = factory_expecting(at_78)
    go_to(march(8, "05:59"))
    procedure = factory.ana.client.open_tab("/procedures/{factory.mixer}")
    board = factory.tina.open_tab("/")
    expect procedure.is_visible("Aqueça a 70 °C") and board.is_visible("2 of 3 cleared")
    scenarios.wait(time_until(march(8, "06:00")))
    expect becomes_true(5s, () => {
      procedure.is_visible("Aqueça a 78 °C") and board.is_visible("0 of 3 cleared")
    })

    expect procedure.count(css(".coming-notice")) == 0
  })
}

test "while a broken disk holds a revision up, every screen says so, and then it takes effect" {
  play(() => {
    factory = factory_expecting(at_78)
    go_to(march(8, "05:59"))
    scenarios.set_disk_fault(:full)
    scenarios.wait(2m)
    if each(true, false) {
      scenarios.kill()
      scenarios.start([])
    }

    tab = factory.ana.client.open_tab("/")
    expect tab.has_text(css(".alert.danger"), "The time has come for a revision of Mixer")
    scenarios.set_disk_fault(:ok)
    expect becomes_true(90s, () => tab.is_visible("Do not run") and tab.count(css(".alert")) == 0)
  })
}

test "after a reload, the review does what its choice shows" {
  play(() => {
    factory = staffed_factory()
    tab = factory.open_review(at_78)
    tab.click("Later, so that the crew can train first")
    tab.type("Date and time, in your zone", "2027-03-08T06:00")
    scenarios.wait(5s)
    tab.reload()
    expect tab.is_checked("Now") == not tab.is_visible("Date and time, in your zone")
  })
}

test "an operator reads of a coming revision in Portuguese" {
  play(() => {
    tab = in_sao_paulo(factory_expecting(at_78).ana.client, "/account")
    tab.click("Português")
    tab.click("Meus postos")
    expect words_in(tab, ".ahead > *") == [
      "A revisão 2 está agendada. Ela entra em vigor em 8 de mar. de 2027, 06:00.",
      "Exige demonstração",
      "Abrir a revisão 2",
    ]
  })
}
