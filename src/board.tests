// The board and the trainers' list. The figures are worked out by hand from sample_data.stet.
import test_tabs { BrowserTab, css }
import server/scenarios { becomes_true, wait }
import ./account { signed_in }
import ./drafting { revise }
import ./fixtures { at_78, for_15, small_factory, trained_factory }
import ./main { play }
import ./people
import ./sample { sample_operator, with_sample }
import ./sign_offs

with scenarios, test_tabs

// Reads down one of a table's columns, which count from 1.
pub fn column_of(tab: BrowserTab, number: Int) -> List<Text> {
  tab.texts(css("tbody tr > :nth-child({number})"))
}

pub fn people_listed(tab: BrowserTab) -> List<Text> {
  tab.texts(css("tbody .person > :last-child"))
}

test "the board shows where everyone stands, and how well each station is covered" {
  play(() => {
    tab = signed_in("admin").open_tab("/")
    tab.click("Load a sample factory")
    tab.click("Load it")
    expect tab.texts(css(".totals dt")) == ["Up to date", "To read", "Not trained", "Suspended"]
    expect tab.texts(css(".total")) == ["14", "3", "2", "4"]
    expect tab.texts(css(".coverage"))
      == ["4 of 4 cleared", "2 of 5 cleared", "5 of 5 cleared", "4 of 5 cleared", "2 of 4 cleared"]
    expect people_listed(tab)[..3] == ["Admin", "Ana Paula Souza", "Bruno Carvalho"]
    expect column_of(tab, 3)
      == ["", "Suspended", "Up to date", "", "Suspended", "", "Not trained", "Up to date", ""]

    tab.type("Area", "Packing")
    expect tab.texts(css(".total")) == ["2", "0", "0", "2"]
    tab.click("Assign Bruno Carvalho to Case packer")
    tab.click("Bruno Carvalho, Case packer: Not trained")
    expect tab.is_visible("I watched Bruno Carvalho work this station by revision 2.")
  })
}

test "an open board shows at once that a revision has left a station with nobody" {
  play(() => {
    factory = trained_factory()
    tab = factory.edu.open_tab("/")
    expect tab.count(css(".alert")) == 0 and not tab.is_visible("Assign tina to Mixer")
    revise(factory.edu, factory.mixer, at_78)
    expect becomes_true(10s, () => tab.is_visible("Nobody is cleared to run Mixer."))
  })
}

test "trainers see those who have asked first, in turn, then the suspended, then the untrained" {
  play(() => {
    admin = with_sample()
    for name in ["joao", "diego"] {
      own = sample_operator(name).open_tab("/")
      own.click("Study the procedure")
      own.click("Ask for a trainer")
      wait(1m)
    }

    tab = admin.open_tab("/demonstrations")
    expect people_listed(tab) == [
      "João Pedro Lima", "Diego Nascimento", "Ana Paula Souza", "Diego Nascimento",
      "Érica Gonçalves", "Marcos Oliveira",
    ]
    expect column_of(tab, 2) == [
      "Emulsion mixer", "Labeler", "Emulsion mixer", "Emulsion mixer", "Case packer", "Case packer",
    ]
  })
}

test "the download has every sign-off, even of someone who has left" {
  play(() => {
    factory = trained_factory()
    revise(factory.edu, factory.mixer, for_15)
    factory.read(factory.ana, 2)
    signed_in("admin").send(Server.people.set_disabled(factory.ana.id, true))
    tab = factory.edu.open_tab("/")
    tab.click("Download the records")
    expect tab.downloads()[0].body.starts_with("\u{feff}")
    sheet = tab.downloads()[0].text()
    expect sheet.lines().map(line => line.cut_text(",2027-03-01T").0) == [
      "Person,Code,Station,Revision,Entry,Signed by,When,Remarks",
      "ana,Mixer,Mixer,2,Reading,ana",
      "ana,Mixer,Mixer,1,Demonstration,tina",
    ]
  })
}

test "a download in Portuguese is split by semicolons, and quotes remarks that have one" {
  play(() => {
    factory = small_factory()
    sheet = factory.sheet(factory.ana, 1)
    factory.tina.send(Server.sign_offs.record_demonstration(sheet, "Luvas; touca"))
    tab = factory.tina.open_tab("/?lang=pt")
    tab.click("Baixar os registros")
    rows = tab.downloads()[0].text().lines().map(row => Text(row))
    expect rows[0] == "Pessoa;Código;Posto;Revisão;Registro;Assinado por;Quando;Observações"
    expect rows.size == 2 and rows[1].ends_with(`;"Luvas; touca"`)
  })
}
