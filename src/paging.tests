// Everyone on the board or in a crew can be reached, while the table shrinks and grows.
import test_tabs { BrowserTab }
import server/scenarios { TestClient, becomes_true }
import ./account { signed_in }
import ./board { people_listed }
import ./crews
import ./drafting { published_station }
import ./main { play }
import ./people

with scenarios, test_tabs

// The admin and 25 operators, who are all in the mixer's crew. They're in order of name.
type Plant { admin: TestClient, mixer: Text, ids: List<Text>, names: List<Text> }

fn full_plant() -> Plant {
  admin = signed_in("admin")
  for number in 1..=25 {
    admin.send(Server.people.invite("P{number.zero_pad(2)}", "p{number}@example.com", :operator))
  }

  everyone = admin.send(Server.people.list()).sorted_by(person => Text(person.name))
  (mixer, ids) = (published_station(admin, "Mixer", ["Mix"]), everyone.map(person => person.id))
  admin.send(Server.crews.assign(mixer, ids))
  Plant { admin, mixer, ids, names: everyone.map(person => Text(person.name)) }
}

type Screen = board | crew

fn Plant.open(self, screen: Screen) -> BrowserTab {
  @admin.open_tab(if screen is :board { "/" } else { "/procedures/{@mixer}?tab=crew" })
}

test "going from 26 people to 25 leaves the buttons that lead to the other pages" {
  (screen, page) = (each(Screen.board, :crew), each(1, 3))
  play(() => {
    plant = full_plant()
    tab = plant.open(screen)
    tab.type("Rows per page", "10")
    tab.click("Page {page}")

    leaver = 10 * (page - 1) + 1
    match screen {
      :crew => tab.click("Take {plant.names[leaver]} off this station")
      :board => plant.admin.send(Server.people.set_disabled(plant.ids[leaver], true))
    }

    left = plant.names.filter(name => name != plant.names[leaver])
    expect becomes_true(10s, () => people_listed(tab) == left.chunks(10).get(page - 1))
    expect tab.is_visible(if page == 1 { "1–10 of 25" } else { "21–25 of 25" })
    for at, names in left.chunks(10) {
      tab.click("Page {at + 1}")
      expect people_listed(tab) == names
    }
  })
}
