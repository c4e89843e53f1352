// Every row of the board, a crew or a record can be reached, while its table shrinks and grows.
import test_tabs { BrowserTab }
import server/scenarios { TestClient, becomes_true, wait }
import ./account { signed_in }
import ./board { column_of, people_listed }
import ./crews
import ./drafting { published_station }
import ./fixtures { small_factory }
import ./main { play }
import ./people
import ./sign_offs

with scenarios, test_tabs

// The admin and 25 operators, who are all in the mixer's crew. They're in order of name.
type Plant { admin: TestClient, mixer: Text, ids: List<Text>, names: List<Text> }

fn full_plant() -> Plant {
  admin = signed_in("admin")
  for number in 1..=25 {
    admin.send(Server.people.invite("P{number.zero_pad(2)}", "p{number}@example.com", :operator))
  }

  everyone = admin.send(Server.people.list()).sorted_by(person => Text(person.name))
  (mixer, ids) = (published_station(admin, "Mixer", ["Mix"]), everyone.map(person => person.id))
  admin.send(Server.crews.assign(mixer, ids))
  Plant { admin, mixer, ids, names: everyone.map(person => Text(person.name)) }
}

type Screen = board | crew

fn Plant.open(self, screen: Screen) -> BrowserTab {
  @admin.open_tab(if screen is :board { "/" } else { "/procedures/{@mixer}?tab=crew" })
}

test "going from 26 people to 25 leaves the buttons that lead to the other pages" {
  (screen, page) = (each(Screen.board, :crew), each(1, 3))
  play(() => {
    plant = full_plant()
    tab = plant.open(screen)
    tab.type("Rows per page", "10")
    tab.click("Page {page}")

    leaver = 10 * (page - 1) + 1
    match screen {
      :crew => tab.click("Take {plant.names[leaver]} off this station")
      :board => plant.admin.send(Server.people.set_disabled(plant.ids[leaver], true))
    }

    left = plant.names.filter(name => name != plant.names[leaver])
    expect becomes_true(10s, () => people_listed(tab) == left.chunks(10).get(page - 1))
    expect tab.is_visible(if page == 1 { "1–10 of 25" } else { "21–25 of 25" })
    for at, names in left.chunks(10) {
      tab.click("Page {at + 1}")
      expect people_listed(tab) == names
    }
  })
}

test "a table has its count if it has over 25 people, even in a search, and not if they all fit" {
  play(() => {
    plant = full_plant()
    tab = plant.open(:board)
    tab.type("Search", "P07")
    expect becomes_true(10s, () => people_listed(tab) == ["P07"])
      and tab.is_visible("Rows per page")
    plant.admin.send(Server.people.set_disabled(plant.ids[25], true))
    expect becomes_true(10s, () => not tab.is_visible("Rows per page"))
  })
}

test "a training record gets page buttons with its 26th entry, and page 2 has the oldest" {
  play(() => {
    factory = small_factory()
    sheet = factory.sheet(factory.ana, 1)
    factory.tina.send(Server.sign_offs.record_demonstration(sheet, "Luvas; touca"))
    for _ in 0..12 {
      factory.revoke(factory.ana, 1)
      factory.watch(factory.ana, 1)
    }

    tab = factory.tina.open_tab("/training/{factory.ana.id}")
    expect column_of(tab, 6).size == 25 and not tab.is_visible("Next page")
    factory.revoke(factory.ana, 1)
    expect becomes_true(10s, () => tab.is_visible("1–25 of 26"))
    tab.click("Page 2")
    expect column_of(tab, 6) == ["Luvas; touca"]
  })
}

type Headcount = Int where 1 <= it <= 26

table PageSize | text: Str {
  ten          | "10"
  usual        | "25"
  fifty        | "50"
}

// With `keep`, all but that many people are disabled, from another screen.
type Move = choose(PageSize) | next_page | keep(Headcount)
type Moves = List<Move> where it.size <= 4

fn can_click(tab: BrowserTab, label: Str) -> Bool {
  tab.is_visible(label) and not tab.is_disabled(label)
}

// Goes back to the first page, and then reads each in turn.
fn people_reached(tab: BrowserTab) -> List<Text> {
  while can_click(tab, "Previous page") { tab.click("Previous page") }
  var names = people_listed(tab)
  while can_click(tab, "Next page") {
    tab.click("Next page")
    names += people_listed(tab)
  }

  names
}

test "whatever the page, its size and who has left, paging reaches everyone once" (
  screen: Screen,
  first_size: PageSize,
  moves: Moves,
  last_count: Headcount,
) {
  play(() => {
    plant = full_plant()
    tab = plant.open(screen)
    var working = 26
    for move in [Move.choose(first_size)] + moves + [Move.keep(last_count)] {
      match move {
        :choose(size) => if tab.is_visible("Rows per page") { tab.type("Rows per page", size.text) }
        :next_page => if can_click(tab, "Next page") { tab.click("Next page") }
        :keep(count) => {
          for at in min(count, working)..max(count, working) {
            plant.admin.send(Server.people.set_disabled(plant.ids[at], count < working))
          }

          working = count
          wait(10s)
        }
      }
    }

    expect people_reached(tab) == plant.names[..working]
  })
}
