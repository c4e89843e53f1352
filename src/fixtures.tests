// The factory that most scenes start from, and what its people can do there.
import calls { ExportCall, Seen }
import test_tabs { BrowserTab }
import time
import server/scenarios { TestClient, move_clock, wait }
import ../share/standing { Standing }
import ./board
import ./crews
import ./drafting { published_station, publishing_for, revise, write_draft }
import ./people { invited }
import ./posts { Post }
import ./procedures
import ./roles { Role }
import ./sign_offs
import ./training { Sheet }

// The mixer's first revision, and later ones that are named for how they differ from it.
pub const at_70: List<Str> = ["Pese a glicerina", "!Aqueça a 70 °C", "Misture por 10 min"]
pub const at_78: List<Str> = ["Pese a glicerina", "!Aqueça a 78 °C", "Misture por 10 min"]
pub const for_15: List<Str> = ["Pese a glicerina", "!Aqueça a 70 °C", "Misture por 15 min"]

pub const renumbered: List<Str> = [
  "1. Pese  a glicerina",
  "!2. Aqueça a 70°C",
  "3. Misture por 10 min",
]

pub type Member { pub id: Text, pub client: TestClient }

pub fn member(name: Str, role: Role = :operator) -> Member {
  (client, id) = invited(name, role)
  Member { id, client }
}

// Edu is an engineer, Tina is a trainer, and the other three are operators.
pub type Factory {
  pub edu: TestClient,
  pub tina: TestClient,
  pub ana: Member,
  pub bia: Member,
  pub caio: Member,
  pub mixer: Text,
}

// ## Where a scene can start

// Ana is the mixer's whole crew, and isn't trained.
pub fn small_factory() -> Factory {
  (edu, tina) = (invited("edu", :engineer).0, invited("tina", :trainer).0)
  (ana, bia, caio) = (member("ana"), member("bia"), member("caio"))
  mixer = published_station(edu, "Mixer", at_70)
  tina.send(Server.crews.assign(mixer, [ana.id]))
  Factory { edu, tina, ana, bia, caio, mixer }
}

// Ana is the mixer's whole crew, and has learned revision 1.
pub fn trained_factory() -> Factory {
  factory = small_factory()
  factory.watch(factory.ana, 1)
  factory
}

// Ana is the mixer's whole crew, and has learned revision 2, which has these steps.
pub fn having_learned(texts: [Str]) -> Factory {
  factory = small_factory()
  revise(factory.edu, factory.mixer, texts)
  factory.watch(factory.ana, 2)
  factory
}

// All three are in the crew. Ana and Bia have learned revision 1, and Caio isn't trained.
pub fn staffed_factory() -> Factory {
  factory = trained_factory()
  factory.tina.send(Server.crews.assign(factory.mixer, [factory.bia.id, factory.caio.id]))
  factory.watch(factory.bia, 1)
  factory
}

// A staffed factory's standings, and what a critical change makes of them.
pub const as_today: Str = "qualified qualified untrained"
pub const both_suspended: Str = "suspended suspended untrained"

// A staffed factory, with revision 2 coming on 8 March at 06:00.
pub fn factory_expecting(texts: [Str]) -> Factory {
  factory = staffed_factory()
  factory.plan(factory.mixer, texts, march(8, "06:00"))
  factory
}

// ## What its people do

pub fn Factory.plan(self, station_id: Str, texts: [Str], at: Moment) {
  write_draft(@edu, station_id, texts)
  @edu.send(publishing_for(@edu, station_id, at))
}

pub fn Factory.open_editor(self) -> BrowserTab { @edu.open_tab("/procedures/{@mixer}/draft") }

// Saves a draft that has these steps, and opens its review.
pub fn Factory.open_review(self, draft: [Str]) -> BrowserTab {
  write_draft(@edu, @mixer, draft)
  @edu.open_tab("/procedures/{@mixer}/review")
}

pub fn Factory.open_lesson(self, viewer: TestClient, who: Member, revision: Int) -> BrowserTab {
  viewer.open_tab("/training/{who.id}/{@mixer}/{revision}")
}

pub fn Factory.sheet(self, who: Member, revision: Int) -> Seen<Sheet> {
  Seen.of(who.client.send(Server.training.lesson(who.id, @mixer, revision)).sheet)
}

// These two only make the call, so that it can be sent later, or by the wrong person.
pub fn Factory.demonstration(self, who: Member, revision: Int) -> ExportCall<()> {
  Server.sign_offs.record_demonstration(@sheet(who, revision), "")
}

pub fn Factory.reading(self, who: Member, revision: Int) -> ExportCall<()> {
  Server.sign_offs.confirm_reading(@sheet(who, revision))
}

pub fn Factory.watch(self, who: Member, revision: Int) { @tina.send(@demonstration(who, revision)) }

pub fn Factory.read(self, who: Member, revision: Int) { who.client.send(@reading(who, revision)) }

pub fn Factory.ask(self, who: Member, revision: Int) {
  who.client.send(Server.sign_offs.ask_for_trainer(@sheet(who, revision)))
}

pub fn Factory.revoke(self, who: Member, revision: Int) {
  @tina.send(Server.sign_offs.revoke(@sheet(who, revision), "Engano"))
}

// ## Where things stand

pub fn Factory.current(self) -> Int { @edu.send(Server.procedures.one(@mixer)).summary.revision }

// The board's posts, in order of name.
pub fn Factory.posts(self) -> List<Post> {
  posts = (@tina.send(Server.board.overview()) else panic("a trainer sees the board")).posts
  posts.sorted_by(post => post.person_name[..])
}

pub fn Factory.standings(self) -> Text {
  @posts().map(post => post.progress.standing.name).join(" ")
}

// Ana's standing on her own list, and the revision that she last learned, or 0.
pub fn Factory.progress(self) -> (Standing, Int) {
  progress = @ana.client.send(Server.training.mine()).posts[0].progress
  (progress.standing, progress.learned else 0)
}

// Each request that stands, as a name and a revision.
pub fn Factory.requests(self) -> List<Text> {
  var found = List<Text>()
  for post in @posts() {
    if post.asked_at is not none { found.push("{post.person_name} {post.progress.current}") }
    if post.ahead is some(ahead) and ahead.asked_at is not none {
      found.push("{post.person_name} {ahead.progress.current}")
    }
  }

  found
}

// ## The clock

// The times are São Paulo's, and a scene starts on 1 March.
pub fn march(day: Int, clock: Str) -> Moment {
  time.parse("2027-03-{day.zero_pad(2)}T{clock}:00-03:00") else panic("that's a time")
}

pub fn time_until(moment: Moment) -> Duration { moment - Moment.from_ms(scenarios.checkpoint().at) }

// The clock jumps most of the way, so that the last seconds pass as they really would.
pub fn go_to(moment: Moment) {
  move_clock(time_until(moment) - 5s)
  wait(time_until(moment) + 50ms)
}
