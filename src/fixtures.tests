// A small factory that most scenes start from.
import calls { ExportCall, Seen }
import server/scenarios { TestClient }
import ../share/standing { Standing }
import ./board
import ./crews
import ./drafting { published_station }
import ./people { invited }
import ./posts { Post }
import ./sign_offs
import ./training { Sheet }

// The mixer's first revision, and later ones that are named for how they differ from it.
pub const at_70: List<Str> = ["Pese a glicerina", "!Aqueça a 70 °C", "Misture por 10 min"]
pub const at_78: List<Str> = ["Pese a glicerina", "!Aqueça a 78 °C", "Misture por 10 min"]
pub const for_15: List<Str> = ["Pese a glicerina", "!Aqueça a 70 °C", "Misture por 15 min"]

pub const renumbered: List<Str> = [
  "1. Pese  a glicerina",
  "!2. Aqueça a 70°C",
  "3. Misture por 10 min",
]

// Edu is an engineer, Tina is a trainer, and Ana is an operator who is assigned to the mixer.
pub type Factory {
  pub edu: TestClient,
  pub tina: TestClient,
  pub tina_id: Text,
  pub ana: TestClient,
  pub ana_id: Text,
  pub mixer: Text,
}

pub fn small_factory() -> Factory {
  ((edu, _), (tina, tina_id), (ana, ana_id)) =
    (invited("edu", :engineer), invited("tina", :trainer), invited("ana"))
  mixer = published_station(edu, "Mixer", at_70)
  tina.send(Server.crews.assign(mixer, [ana_id]))
  Factory { edu, tina, tina_id, ana, ana_id, mixer }
}

pub fn Factory.posts(self) -> List<Post> {
  (@tina.send(Server.board.overview()) else panic("a trainer sees the board")).posts
}

pub fn Factory.sheet(self, revision: Int) -> Seen<Sheet> {
  Seen.of(@ana.send(Server.training.lesson(@ana_id, @mixer, revision)).sheet)
}

pub fn Factory.demonstration(self, revision: Int) -> ExportCall<()> {
  Server.sign_offs.record_demonstration(@sheet(revision), "")
}

pub fn Factory.reading(self, revision: Int) -> ExportCall<()> {
  Server.sign_offs.confirm_reading(@sheet(revision))
}

// Ana's standing at the mixer, and the revision that she last learned, or 0.
pub fn Factory.progress(self) -> (Standing, Int) {
  progress = @ana.send(Server.training.mine()).posts[0].progress
  (progress.standing, progress.learned else 0)
}

// A small factory in which Ana is qualified on revision 1.
pub fn trained_factory() -> Factory {
  factory = small_factory()
  factory.tina.send(factory.demonstration(1))
  factory
}
