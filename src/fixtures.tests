// A small factory that most scenes start from.
import calls { ExportCall, Seen }
import server/scenarios { TestClient }
import ../share/standing { Standing }
import ./board
import ./crews
import ./drafting { published_station }
import ./people { invited }
import ./posts { Post }
import ./sign_offs
import ./training { Sheet }

// Edu is an engineer, Tina is a trainer, and Ana is an operator who is assigned to the mixer.
pub type Factory {
  pub edu: TestClient,
  pub tina: TestClient,
  pub tina_id: Text,
  pub ana: TestClient,
  pub ana_id: Text,
  pub mixer: Text,
}

pub fn small_factory() -> Factory {
  ((edu, _), (tina, tina_id), (ana, ana_id)) =
    (invited("edu", :engineer), invited("tina", :trainer), invited("ana"))
  mixer = published_station(edu, "Mixer", ["Wear gloves", "!Heat to 70 °C", "Mix for 10 min"])
  tina.send(Server.crews.assign(mixer, [ana_id]))
  Factory { edu, tina, tina_id, ana, ana_id, mixer }
}

pub fn Factory.posts(self) -> List<Post> {
  (@tina.send(Server.board.overview()) else panic("a trainer sees the board")).posts
}

// Later revisions of the mixer's procedure, named for how they differ from the first.
pub const as_at_first: List<Str> = ["1. Wear  gloves", "!2. Heat to 70°C", "3. Mix for 10 min"]
pub const mixed_longer: List<Str> = ["Wear gloves", "!Heat to 70 °C", "Mix for 15 min"]
pub const hotter: List<Str> = ["Wear gloves", "!Heat to 80 °C", "Mix for 10 min"]

pub fn Factory.sheet(self, revision: Int) -> Seen<Sheet> {
  Seen.of(@ana.send(Server.training.lesson(@ana_id, @mixer, revision)).sheet)
}

pub fn Factory.demonstration(self, revision: Int) -> ExportCall<()> {
  Server.sign_offs.record_demonstration(@sheet(revision), "")
}

pub fn Factory.reading(self, revision: Int) -> ExportCall<()> {
  Server.sign_offs.confirm_reading(@sheet(revision))
}

// Ana's standing at the mixer, and the revision that she last learned, or 0.
pub fn Factory.progress(self) -> (Standing, Int) {
  progress = @ana.send(Server.training.mine()).posts[0].progress
  (progress.standing, progress.learned else 0)
}

// A small factory in which Ana is qualified on revision 1.
pub fn trained_factory() -> Factory {
  factory = small_factory()
  factory.tina.send(factory.demonstration(1))
  factory
}
