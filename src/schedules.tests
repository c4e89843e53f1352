// Revisions that are published for later. The times are São Paulo's, and a scene starts on 1 March.
import calls { ExportCall, Seen }
import time
import server/scenarios { TestClient, becomes_true, kill, move_clock, start, wait }
import ./board
import ./crews
import ./drafting { published_station, publishing, write_draft }
import ./fixtures { at_70, at_78, for_15 }
import ./main { play }
import ./people { invited }
import ./posts { Post }
import ./procedures
import ./sign_offs
import ./stations { StationDetails }
import ./training { Sheet }
import ./roles

with scenarios

pub fn march(day: Int, clock: Str) -> Moment {
  time.parse("2027-03-{day.zero_pad(2)}T{clock}:00-03:00") else panic("that's a time")
}

pub fn time_until(moment: Moment) -> Duration { moment - Moment.from_ms(scenarios.checkpoint().at) }

// The clock jumps most of the way, so that the last seconds pass as they really would.
pub fn go_to(moment: Moment) {
  move_clock(time_until(moment) - 5s)
  wait(time_until(moment) + 50ms)
}

pub type Member { pub id: Text, pub client: TestClient }

// Edu is an engineer and Tina is a trainer. Ana and Bia know revision 1, and Caio isn't trained.
pub type Line {
  pub edu: TestClient,
  pub tina: TestClient,
  pub ana: Member,
  pub bia: Member,
  pub caio: Member,
  pub mixer: Text,
}

pub fn member(name: Str, role: roles.Role = :operator) -> Member {
  (client, id) = invited(name, role)
  Member { id, client }
}

pub fn mixer_line() -> Line {
  (edu, tina) = (invited("edu", :engineer).0, invited("tina", :trainer).0)
  mixer = published_station(edu, "Mixer", at_70)
  line = Line { edu, tina, ana: member("ana"), bia: member("bia"), caio: member("caio"), mixer }
  line.tina.send(Server.crews.assign(mixer, [line.ana.id, line.bia.id, line.caio.id]))
  line.watch(line.ana, 1)
  line.watch(line.bia, 1)
  line
}

// The same line, with revision 2 coming on 8 March at 06:00.
pub fn line_expecting(texts: [Str]) -> Line {
  line = mixer_line()
  line.plan(line.mixer, texts, march(8, "06:00"))
  line
}

pub fn publishing_for(engineer: TestClient, station_id: Str, at: Moment) -> ExportCall<()> {
  proposal = engineer.send(Server.drafting.open(station_id)).proposal
  Server.drafting.publish_for_later(Seen.of(proposal), at)
}

pub fn Line.plan(self, station_id: Str, texts: [Str], at: Moment) {
  write_draft(@edu, station_id, texts)
  @edu.send(publishing_for(@edu, station_id, at))
}

pub fn Line.sheet(self, who: Member, revision: Int) -> Seen<Sheet> {
  Seen.of(@tina.send(Server.training.lesson(who.id, @mixer, revision)).sheet)
}

pub fn Line.watch(self, who: Member, revision: Int) {
  @tina.send(Server.sign_offs.record_demonstration(@sheet(who, revision), ""))
}

pub fn Line.ask(self, who: Member, revision: Int) {
  who.client.send(Server.sign_offs.ask_for_trainer(@sheet(who, revision)))
}

// Each request that stands, as a name and a revision.
pub fn Line.requests(self) -> List<Text> {
  var found = List<Text>()
  for post in @posts() {
    if post.asked_at is not none { found.push("{post.person_name} {post.progress.current}") }
    if post.ahead is some(ahead) and ahead.asked_at is not none {
      found.push("{post.person_name} {ahead.progress.current}")
    }
  }

  found
}

// Ana's, Bia's and Caio's, as the board has them.
pub fn Line.posts(self) -> List<Post> {
  posts = (@tina.send(Server.board.overview()) else panic("a trainer sees the board")).posts
  posts.sorted_by(post => post.person_name[..])
}

pub fn Line.standings(self) -> Text { @posts().map(post => post.progress.standing.name).join(" ") }

pub fn Line.current(self) -> Int { @edu.send(Server.procedures.one(@mixer)).summary.revision }

pub const as_today: Str = "qualified qualified untrained"
pub const both_suspended: Str = "suspended suspended untrained"

test "a revision that's published for later changes nothing until its time, and then does" {
  play(() => {
    line = line_expecting(at_78)
    expect line.standings() == as_today and line.current() == 1
    go_to(march(8, "05:59"))
    expect line.standings() == as_today and line.current() == 1
    go_to(march(8, "06:00"))
    expect line.standings() == both_suspended and line.current() == 2
  })
}

test "the first answer after a restart has what took effect while the server was off" {
  play(() => {
    line = line_expecting(at_78)
    go_to(march(8, "05:00"))
    kill()
    wait(2h)
    start([])
    expect line.standings() == both_suspended
  })
}

test "setting the clock back doesn't undo a revision that has taken effect" {
  play(() => {
    line = line_expecting(at_78)
    go_to(march(8, "06:00"))
    move_clock(-1h)
    kill()
    start([])
    expect line.standings() == both_suspended
  })
}

test "a time that has passed is refused, and so is a first revision for later" {
  play(() => {
    Line { edu, .. } = line_expecting(at_78)
    capper = edu.send(Server.stations.add(StationDetails { code: "C", name: "Capper", area: "A" }))
    write_draft(edu, capper, ["Tampe"])
    expect edu.send(publishing_for(edu, capper, march(8, "06:00"))) fails e
      and e.message == "A station's first revision takes effect at once."
    edu.send(publishing(edu, capper))

    write_draft(edu, capper, ["Tampe", "Limpe"])
    before = edu.send(Server.drafting.open(capper))
    expect edu.send(publishing_for(edu, capper, march(1, "06:00"))) fails e
      and e.message.contains("has passed")
    expect edu.send(Server.drafting.open(capper)) == before and before.proposal.number == 2
  })
}

test "a draft can't be written or published while a revision is coming, and can afterward" {
  play(() => {
    line = line_expecting(at_78)
    Line { edu, mixer, .. } = line
    expect write_draft(edu, mixer, for_15) fails e and e.message.contains("is coming")
    expect edu.send(
      each(publishing(edu, mixer), publishing_for(edu, mixer, march(9, "06:00")))
    ) fails e and e.message.contains("is coming")
    expect not edu.send(Server.procedures.one(mixer)).summary.has_draft

    go_to(march(8, "06:00"))
    drafting.revise(edu, mixer, for_15)
    expect line.current() == 3
  })
}

test "the furthest time that can be sent is kept like any other" {
  play(() => {
    line = mixer_line()
    line.plan(line.mixer, at_78, time.parse("9999-12-31T23:59:59.999Z") else panic("that's a time"))
    kill()
    start([])
    wait(1m)
    expect line.standings() == as_today
  })
}
