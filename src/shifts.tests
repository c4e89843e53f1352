// Recording a whole shift's demonstrations at once, as the server sees it.
import calls { Edit, ExportCall, Seen }
import tasks
import server/scenarios { kill, start }
import ./account { signed_in }
import ./crews
import ./drafting { published_station, revise }
import ./fixtures { Factory, Member, at_70, at_78, for_15, go_to, march, member }
import ./main { play }
import ./people { invited }
import ./plans { withdrawing }
import ./sign_offs
import ./training { Classmate, SharedLesson, Trainee }
import ./roles

with scenarios

// Ana, Bia and Caio have learned revision 2, and Davi revision 1. Eva has never been trained, and
// Fabi's qualification was revoked. Revision 3 is coming, with a critical change, and Caio has
// asked for a trainer for it.
pub type Crew { pub factory: Factory, pub davi: Member, pub eva: Member, pub fabi: Member }

pub fn crew_of_six() -> Crew {
  (edu, tina) = (invited("edu", :engineer).0, invited("tina", :trainer).0)
  mixer = published_station(edu, "Mixer", for_15)

  // Their ids go by when they were invited, so these aren't in order of name.
  (fabi, eva, davi) = (member("fabi"), member("eva"), member("davi"))
  (caio, ana, bia) = (member("caio"), member("ana"), member("bia"))
  factory = Factory { edu, tina, ana, bia, caio, mixer }
  tina.send(Server.crews.assign(mixer, [ana.id, bia.id, caio.id, davi.id, eva.id, fabi.id]))
  factory.watch(davi, 1)
  revise(edu, mixer, at_70)
  for who in [ana, bia, caio, fabi] { factory.watch(who, 2) }
  factory.revoke(fabi, 2)
  factory.plan(mixer, at_78, march(8, "06:00"))
  factory.ask(caio, 3)
  Crew { factory, davi, eva, fabi }
}

fn shared_lesson(factory: Factory, revision: Int, learned: Int?) -> SharedLesson {
  SharedLesson { station_id: factory.mixer, revision, learned }
}

fn classmates_of(factory: Factory, revision: Int, learned: Int?) -> List<Classmate> {
  factory.tina.send(Server.training.classmates(shared_lesson(factory, revision, learned)))
}

// A "!" marks someone who has asked for a trainer.
fn names_of(factory: Factory, revision: Int, learned: Int?) -> Text {
  classmates_of(factory, revision, learned)
    .map(it => "{it.trainee.name}{if it.has_asked { "!" } else { "" }}")
    .join(" ")
}

test "people have the same lesson if they need a demonstration, and have learned the same" {
  play(() => {
    Crew { factory, eva, .. } = crew_of_six()
    factory.ask(eva, 2)
    expect names_of(factory, 3, 2) == "ana bia caio!" and names_of(factory, 3, 1) == "davi"
    expect names_of(factory, 2, none) == "eva! fabi" and names_of(factory, 3, none) == "eva fabi"

    // Davi only has to read revision 2, and there's no revision 4.
    expect names_of(factory, 2, 1) == ""
      and names_of(factory, 2, 2) == ""
      and names_of(factory, 4, none) == ""
  })
}

test "a sign-off ahead doesn't change today's lesson, and one for today changes the lesson ahead" {
  play(() => {
    Crew { factory, eva, fabi, .. } = crew_of_six()
    factory.watch(eva, 3)
    expect names_of(factory, 2, none) == "eva fabi" and names_of(factory, 3, none) == "fabi"
    factory.watch(fabi, 2)
    expect names_of(factory, 2, none) == "eva" and names_of(factory, 3, 2) == "ana bia caio! fabi"
  })
}

test "the list leaves out the trainer, those who have left the crew, and other stations' crews" {
  play(() => {
    Crew { factory, eva, fabi, .. } = crew_of_six()
    (tom, gil) = (member("tom", :trainer), member("gil"))
    factory.tina.send(Server.crews.assign(factory.mixer, [tom.id]))
    factory.tina.send(Server.crews.assign(published_station(factory.edu, "Pump", at_70), [
      gil.id,
      tom.id,
    ]))
    expect names_of(factory, 2, none) == "eva fabi tom"
    toms = tom.client.send(Server.training.classmates(shared_lesson(factory, 2, none)))
    expect toms.map(it => it.trainee.name) == ["eva", "fabi"]

    factory.tina.send(Server.crews.unassign(factory.mixer, eva.id))
    signed_in("admin").send(Server.people.set_disabled(fabi.id, true))
    expect names_of(factory, 2, none) == "tom"
  })
}

test "names are put in order whatever their accents and capitals" {
  play(() => {
    Crew { factory, eva, fabi, .. } = crew_of_six()
    admin = signed_in("admin")
    _ = admin.send(Server.people.rename(eva.id, Edit.of("eva", "Zélia")))
    _ = admin.send(Server.people.rename(fabi.id, Edit.of("fabi", "Érica")))
    factory.tina.send(Server.crews.assign(factory.mixer, [member("gil").id]))
    expect names_of(factory, 2, none) == "Érica gil Zélia"
  })
}

fn trainees_of(factory: Factory, revision: Int, learned: Int?) -> List<Trainee> {
  classmates_of(factory, revision, learned).map(it => it.trainee)
}

// This is for everyone who has the lesson now.
fn recording(factory: Factory, revision: Int, learned: Int?) -> ExportCall<()> {
  watched = trainees_of(factory, revision, learned)
  Server.sign_offs.record_demonstrations(
    shared_lesson(factory, revision, learned),
    watched,
    "Turno da manhã",
  )
}

// The name on each entry for this revision, in order of name.
pub fn signed(factory: Factory, revision: Int) -> Text {
  entries =
    factory.tina.send(Server.training.all_records()).filter(entry => entry.revision == revision)
  entries.map(entry => entry.person).sorted().join(" ")
}

pub fn refusal_of(names: Str) -> Text {
  "Nothing was saved, because {names} can no longer be recorded. Untick them and try again."
}

test "each person gets an ordinary entry, all at one time, and their requests end" {
  play(() => {
    factory = crew_of_six().factory
    (standings, before) = (factory.standings(), factory.tina.send(Server.training.all_records()))
    factory.tina.send(recording(factory, 3, 2))
    records = factory.tina.send(Server.training.all_records())
    expect signed(factory, 3) == "ana bia caio" and records[3..] == before
    for entry in records[..3] {
      expect (entry.kind, entry.revision, entry.signer, entry.note, entry.signed_at)
        == (:demonstration, 3, "tina", "Turno da manhã", records[0].signed_at)
    }

    expect factory.requests().is_empty() and factory.standings() == standings
    go_to(march(8, "06:00"))
    expect factory.standings() == "qualified qualified qualified suspended untrained untrained"
  })
}

test "only a trainer or an admin records several, and never with themselves among them" {
  play(() => {
    role = each(roles.Role.all)
    (factory, tom) = (crew_of_six().factory, member("tom", role))
    may_train = role is :trainer | :admin
    expect tom.client.post_call(recording(factory, 3, 2)).status()
      == if may_train { 200 } else { 403 }
    expect signed(factory, 3) == if may_train { "ana bia caio" } else { "" }

    factory.tina.send(Server.crews.assign(factory.mixer, [tom.id]))
    before = signed(factory, 2)
    expect tom.client.send(recording(factory, 2, none)) fails e and e.kind is :forbidden
    expect signed(factory, 2) == before
  })
}

test "the refusal names everyone who can no longer be recorded, and nobody is" {
  play(() => {
    factory = crew_of_six().factory
    call = recording(factory, 3, 2)
    factory.watch(factory.ana, 3)
    factory.tina.send(Server.crews.unassign(factory.mixer, factory.caio.id))
    expect factory.tina.send(call) fails e and e.message == refusal_of("ana, caio")
    expect signed(factory, 3) == "ana"
  })
}

test "someone whose record has changed is refused, even if they still have the same lesson" {
  play(() => {
    Crew { factory, fabi, .. } = crew_of_six()
    call = recording(factory, 3, none)
    factory.watch(fabi, 3)
    factory.revoke(fabi, 3)
    expect factory.tina.send(call) fails e and e.message == refusal_of("fabi")
    factory.tina.send(recording(factory, 3, none))
    expect signed(factory, 3) == "eva fabi fabi fabi"
  })
}

test "someone whose invitation was withdrawn is still named" {
  play(() => {
    (factory, admin) = (crew_of_six().factory, signed_in("admin"))
    _ = admin.send(Server.people.invite("Gil", "gil@example.com", :operator))
    gil = admin.send(Server.people.list()).first_where(it => it.name == "Gil") else panic("invited")
    factory.tina.send(Server.crews.assign(factory.mixer, [gil.id]))
    call = recording(factory, 3, none)
    admin.send(Server.people.withdraw(gil.id))
    expect factory.tina.send(call) fails e and e.message == refusal_of("Gil")
  })
}

test "nobody is recorded twice, on another's lesson, or for what only needs reading" {
  play(() => {
    factory = crew_of_six().factory
    (ana, davi) = (trainees_of(factory, 3, 2)[0], trainees_of(factory, 3, 1)[0])
    before = factory.tina.send(Server.training.all_records())
    (shared, watched, message) = each<(SharedLesson, List<Trainee>, Text)>(
      (shared_lesson(factory, 3, 2), [ana, ana], "Each person can only be chosen once."),
      (shared_lesson(factory, 3, 2), [ana, davi], refusal_of("davi")),
      (shared_lesson(factory, 3, none), [ana, davi], refusal_of("ana, davi")),
      (shared_lesson(factory, 2, 1), [davi], refusal_of("davi")),
      (shared_lesson(factory, 4, 2), [ana], refusal_of("ana")),
    )
    expect factory.tina.send(Server.sign_offs.record_demonstrations(shared, watched, "")) fails e
      and e.message == message
    expect factory.tina.send(Server.training.all_records()) == before
  })
}

test "a recording counts for the revision that was shown, unless that has been withdrawn" {
  play(() => {
    factory = crew_of_six().factory
    (today, ahead) = (recording(factory, 2, none), recording(factory, 3, 2))
    factory.edu.send(withdrawing(factory, "Atraso"))
    expect factory.tina.send(ahead) fails e and e.message == "This revision has been withdrawn."
    revise(factory.edu, factory.mixer, at_78)
    factory.tina.send(today)
    expect factory.posts().map(post => post.progress.learned else 0) == [2, 2, 2, 1, 2, 2]
    expect signed(factory, 3) == "" and signed(factory, 4) == ""
  })
}

test "of two trainers who record overlapping shifts at once, one records all and the other none" {
  play(() => {
    (factory, tom) = (crew_of_six().factory, member("tom", :trainer))
    (shared, all) = (shared_lesson(factory, 3, 2), trainees_of(factory, 3, 2))
    racers = [
      (copy factory.tina, Server.sign_offs.record_demonstrations(shared, all[..2], "")),
      (copy tom.client, Server.sign_offs.record_demonstrations(shared, all[1..], "")),
    ]

    statuses =
      simulate(only: [], () => tasks.map(racers, ((user, call)) => user.post_call(call).status()))
    expect statuses.sorted() == [200, 400]
    expect signed(factory, 3) == if statuses[0] == 200 { "ana bia" } else { "bia caio" }
  })
}

test "a shift is saved whole and once, through crashes, disk failures and a restart" {
  set_time_limit(2m)
  play(() => {
    factory = crew_of_six().factory
    (call, same_try) = (recording(factory, 3, 2), factory.tina.with_header("idempotency-key", "k1"))
    _ = simulate(() => same_try.post_call(call))
    expect signed(factory, 3)[..] is "" | "ana bia caio"
    same_try.send(call)
    kill()
    start([])
    expect signed(factory, 3) == "ana bia caio"
  })
}

// ## Two stations with one history, where a shift is recorded at once and one at a time

// With `is_ahead`, an event is for revision 3, and otherwise for revision 2.
type Deed = watch | read | ask | revoke | leave | join
data Event { person: u8, deed: Deed, is_ahead: Bool }
type History = List<Event> where it.size <= 8
type Interruptions = List<Event> where it.size <= 2

// What becomes of revision 3 while the trainer's form is open.
type Fate = stays | takes_effect | is_withdrawn

test "recording several at once is like recording each in turn, or else changes nothing" (
  history: History,
  is_ahead: Bool,
  lesson_of: u8,
  left_out: u8,
  meanwhile: Interruptions,
  fate: Fate,
) {
  set_time_limit(2m)
  play(() => {
    (together, in_turn, crew) = twin_mixers()
    for event in history { happen([together, in_turn], crew, event) }
    revision = if is_ahead { 3 } else { 2 }
    lessons = crew.map(who => {
      together.tina.send(Server.training.lesson(who.id, together.mixer, revision))
    })

    // Each person's own lesson says whether they should be offered.
    learned = lessons[Int(lesson_of) % crew.size].learned
    alike =
      lessons.filter(it => it.is_assigned and it.due is :demonstration and it.learned == learned)
    offered = trainees_of(together, revision, learned)
    expect offered.map(it => shared_lesson(together, revision, learned).sheet_of(it))
      == alike.map(it => it.sheet)

    chosen = offered.filter(it => it.id != crew.get(Int(left_out) % 8)?.id)
    for event in meanwhile { happen([together, in_turn], crew, event) }
    if fate is :takes_effect { go_to(march(8, "06:00")) }
    if fate is :is_withdrawn {
      for factory in [together, in_turn] { factory.edu.send(withdrawing(factory, "Atraso")) }
    }

    before = outcome(together)
    call = Server.sign_offs.record_demonstrations(
      shared_lesson(together, revision, learned),
      chosen,
      "Ok",
    )
    is_accepted = together.tina.post_call(call).status() == 200
    statuses = chosen.map(it => {
      seen = Seen.of(shared_lesson(in_turn, revision, learned).sheet_of(it))
      in_turn.tina.post_call(Server.sign_offs.record_demonstration(seen, "Ok")).status()
    })

    if not chosen.is_empty() { expect is_accepted == statuses.all(status => status == 200) }
    expect outcome(together) == if is_accepted { outcome(in_turn) } else { before }
  })
}

// At each, Ana and Bia have learned revision 1, and Caio and Davi nothing. Revision 2 is current
// and changes an ordinary step, and revision 3 is coming and changes a critical one.
fn twin_mixers() -> (Factory, Factory, List<Member>) {
  (edu, tina) = (invited("edu", :engineer).0, invited("tina", :trainer).0)
  crew = ["ana", "bia", "caio", "davi"].map(name => member(name))
  twins = ["Mixer", "Twin"].map(name => {
    mixer = published_station(edu, name, for_15)
    factory = Factory { edu, tina, ana: crew[0], bia: crew[1], caio: crew[2], mixer }
    tina.send(Server.crews.assign(mixer, crew.map(who => who.id)))
    for who in crew[..2] { factory.watch(who, 1) }
    revise(edu, mixer, at_70)
    factory.plan(mixer, at_78, march(8, "06:00"))
    factory
  })

  (twins[0], twins[1], crew)
}

// Many events aren't due, and are refused at both stations.
fn happen(twins: [Factory], crew: [Member], event: Event) {
  who = crew[Int(event.person) % crew.size]
  for factory in twins {
    sheet = factory.sheet(who, if event.is_ahead { 3 } else { 2 })
    _ = match event.deed {
      :watch => factory.tina.post_call(Server.sign_offs.record_demonstration(sheet, ""))
      :read => who.client.post_call(Server.sign_offs.confirm_reading(sheet))
      :ask => who.client.post_call(Server.sign_offs.ask_for_trainer(sheet))
      :revoke => factory.tina.post_call(Server.sign_offs.revoke(sheet, "Engano"))
      :leave => factory.tina.post_call(Server.crews.unassign(factory.mixer, who.id))
      :join => factory.tina.post_call(Server.crews.assign(factory.mixer, [who.id]))
    }
  }
}

// A station's records, standings and requests, without their times.
fn outcome(factory: Factory) -> List<Text> {
  entries =
    factory.tina.send(Server.training.all_records()).filter(it => it.id.contains(factory.mixer))
  records = entries.map(it => {
    "{it.id.replace(factory.mixer, "")} {it.kind.name} {it.revision} {it.signer} {it.note}"
  })

  posts = factory.posts().filter(post => post.station_id == factory.mixer)
  records.sorted() + posts.map(post => {
    ahead = post.ahead.map(it => "{it.progress.standing.name} {it.asked_at is none}") else ""
    "{post.person_name} {post.progress.standing.name} {post.asked_at is none} {ahead}"
  })
}
