// Recording a whole shift's demonstrations at once, as the server sees it.
import calls { Seen }
import server/scenarios
import ./account { signed_in }
import ./crews
import ./drafting { published_station, revise }
import ./main { play }
import ./people { invited }
import ./schedules { Line, Member, at_70, at_78, for_15, march, member }
import ./sign_offs
import ./training { Classmate, SharedLesson }

with scenarios

// Ana, Bia and Caio, who are in the `line`, have learned revision 2, and Davi revision 1. Eva has
// never been trained, and Fabi's qualification was revoked. Revision 3 is coming, with a critical
// change, and Caio has asked for a trainer for it.
pub type Crew { pub line: Line, pub davi: Member, pub eva: Member, pub fabi: Member }

pub fn crew_of_six() -> Crew {
  (edu, tina) = (invited("edu", :engineer).0, invited("tina", :trainer).0)
  mixer = published_station(edu, "Mixer", for_15)

  // Their ids go by when they were invited, so these aren't in order of name.
  (fabi, eva, davi) = (member("fabi"), member("eva"), member("davi"))
  line = Line { edu, tina, caio: member("caio"), ana: member("ana"), bia: member("bia"), mixer }
  ids = [line.ana.id, line.bia.id, line.caio.id, davi.id, eva.id, fabi.id]
  line.tina.send(Server.crews.assign(mixer, ids))
  line.watch(davi, 1)
  revise(line.edu, mixer, at_70)
  for who in [line.ana, line.bia, line.caio, fabi] { line.watch(who, 2) }
  line.tina.send(Server.sign_offs.revoke(line.sheet(fabi, 2), "Engano"))
  line.plan(mixer, at_78, march(8, "06:00"))
  line.ask(line.caio, 3)
  Crew { line, davi, eva, fabi }
}

fn Line.shared(self, revision: Int, learned: Int?) -> SharedLesson {
  SharedLesson { station_id: @mixer, revision, learned }
}

fn Line.classmates(self, revision: Int, learned: Int?) -> List<Classmate> {
  @tina.send(Server.training.classmates(@shared(revision, learned)))
}

// A "!" marks someone who has asked for a trainer.
fn Line.names(self, revision: Int, learned: Int?) -> Text {
  @classmates(revision, learned)
    .map(it => "{it.trainee.name}{if it.has_asked { "!" } else { "" }}")
    .join(" ")
}

test "people have the same lesson if they need a demonstration, and have learned the same" {
  play(() => {
    Crew { line, eva, .. } = crew_of_six()
    line.ask(eva, 2)
    expect line.names(3, 2) == "ana bia caio!" and line.names(3, 1) == "davi"
    expect line.names(2, none) == "eva! fabi" and line.names(3, none) == "eva fabi"

    // Davi only has to read revision 2, and there's no revision 4.
    expect line.names(2, 1) == "" and line.names(2, 2) == "" and line.names(4, none) == ""
  })
}

test "a sign-off ahead doesn't change today's lesson, and one for today changes the lesson ahead" {
  play(() => {
    Crew { line, eva, fabi, .. } = crew_of_six()
    line.watch(eva, 3)
    expect line.names(2, none) == "eva fabi" and line.names(3, none) == "fabi"
    line.watch(fabi, 2)
    expect line.names(2, none) == "eva" and line.names(3, 2) == "ana bia caio! fabi"
  })
}

test "the list leaves out the trainer, those who have left the crew, and other stations' crews" {
  play(() => {
    Crew { line, eva, fabi, .. } = crew_of_six()
    (tom, gil) = (member("tom", :trainer), member("gil"))
    line.tina.send(Server.crews.assign(line.mixer, [tom.id]))
    line.tina.send(Server.crews.assign(published_station(line.edu, "Pump", at_70), [
      gil.id,
      tom.id,
    ]))
    expect line.names(2, none) == "eva fabi tom"
    toms = tom.client.send(Server.training.classmates(line.shared(2, none)))
    expect toms.map(it => it.trainee.name) == ["eva", "fabi"]

    line.tina.send(Server.crews.unassign(line.mixer, eva.id))
    signed_in("admin").send(Server.people.set_disabled(fabi.id, true))
    expect line.names(2, none) == "tom"
  })
}

test "names are put in order whatever their accents and capitals" {
  play(() => {
    Crew { line, eva, fabi, .. } = crew_of_six()
    admin = signed_in("admin")
    _ = admin.send(Server.people.rename(eva.id, calls.Edit.of("eva", "Zélia")))
    _ = admin.send(Server.people.rename(fabi.id, calls.Edit.of("fabi", "Érica")))
    line.tina.send(Server.crews.assign(line.mixer, [member("gil").id]))
    expect line.names(2, none) == "Érica gil Zélia"
  })
}
