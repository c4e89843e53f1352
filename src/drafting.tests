import calls { ExportCall }
import tasks
import server/scenarios { TestClient }
import ../share/pairing { procedure }
import ./main { play }
import ./people { invited }
import ./stations

with scenarios

// In `texts`, a "!" in front marks a step as critical.
pub fn saving_draft(
  engineer: TestClient,
  station_id: Str,
  texts: [Str],
) -> ExportCall<ProcedureDraft> {
  was = proposal_of(engineer, station_id).draft
  Server.drafting.save(station_id, Edit.of(was, ProcedureDraft { steps: procedure(texts) }))
}

pub fn write_draft(engineer: TestClient, station_id: Str, texts: [Str]) {
  _ = engineer.send(saving_draft(engineer, station_id, texts))
}

pub fn revise(engineer: TestClient, station_id: Str, texts: [Str]) {
  write_draft(engineer, station_id, texts)
  engineer.send(publishing(engineer, station_id))
}

// Adds a station whose code is its name, publishes its first revision, and returns its id.
pub fn published_station(engineer: TestClient, name: Str, texts: [Str]) -> Text {
  id = engineer.send(Server.stations.add(StationDetails { code: name, name, area: "Line 1" }))
  revise(engineer, id, texts)
  id
}

fn proposal_of(engineer: TestClient, station_id: Str) -> Proposal {
  engineer.send(Server.drafting.open(station_id)).proposal
}

pub fn publishing(engineer: TestClient, station_id: Str) -> ExportCall<()> {
  Server.drafting.publish(Seen.of(proposal_of(engineer, station_id)))
}

pub fn publishing_for(engineer: TestClient, station_id: Str, at: Moment) -> ExportCall<()> {
  Server.drafting.publish_for_later(Seen.of(proposal_of(engineer, station_id)), at)
}

pub fn published_texts(engineer: TestClient, station_id: Str) -> List<Text> {
  published = engineer.send(Server.drafting.open(station_id)).published
  published.map(step => "{if step.is_critical { "!" } else { "" }}{step.text}")
}

test "a revision is published without its numbers, extra spaces or blank steps" {
  play(() => {
    (edu, _) = invited("edu", :engineer)
    mixer = published_station(edu, "Mixer", ["1.  Weigh   the wax", " ", "!2) Mix", "3."])
    expect published_texts(edu, mixer) == ["Weigh the wax", "!Mix"]
    expect edu.send(publishing(edu, mixer)) fails e and e.message == "There's no draft to publish."
  })
}

test "a procedure can't be empty or too long" {
  play(() => {
    (edu, _) = invited("edu", :engineer)
    mixer = published_station(edu, "Mixer", List<Str>.filled(100, "Mix"))
    expect revise(edu, mixer, [" "]) fails e and e.message == "A procedure needs at least one step."
    expect revise(edu, mixer, List<Str>.filled(101, "Mix")) fails e
      and e.message == "A procedure can have up to 100 steps."
    expect revise(edu, mixer, ["é".repeat(500), "é".repeat(501)]) fails e
      and e.message == "Step 2 is too long. Split it in two."
  })
}

test "a draft's limits go by the editor's numbers, which leave out blank rows" {
  play(() => {
    (edu, _) = invited("edu", :engineer)
    mixer = published_station(edu, "Mixer", ["Mix"])
    expect revise(edu, mixer, ["Mix", "", "3.", "é".repeat(501)]) fails e
      and e.message == "Step 2 is too long. Split it in two."
    expect revise(edu, mixer, [" ".repeat(501), "Mix"]) fails e
      and e.message == "A blank row is too long. Remove it."
    revise(edu, mixer, [""] + List<Str>.filled(100, "Mix"))
    expect published_texts(edu, mixer).size == 100
  })
}

test "a draft that has changed since it was reviewed isn't published, discarded or saved over" {
  play(() => {
    ((edu, _), (eva, _)) = (invited("edu", :engineer), invited("eva", :engineer))
    mixer = published_station(edu, "Mixer", ["Mix"])
    write_draft(edu, mixer, ["Mix", "Pour"])
    (reviewed, late_save) = (Seen.of(proposal_of(edu, mixer)), saving_draft(edu, mixer, ["Stir"]))
    write_draft(eva, mixer, ["Mix", "!Pour"])

    expect edu.send(Server.drafting.publish(reviewed)) fails e and e.code == "changed_elsewhere"
    expect edu.send(Server.drafting.discard(reviewed)) fails e and e.code == "changed_elsewhere"
    expect edu.send(late_save) fails e and e.code == "changed_elsewhere"
    expect published_texts(edu, mixer) == ["Mix"]
  })
}

test "two engineers who publish at once make one revision" {
  play(() => {
    ((edu, _), (eva, _)) = (invited("edu", :engineer), invited("eva", :engineer))
    mixer = published_station(edu, "Mixer", ["Mix"])
    write_draft(edu, mixer, ["Mix", "Pour"])
    call = publishing(edu, mixer)
    replies = tasks.map([copy edu, eva], engineer => engineer.post_call(call).status())
    expect replies.count(status => status < 300) == 1
    expect proposal_of(edu, mixer).number == 3
  })
}
