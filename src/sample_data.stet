// The sample factory, whose revisions show every kind of change between them. These procedures are
// made up, so don't make cosmetics by them.
import ./state { Note, StationDetails, UserName }

// `steps` has one on each line, and a "!" in front marks it as critical.
pub data SampleRevision { note: Note, steps: Text }
pub data SampleStation { details: StationDetails, revisions: List<SampleRevision> }

// `learned` has a character for each station: the revision that they know, 0 if they're new to it,
// or "-" if they aren't assigned.
pub data SampleOperator { name: UserName, email: Text, learned: Text }

pub const operators: List<SampleOperator> = [
  SampleOperator { name: "Ana Paula Souza", email: "ana.souza@example.com", learned: "211--" },
  SampleOperator { name: "Bruno Carvalho", email: "bruno@example.com", learned: "13---" },
  SampleOperator { name: "Camila Araújo", email: "camila@example.com", learned: "--222" },
  SampleOperator { name: "Diego Nascimento", email: "diego@example.com", learned: "22-0-" },
  SampleOperator { name: "Érica Gonçalves", email: "erica@example.com", learned: "--211" },
  SampleOperator { name: "João Pedro Lima", email: "joao@example.com", learned: "-01-2" },
  SampleOperator { name: "Luciana Tanaka", email: "luciana@example.com", learned: "2321-" },
  SampleOperator { name: "Marcos Oliveira", email: "marcos@example.com", learned: "---11" },
]

pub const stations: List<SampleStation> = [weighing, mixer, filler, labeler, case_packer]

const weighing = station(
  "POP-110",
  "Weighing booth",
  "Compounding",
  """
    Put on gloves, a hairnet and a dust mask.
    Check the balance with the 1 kg reference weight.
    !Match each raw material's lot number to the batch order.
    Weigh each material into its own clean container.
    Copy each weight into the paper logbook.
    Seal and label each container.
    """,
)
  .revised("The balance now prints its own tickets.", [
    ("Copy each weight into the paper logbook.\n", ""),
    (
      "label each container.",
      "label each container.\nStaple the printed tickets to the batch order.",
    ),
  ])

const mixer = station(
  "POP-120",
  "Emulsion mixer",
  "Compounding",
  """
    Check that the tank has its green “clean” tag.
    Note the start time on the batch record.
    Load the water phase and start the anchor at 20 rpm.
    !Heat both phases to 70 °C before combining them.
    Homogenize for 10 minutes at 2,800 rpm.
    Scrape the tank wall by hand.
    !Cool to below 40 °C before adding the preservative.
    Send a 100 g sample to the lab.
    """,
)
  .revised("The cupuaçu cream came out grainy, and the new anchor scrapes the wall itself.", [
    ("10 minutes", "15 minutes"),
    ("Scrape the tank wall by hand.\n", ""),
  ])
  .revised("The new supplier's butter melts at a higher temperature.", [
    ("70 °C", "78 °C"),
    ("Note the start time on the batch record.\n", ""),
    ("20 rpm.", "20 rpm.\nNote the start time on the batch record."),
    ("Send a", "!Check that the pH is between 5.0 and 5.5.\nSend a"),
  ])

const filler = station(
  "POP-210",
  "Bottle filler",
  "Filling",
  """
    !Clear the line of every bottle and label from the last batch.
    Spray the nozzles with 70% alcohol.
    Load empty bottles onto the turntable.
    Discard the first 6 bottles.
    !Weigh 5 bottles every 30 minutes, and stop if any is under 200 g.
    """,
)
  .revised("The longer hose holds more air at the start of a run.", [
    ("first 6 bottles.", "first 12 bottles.\nCheck that no bubbles are left in the hose."),
  ])

const labeler = station(
  "POP-220",
  "Labeler",
  "Filling",
  """
    1. Thread the label roll.
    !2. Check the printed lot and expiry date against the batch order.
    3. Set the label 12mm above the base.
    """,
).revised("Retyped in the new document template.", [("3. ", "30) "), ("12mm", "12 mm")])

const case_packer = station(
  "POP-310",
  "Case packer",
  "Packing",
  """
    Load flat cases into the magazine.
    Count 24 bottles in the first case.
    To clear a jam, open the side guard.
    !Lock out the power and bleed the air line.
    Stack cases no more than 5 high.
    """,
)
  .revised("After a near miss, the lockout now comes before the guard is opened.", [
    ("To clear a jam, open the side guard.\n", ""),
    ("air line.", "air line.\nTo clear a jam, open the side guard."),
  ])

fn station(code: state.Code, name: state.Title, area: state.Title, steps: Str) -> SampleStation {
  SampleStation {
    details: StationDetails { code, name, area },
    revisions: [SampleRevision { note: "", steps }],
  }
}

// Adds a revision, in which the first text of each pair is replaced by the second.
fn SampleStation.revised(self, note: Note, replacements: [(Str, Str)]) -> SampleStation {
  var steps = @revisions[@revisions.size - 1].steps
  for replacement in replacements { steps = steps.replace(replacement.0, replacement.1) }
  SampleStation { ..self, revisions: @revisions + [SampleRevision { note, steps }] }
}
