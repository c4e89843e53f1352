import ./pairing { procedure }

const first = procedure(["Wear gloves", "!Heat to 70 °C"])

expect standing_of(none, procedure(["Sweep"])) is :untrained
expect standing_of(first, procedure(["1. Wear  gloves", "!2. Heat to 70°C"])) is :qualified
expect standing_of(first, procedure(["Wear blue gloves", "!Heat to 70 °C"])) is :to_read
expect standing_of(first, procedure(["Wear gloves", "!Heat to 80 °C"])) is :suspended

test "an ordinal costs nothing where it labels the step, but does where it's part of the wording" {
  relabeled = each("2º passo: Aqueça a 75 °C", "3ª etapa - Aqueça a 75 °C", "4º) Aqueça a 75 °C")
  expect standing_of(procedure(["!1º passo: Aqueça a 75 °C"]), procedure(["!{relabeled}"]))
    is :qualified
  expect standing_of(
    procedure(["!1º enxágue: use água quente"]),
    procedure(["!2º enxágue: use água quente"]),
  ) is :suspended
}

test "two ordinary revisions that add up to a critical change can't be read one at a time" {
  unmarked = procedure(["Wear gloves", "Heat to 70 °C"])
  hotter = procedure(["Wear gloves", "Heat to 80 °C"])
  expect standing_of(first, unmarked) is :to_read and standing_of(unmarked, hotter) is :to_read
  expect due_for(first, unmarked, hotter) is :current_revision
  expect due_for(first, hotter, hotter) is :demonstration
}

test "ordinary changes can still be confirmed after a critical revision has followed them" {
  blue = procedure(["Wear blue gloves", "!Heat to 70 °C"])
  expect due_for(first, blue, procedure(["Wear blue gloves", "!Heat to 80 °C"])) is :reading
}
