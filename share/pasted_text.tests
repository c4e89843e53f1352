import ./steps { Gap, Symbol, symbols }

// The steps that the editor takes from pasted text.
pub fn from_pasted(pasted: Str, published: [Step] = []) -> List<Text> {
  texts_of(pasted_lines(pasted, published))
}

test "a pasted line is only ever cut in two, whatever is in it" (
  lines: List<(Text, List<(Gap, Symbol)>)>,
) {
  pasted = lines
    .map(((rest, pieces)) => pieces.map(((gap, it)) => "{gap.text}{symbols[it]}").join("") + rest)
    .join("\n")
  found = pasted_lines(pasted, [])
  expect found.map(line => line.dropped + line.text).join(" ") == steps.single_spaced(pasted)
  expect found.all(line => tidy(line.text) == line.text)
}

test "a second label is struck out too, since publishing would drop it" {
  expect pasted_lines("1 Passo 4: Pese\n2 Passo 5:", []) == [
    PastedLine { dropped: "1 Passo 4: ", text: "Pese" },
    PastedLine { dropped: "2 Passo 5:", text: "" },
  ]
}

test "a pasted list loses its numbers and its blank lines" {
  pasted = each(
    "1. Weigh\r\n\r\n2. Mix\r\n3. Pour\r\n",
    "10\tWeigh\n20\tMix\n30\tPour",
    "1-Weigh\n2-Mix\n3-Pour",
    "4.9 Weigh\n4.10 Mix\n5.1 Pour",
    "  Weigh\nMix\nPour",
  )
  expect from_pasted(pasted) == ["Weigh", "Mix", "Pour"]
}

expect from_pasted("5 kg of wax\nMix\n7 L of oil") == ["5 kg of wax", "Mix", "7 L of oil"]
expect from_pasted("5 kg of wax\n2 L of oil") == ["5 kg of wax", "2 L of oil"]
expect from_pasted("2 kg of wax\n5 L of oil") == ["2 kg of wax", "5 L of oil"]
expect from_pasted("5 Drums\n2 Cases") == ["5 Drums", "2 Cases"]
expect from_pasted("5 kg of wax") == ["5 kg of wax"]
expect from_pasted(" \n").is_empty()

test "pasted quantities that count upward with a gap are kept" {
  lines: List<Text> = ["2.5 Kg de cera", "Misture", "3.5 Kg de óleo"]
  expect from_pasted(lines.join("\n")) == lines
}

expect from_pasted("1. 500 RPM por 5 min\n2. 800 RPM por 10 min")
  == ["500 RPM por 5 min", "800 RPM por 10 min"]

// A bullet isn't a number, so the one after it may still be a label.
const numbered_labels: List<Text> = ["#. ", "#) ", "(#) ", "5.#. ", "Passo #: ", "#º) ", "• #.\t"]

test "a pasted line with a label loses no other number" (quantities: List<(u8, u8)>) {
  for amounts in [quantities, quantities.sorted()] {
    for form in ["# RPM por 5 min", "#.% Partes de cera", "#-fenoxietanol", "#.% kg de óleo"] {
      texts = amounts.map(((whole, part)) => form.replace("#", "{whole}").replace("%", "{part}"))
      for label in numbered_labels {
        lines = List.filled_by(texts.size, at => label.replace("#", "{at + 1}") + texts[at])
        expect from_pasted(lines.join("\n")) == texts
      }
    }
  }
}

// How a document's numbering goes on to its next line.
pub type Advance = next | deeper | shallower | new_section

// A line with no number of its own, though it may begin with a quantity.
pub table Aside | text: Str {
  note          | "Nota: use a balança 2"
  wax           | "1.1 Kg de cera"
  water         | "1.2 Litros de água"
  oil           | "2.1 kg de óleo"
  drum          | "0.75 Tambor de base"
  bottle        | "1 Frasco vai ao laboratório"
}

pub table Ending | text: Str {
  space          | " "
  tab            | "\t"
  hyphen         | "-"
  dot            | ". "
  dash           | " – "
}

// Returns a document's text, and the steps in it.
pub fn document(
  section: u8,
  moves: [(Advance, Ending)],
  asides: [List<Aside>],
) -> (Text, List<Text>) {
  var number: List<Int> = [Int(section) + 1, 1]
  var pasted = "{number[0]}.1 Pese", expected: List<Text> = ["Pese"]
  for at, (advance, ending) in moves {
    for aside in asides.get(at) else [] {
      pasted.add("\n{aside.text}")
      expected.push(aside.text)
    }

    if advance is :shallower { number.truncate(2) }
    match advance {
      :next | :shallower => number[number.size - 1] += 1
      :deeper => number.push(1)
      :new_section => number = [number[0] + 1, 1]
    }

    pasted.add("\n{number.map(part => "{part}").join(".")}{ending.text}Aqueça a {at} °C")
    expected.push("Aqueça a {at} °C")
  }

  (pasted, expected)
}

test "a pasted outline loses all of its numbers, and nothing else" (
  section: u8,
  last: (Advance, Ending),
  others: List<(Advance, Ending)>,
  asides: List<List<Aside>>,
) {
  (pasted, expected) = document(section, others + [last], asides)
  expect from_pasted(pasted) == expected
}

type SubSteps = Int where 0 <= it <= 3

test "a pasted outline with headings loses its numbers, however many steps each heading has" (
  first: u8,
  sections: List<(SubSteps, Aside?)>,
) {
  for form in ["#. ", "#) ", "# - "] {
    var pasted = List<Text>(), expected = List<Text>()
    for at, (count, aside) in sections {
      section = "{first + at + 1}"
      pasted.push(form.replace("#", section) + "Prepare")
      expected.push("Prepare")
      if aside is some(line) {
        pasted.push(line.text)
        expected.push(line.text)
      }

      for part in 1..=count {
        pasted.push("{section}.{part} Pese {part} kg")
        expected.push("Pese {part} kg")
      }
    }

    expect from_pasted(pasted.join("\n")) == expected
  }
}

test from_pasted {
  "1.1 Pese\n2 Envase\n2.1 Encha"                => ["Pese", "Envase", "Encha"]
  "5.1 Pese\nNota"                               => ["5.1 Pese", "Nota"]
  "5.1 Pese\nNota\n5.3 Aqueça"                   => ["5.1 Pese", "Nota", "5.3 Aqueça"]
  "5.1 Pese\nNota\n6.2 Aqueça"                   => ["5.1 Pese", "Nota", "6.2 Aqueça"]
  "2.5 Partes\nMisture\n2.5 Partes"              => ["2.5 Partes", "Misture", "2.5 Partes"]
  "1 Tambor\nMisture\n2 Caixas"                  => ["1 Tambor", "Misture", "2 Caixas"]
  "2.5 Kg de cera\n2.6 Kg de óleo"               => ["2.5 Kg de cera", "2.6 Kg de óleo"]
  "1) 2.5 Partes\n2) Misture\n3) 2.6 Partes"     => ["2.5 Partes", "Misture", "2.6 Partes"]
  "• 5.9 Pese\nNota\n• 5.10 Aqueça"              => ["Pese", "Nota", "Aqueça"]
  "5.5 Partes\n5.1 Pese\n5.2 Aqueça\n6.1 Envase" => ["5.5 Partes", "Pese", "Aqueça", "Envase"]
  "2. Pese\n2.5 Partes\n3. Encha\n12 Frascos"    => ["Pese", "2.5 Partes", "Encha", "12 Frascos"]
  "1. Pese\n2. Misture\n1.1 Partes"              => ["Pese", "Misture", "1.1 Partes"]
  "1. Prepare\n0.75 Tambor\n1.1 Pese"            => ["Prepare", "0.75 Tambor", "Pese"]
  "0.1 Leia\nNota\n0.2 Assine\n1.1 Pese"         => ["Leia", "Nota", "Assine", "Pese"]
  "5.1 A\n5.2 B\nNota\n7.4 C\n7.5 D"             => ["A", "B", "Nota", "C", "D"]
}
