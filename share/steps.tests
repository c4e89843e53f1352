const labels: List<Text> = [
  "", "1. ", "12) ", "(3) ", "b) ", "3.1. ", "4 . ", "Passo 3: ", "STEP 10 - ", "Etapa2. ", "• ",
  "1. 2. ",
]

test "a step's label isn't part of what it says" {
  text = each("Weigh the glycerin", "5 kg of glycerin go in first", "2.5 L of water")
  expect tidy("{each(labels)}{text}") == text
}

test "a label needs no space, and a dash or a colon ends one before a word" {
  expect tidy(each("1.Weigh", "1)Weigh", "3.1 - Weigh", "7: Weigh", "7 – Weigh")) == "Weigh"
}

test "a quantity at the start of a step is kept" {
  text = each(
    "2.5 kg of glycerin",
    "2 .5 kg of glycerin",
    "2,5 kg de glicerina",
    "10 - 15 minutes of mixing",
    "10-minute soak",
    "2-phenoxyethanol goes in last",
    "(B) goes into (A)",
    "1:10 is the dilution",
    "3 Bottles go to the lab",
    "1.000 frascos por caixa",
    "-5 °C is the limit",
    "Step 3 is repeated hourly",
    "(Optional) Rinse the tank",
  )
  expect tidy(text) == text
}

test "a name with a capital loses its number at the start of a step, and only there" {
  expect tidy(each("2-Propanol vai por último", "1. 2-Propanol vai por último"))
    == "Propanol vai por último"
  expect tidy("Junte o 2-Propanol") == "Junte o 2-Propanol"
}

test "a range at the start of a step is kept, whatever it's a range of" (first: u8, last: u8) {
  for noun in ["", "Passo ", "Passos ", "ETAPA ", "Step"] {
    for dash in ["-", "–", "—"] {
      for rest in [": use máscara", " - use máscara", " são repetidos", ".1 são repetidos", ""] {
        text = "{noun}{first}{dash}{last}{rest}"
        for label in labels { expect tidy("{label}{text}") == text }
      }
    }
  }
}

pub table Gap | text: Str {
  nothing     | ""
  space       | " "
  spaces      | "   "
  tab         | "\t"
  line        | "\r\n"
  no_break    | "\u{a0}"
  zero_width  | "\u{200b}"
}

test "no spacing and no number changes a wording" (gaps: List<Gap>, number: u16) {
  pieces = [
    "Aqueça", "a", "fase", "(", "A", ")", "até", "75", "°", "C", ",", "por", "10", "min", ".",
  ]
  var respaced = "{number}."
  for i, piece in pieces { respaced.add("{gaps.get(i)?.text else " "}{piece}") }
  expect wording(respaced) == wording("Aqueça a fase (A) até 75 °C, por 10 min.")
}

// In these, "#" stands for a number, and each "_" for any spacing.
const label_forms: List<Text> = [
  "#_-_", "#_–_", "#_—_", "#.#_-_", "#_:_", "#_._", "#_)_", "(_#_)_", "Passo_#_-_", "•_#_-_",
]

const sentences: List<Text> = ["Aqueça a 70 °C", "É preciso agitar", "A base vai primeiro", "Lave"]

fn spaced_out(form: Str, number: Int, gaps: [Gap]) -> Text {
  var text = ""
  for at, piece in form.replace("#", "{number}").split('_').list() {
    text.add("{piece}{if at < form.count("_") { gaps[at].text } else { "" }}")
  }

  text
}

test "a label before a sentence is dropped however it's spaced or numbered, typed or pasted" (
  number: u16,
  gaps: [Gap; 3],
) {
  for form in label_forms {
    for sentence in sentences {
      line = spaced_out(form, number, gaps) + sentence
      expect (line, tidy(line), wording(line)) == (line, sentence, wording(sentence))
      expect from_pasted("Nota\n{line.replace("\r\n", " ")}") == ["Nota", sentence]
    }
  }
}

test "before anything but a sentence, a number and a hyphen are a label only if they're spaced" (
  number: u16,
  gaps: [Gap; 2],
) {
  label = spaced_out("#_-_", number, gaps)
  is_spaced = gaps.any(gap => gap is not :nothing | :zero_width)
  for rest in ["minute soak", "aqueça", "L drum", "Kg de cera", "Litros, de água", "(A) e (B)"] {
    expect tidy(label + rest) == if is_spaced { rest } else { "{number}-{rest}" }
  }

  expect wording("{label}15 Minutos") == "{number}-15Minutos"
}

// The degree sign is often typed for "º".
const ordinal_endings: List<Text> = ["º", "ª", "°", ".º"]

test "no ordinal label changes a wording" (number: u16, gap: Gap) {
  for ending in ordinal_endings {
    for form in [")", "passo_:", "passo_-", "Etapa_:", "etapa_–", "PASSO_—"] {
      label = "{number}_{ending}_{form}_".replace("_", gap.text)
      for text in ["Aqueça a 75 °C", "5 kg de cera"] { expect tidy("{label}{text}") == text }
    }
  }
}

test "an ordinal in any other form is kept" (number: u16) {
  for ending in ordinal_endings {
    for form in [
      "# enxágue: use água",
      "# lote - pese",
      "# passo da bomba: abra",
      "(#) Incline",
      "# - Pese",
      "Repita o # passo: pese",
    ] {
      text = form.replace("#", "{number}{ending}")
      expect tidy(text) == text
    }
  }
}

test "publishing a step again leaves it as it is" (typed: Text) {
  expect tidy(tidy(typed)) == tidy(typed)
}

// Each of these could change a dose or its meaning, and some clean-up of text would lose it.
const symbols: List<Text> = [
  "0", "1", ",", ".", "-", "–", "/", ":", "(", ")", "%", "<", ">", "±", "°", "º", "µ", "m", "M",
  "ç", "c", "²", "½", "•", "!", "não", "passo",
]

type Symbol = Int where 0 <= it < symbols.size

// The comparison's claims all go by `wording`, so a slip there would hide a change from them too.
test "a wording keeps everything after the label but its spacing" (pieces: List<(Gap, Symbol)>) {
  typed = pieces.map(((gap, symbol)) => "{gap.text}{symbols[symbol]}").join("")
  kept = pieces.map(((_, symbol)) => symbols[symbol]).join("")
  for label in labels {
    expect wording("{label}Junte{typed}").replace(" ", "") == "Junte{kept}"
  }
}

test "publishing drops only blank steps, and keeps the others' order and marks" (
  typed: List<(Gap, Bool, Bool)>,
) {
  var draft = List<Step>(), expected = List<Step>()
  for id, (gap, is_blank, is_critical) in typed {
    text = if is_blank { "" } else { "Pese {id} kg" }
    draft.push(Step { id, text: "{id}){gap.text}{text}{gap.text}", is_critical })
    if not is_blank { expected.push(Step { id, text, is_critical }) }
  }

  expect tidy_all(draft) == expected
}

expect wording("Aquec\u{327}a") == wording("Aqueça")
expect wording("Fill 1 000 bottles") == wording("Fill 1000 bottles")
expect wording("Use 2 5 L drums") != wording("Use 25 L drums")
expect wording("2.5 kg of wax") != wording("3.5 kg of wax")
expect wording("Add 5 mL") != wording("Add 5 ML")

// The steps that the editor takes from pasted text.
pub fn from_pasted(pasted: Str, published: [Step] = []) -> List<Text> {
  texts_of(pasted_lines(pasted, published))
}

test "a pasted line is only ever cut in two, whatever is in it" (
  lines: List<(Text, List<(Gap, Symbol)>)>,
) {
  pasted = lines
    .map(((rest, pieces)) => pieces.map(((gap, it)) => "{gap.text}{symbols[it]}").join("") + rest)
    .join("\n")
  found = pasted_lines(pasted, [])
  expect found.map(line => line.dropped + line.text).join(" ") == words_of(pasted).join(" ")
  expect found.all(line => tidy(line.text) == line.text)
}

test "a second label is struck out too, since publishing would drop it" {
  expect pasted_lines("1 Passo 4: Pese\n2 Passo 5:", []) == [
    PastedLine { dropped: "1 Passo 4: ", text: "Pese" },
    PastedLine { dropped: "2 Passo 5:", text: "" },
  ]
}

test "a pasted list loses its numbers and its blank lines" {
  pasted = each(
    "1. Weigh\r\n\r\n2. Mix\r\n3. Pour\r\n",
    "10\tWeigh\n20\tMix\n30\tPour",
    "1-Weigh\n2-Mix\n3-Pour",
    "4.9 Weigh\n4.10 Mix\n5.1 Pour",
    "  Weigh\nMix\nPour",
  )
  expect from_pasted(pasted) == ["Weigh", "Mix", "Pour"]
}

expect from_pasted("5 kg of wax\nMix\n7 L of oil") == ["5 kg of wax", "Mix", "7 L of oil"]
expect from_pasted("5 kg of wax\n2 L of oil") == ["5 kg of wax", "2 L of oil"]
expect from_pasted("2 kg of wax\n5 L of oil") == ["2 kg of wax", "5 L of oil"]
expect from_pasted("5 Drums\n2 Cases") == ["5 Drums", "2 Cases"]
expect from_pasted("5 kg of wax") == ["5 kg of wax"]
expect from_pasted(" \n").is_empty()

test "pasted quantities that count upward with a gap are kept" {
  lines: List<Text> = ["2.5 Kg de cera", "Misture", "3.5 Kg de óleo"]
  expect from_pasted(lines.join("\n")) == lines
}

expect from_pasted("1. 500 RPM por 5 min\n2. 800 RPM por 10 min")
  == ["500 RPM por 5 min", "800 RPM por 10 min"]

// A bullet isn't a number, so the one after it may still be a label.
const numbered_labels: List<Text> = ["#. ", "#) ", "(#) ", "5.#. ", "Passo #: ", "#º) ", "• #.\t"]

test "a pasted line with a label loses no other number" (quantities: List<(u8, u8)>) {
  for amounts in [quantities, quantities.sorted()] {
    for form in ["# RPM por 5 min", "#.% Partes de cera", "#-fenoxietanol", "#.% kg de óleo"] {
      texts = amounts.map(((whole, part)) => form.replace("#", "{whole}").replace("%", "{part}"))
      for label in numbered_labels {
        lines = List.filled_by(texts.size, at => label.replace("#", "{at + 1}") + texts[at])
        expect from_pasted(lines.join("\n")) == texts
      }
    }
  }
}

// How a document's numbering goes on to its next line.
pub type Advance = next | deeper | shallower | new_section

// A line with no number of its own, though it may begin with a quantity.
pub table Aside | text: Str {
  note          | "Nota: use a balança 2"
  wax           | "1.1 Kg de cera"
  water         | "1.2 Litros de água"
  oil           | "2.1 kg de óleo"
  drum          | "0.75 Tambor de base"
  bottle        | "1 Frasco vai ao laboratório"
}

pub table Ending | text: Str {
  space          | " "
  tab            | "\t"
  hyphen         | "-"
  dot            | ". "
  dash           | " – "
}

// Returns a document's text, and the steps in it.
pub fn document(
  section: u8,
  moves: [(Advance, Ending)],
  asides: [List<Aside>],
) -> (Text, List<Text>) {
  var number: List<Int> = [Int(section) + 1, 1]
  var pasted = "{number[0]}.1 Pese", expected: List<Text> = ["Pese"]
  for at, (advance, ending) in moves {
    for aside in asides.get(at) else [] {
      pasted.add("\n{aside.text}")
      expected.push(aside.text)
    }

    if advance is :shallower { number.truncate(2) }
    match advance {
      :next | :shallower => number[number.size - 1] += 1
      :deeper => number.push(1)
      :new_section => number = [number[0] + 1, 1]
    }

    pasted.add("\n{number.map(part => "{part}").join(".")}{ending.text}Aqueça a {at} °C")
    expected.push("Aqueça a {at} °C")
  }

  (pasted, expected)
}

test "a pasted outline loses all of its numbers, and nothing else" (
  section: u8,
  last: (Advance, Ending),
  others: List<(Advance, Ending)>,
  asides: List<List<Aside>>,
) {
  (pasted, expected) = document(section, others + [last], asides)
  expect from_pasted(pasted) == expected
}

type SubSteps = Int where 0 <= it <= 3

test "a pasted outline with headings loses its numbers, however many steps each heading has" (
  first: u8,
  sections: List<(SubSteps, Aside?)>,
) {
  for form in ["#. ", "#) ", "# - "] {
    var pasted = List<Text>(), expected = List<Text>()
    for at, (count, aside) in sections {
      section = "{first + at + 1}"
      pasted.push(form.replace("#", section) + "Prepare")
      expected.push("Prepare")
      if aside is some(line) {
        pasted.push(line.text)
        expected.push(line.text)
      }

      for part in 1..=count {
        pasted.push("{section}.{part} Pese {part} kg")
        expected.push("Pese {part} kg")
      }
    }

    expect from_pasted(pasted.join("\n")) == expected
  }
}

test from_pasted {
  "1.1 Pese\n2 Envase\n2.1 Encha"                => ["Pese", "Envase", "Encha"]
  "5.1 Pese\nNota"                               => ["5.1 Pese", "Nota"]
  "5.1 Pese\nNota\n5.3 Aqueça"                   => ["5.1 Pese", "Nota", "5.3 Aqueça"]
  "5.1 Pese\nNota\n6.2 Aqueça"                   => ["5.1 Pese", "Nota", "6.2 Aqueça"]
  "2.5 Partes\nMisture\n2.5 Partes"              => ["2.5 Partes", "Misture", "2.5 Partes"]
  "1 Tambor\nMisture\n2 Caixas"                  => ["1 Tambor", "Misture", "2 Caixas"]
  "2.5 Kg de cera\n2.6 Kg de óleo"               => ["2.5 Kg de cera", "2.6 Kg de óleo"]
  "1) 2.5 Partes\n2) Misture\n3) 2.6 Partes"     => ["2.5 Partes", "Misture", "2.6 Partes"]
  "• 5.9 Pese\nNota\n• 5.10 Aqueça"              => ["Pese", "Nota", "Aqueça"]
  "5.5 Partes\n5.1 Pese\n5.2 Aqueça\n6.1 Envase" => ["5.5 Partes", "Pese", "Aqueça", "Envase"]
  "2. Pese\n2.5 Partes\n3. Encha\n12 Frascos"    => ["Pese", "2.5 Partes", "Encha", "12 Frascos"]
  "1. Pese\n2. Misture\n1.1 Partes"              => ["Pese", "Misture", "1.1 Partes"]
  "1. Prepare\n0.75 Tambor\n1.1 Pese"            => ["Prepare", "0.75 Tambor", "Pese"]
  "0.1 Leia\nNota\n0.2 Assine\n1.1 Pese"         => ["Leia", "Nota", "Assine", "Pese"]
  "5.1 A\n5.2 B\nNota\n7.4 C\n7.5 D"             => ["A", "B", "Nota", "C", "D"]
}
