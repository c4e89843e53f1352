// Which numbers are labels, as `tidy` finds them.
import ./pasted_text { from_pasted }
import ./steps { Gap, tidy, wording }

pub const openings: List<Text> = [
  "", "1. ", "12) ", "(3) ", "b) ", "3.1. ", "4 . ", "Passo 3: ", "STEP 10 - ", "Etapa2. ", "• ",
  "1. 2. ",
]

test "a step's label isn't part of what it says" {
  text = each("Weigh the glycerin", "5 kg of glycerin go in first", "2.5 L of water")
  expect tidy("{each(openings)}{text}") == text
}

test "a label needs no space, and a dash or a colon ends one before a word" {
  expect tidy(each("1.Weigh", "1)Weigh", "3.1 - Weigh", "7: Weigh", "7 – Weigh")) == "Weigh"
}

test "a quantity at the start of a step is kept" {
  text = each(
    "2.5 kg of glycerin",
    "2 .5 kg of glycerin",
    "2,5 kg de glicerina",
    "10 - 15 minutes of mixing",
    "10-minute soak",
    "2-phenoxyethanol goes in last",
    "(B) goes into (A)",
    "1:10 is the dilution",
    "3 Bottles go to the lab",
    "1.000 frascos por caixa",
    "-5 °C is the limit",
    "Step 3 is repeated hourly",
    "(Optional) Rinse the tank",
  )
  expect tidy(text) == text
}

test "a name with a capital loses its number at the start of a step, and only there" {
  expect tidy(each("2-Propanol vai por último", "1. 2-Propanol vai por último"))
    == "Propanol vai por último"
  expect tidy("Junte o 2-Propanol") == "Junte o 2-Propanol"
}

test "a range at the start of a step is kept, whatever it's a range of" (first: u8, last: u8) {
  for noun in ["", "Passo ", "Passos ", "ETAPA ", "Step"] {
    for dash in ["-", "–", "—"] {
      for rest in [": use máscara", " - use máscara", " são repetidos", ".1 são repetidos", ""] {
        text = "{noun}{first}{dash}{last}{rest}"
        for label in openings { expect tidy("{label}{text}") == text }
      }
    }
  }
}

// In these, "#" stands for a number, and each "_" for any spacing.
const label_forms: List<Text> = [
  "#_-_", "#_–_", "#_—_", "#.#_-_", "#_:_", "#_._", "#_)_", "(_#_)_", "Passo_#_-_", "•_#_-_",
]

const sentences: List<Text> = ["Aqueça a 70 °C", "É preciso agitar", "A base vai primeiro", "Lave"]

fn spaced_out(form: Str, number: Int, gaps: [Gap]) -> Text {
  var text = ""
  for at, piece in form.replace("#", "{number}").split('_').list() {
    text.add("{piece}{if at < form.count("_") { gaps[at].text } else { "" }}")
  }

  text
}

test "a label before a sentence is dropped however it's spaced or numbered, typed or pasted" (
  number: u16,
  gaps: [Gap; 3],
) {
  for form in label_forms {
    for sentence in sentences {
      line = spaced_out(form, number, gaps) + sentence
      expect (line, tidy(line), wording(line)) == (line, sentence, wording(sentence))
      expect from_pasted("Nota\n{line.replace("\r\n", " ")}") == ["Nota", sentence]
    }
  }
}

test "before anything but a sentence, a number and a hyphen are a label only if they're spaced" (
  number: u16,
  gaps: [Gap; 2],
) {
  label = spaced_out("#_-_", number, gaps)
  is_spaced = gaps.any(gap => gap is not :nothing | :zero_width)
  for rest in ["minute soak", "aqueça", "L drum", "Kg de cera", "Litros, de água", "(A) e (B)"] {
    expect tidy(label + rest) == if is_spaced { rest } else { "{number}-{rest}" }
  }

  expect wording("{label}15 Minutos") == "{number}-15Minutos"
}

// The degree sign is often typed for "º".
const ordinal_endings: List<Text> = ["º", "ª", "°", ".º"]

test "no ordinal label changes a wording" (number: u16, gap: Gap) {
  for ending in ordinal_endings {
    for form in [")", "passo_:", "passo_-", "Etapa_:", "etapa_–", "PASSO_—"] {
      label = "{number}_{ending}_{form}_".replace("_", gap.text)
      for text in ["Aqueça a 75 °C", "5 kg de cera"] { expect tidy("{label}{text}") == text }
    }
  }
}

test "an ordinal in any other form is kept" (number: u16) {
  for ending in ordinal_endings {
    for form in [
      "# enxágue: use água",
      "# lote - pese",
      "# passo da bomba: abra",
      "(#) Incline",
      "# - Pese",
      "Repita o # passo: pese",
    ] {
      text = form.replace("#", "{number}{ending}")
      expect tidy(text) == text
    }
  }
}
