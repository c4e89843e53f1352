pub table Gap | text: Str {
  nothing     | ""
  space       | " "
  spaces      | "   "
  tab         | "\t"
  line        | "\r\n"
  no_break    | "\u{a0}"
  zero_width  | "\u{200b}"
}

test "no spacing and no number changes a wording" (gaps: List<Gap>, number: u16) {
  pieces = [
    "Aqueça", "a", "fase", "(", "A", ")", "até", "75", "°", "C", ",", "por", "10", "min", ".",
  ]
  var respaced = "{number}."
  for i, piece in pieces { respaced.add("{gaps.get(i)?.text else " "}{piece}") }
  expect wording(respaced) == wording("Aqueça a fase (A) até 75 °C, por 10 min.")
}

test "publishing a step again leaves it as it is" (typed: Text) {
  expect tidy(tidy(typed)) == tidy(typed)
}

// Each of these could change a dose or its meaning, and some clean-up of text would lose it.
pub const symbols: List<Text> = [
  "0", "1", ",", ".", "-", "–", "/", ":", "(", ")", "%", "<", ">", "±", "°", "º", "µ", "m", "M",
  "ç", "c", "²", "½", "•", "!", "não", "passo",
]

pub type Symbol = Int where 0 <= it < symbols.size

// The comparison's claims all go by `wording`, so a slip there would hide a change from them too.
test "a wording keeps everything after the label but its spacing" (pieces: List<(Gap, Symbol)>) {
  typed = pieces.map(((gap, symbol)) => "{gap.text}{symbols[symbol]}").join("")
  kept = pieces.map(((_, symbol)) => symbols[symbol]).join("")
  for label in labels.openings {
    expect wording("{label}Junte{typed}").replace(" ", "") == "Junte{kept}"
  }
}

test "publishing drops only blank steps, and keeps the others' order and marks" (
  typed: List<(Gap, Bool, Bool)>,
) {
  var draft = List<Step>(), expected = List<Step>()
  for id, (gap, is_blank, is_critical) in typed {
    text = if is_blank { "" } else { "Pese {id} kg" }
    draft.push(Step { id, text: "{id}){gap.text}{text}{gap.text}", is_critical })
    if not is_blank { expected.push(Step { id, text, is_critical }) }
  }

  expect tidy_all(draft) == expected
}

expect wording("Aquec\u{327}a") == wording("Aqueça")
expect wording("Fill 1 000 bottles") == wording("Fill 1000 bottles")
expect wording("Use 2 5 L drums") != wording("Use 25 L drums")
expect wording("2.5 kg of wax") != wording("3.5 kg of wax")
expect wording("Add 5 mL") != wording("Add 5 ML")
