import ./pairing { procedure }

// The warnings when a procedure's last step goes from `was` to `now`, with a step put in front.
// Each is the number that's named, and what that step was.
fn after_shift(was: Str, now: Str) -> List<(Int, Text)> {
  find(
    procedure(["Pese", "Misture", "Envase", was]),
    procedure(["Varra", "Pese", "Misture", "Envase", now]),
  ).map(warning => (warning.named, warning.was?.text else ""))
}

test after_shift {
  "Repita o passo 2 e anote o passo 2", "Repita o passo 2 e anote o passo 2" => [(2, "Misture")]
  "Repita os passos 1 e 3", "Repita os passos 2 e 3"             => [(3, "Envase")]
  "Repita o passo 1 e o passo 2", "Repita o passo 2 e o passo 2" => [(2, "Misture")]
  "Repita o passo 2", "Repita o passo 2 e o passo 4"             => [(2, "Misture")]
  "Repita os passos 1 e 2", "Repita os passos 2, 3 e 4"          => []
  "Repita o passo 2", "Repita o passo 1"                         => []
  "Repita o passo 5", "Repita o passo 5"                         => []
  "Repita o passo 2", "Repita o passo 6"                         => [(6, "")]
  "Anote", "Anote o passo 2"                                     => []
}

test "a reference is left behind in a step that's reworded past recognition" {
  now = "Se a mistura ainda tiver grumos ou bolhas, chame o líder e repita o passo 2 com a tampa fechada"
  expect after_shift("Repita o passo 2", now) == [(2, "Misture")]
}

test "a new step isn't warned of because another had its numbers" {
  published = procedure(["Pese", "Ver passo 1"])
  expect find(published, procedure(["Varra", "Pese", "Ver passo 2", "Anote a hora do passo 1"]))
    == []
}

test "each of several look-alike steps has its own warning" {
  left: List<Str> = ["Pese", "Misture", "Ver passo 1", "Ver passo 2"]
  expect find(procedure(left), procedure(["Varra"] + left)).map(it => (it.number, it.named))
    == [(4, 1), (5, 2)]
}

test "the warnings agree with a plain model" (rework: Rework) {
  (published, draft) = (rework.published(), rework.draft())
  found = find(published.map(text => Step { text }), draft.map(text => Step { text }))
  expect found.all(warning => warning.number == draft.size)
  expect found.map(warning => Expected {
    named: warning.named,
    was: warning.was.map(step => (step.text, step.new_number)),
    now: warning.now,
  }) == rework.expected()
}

// ## A plain model, which knows which step became which, where the app has to guess

// One of eight steps that share no words. The first six are published.
type Task = Int where 0 <= it < 8
type Tasks = List<Task> where it.size <= 12

// A reference, and whether the engineer corrects it if its step gets another number.
type Figure = Int where 0 <= it <= 9
data Mention { named: Figure, is_corrected: Bool }

// In these, "#" stands for a reference.
table Form | text: Str {
  single   | "Use nesta etapa 2 gotas, e repita o passo #"
  several  | "Pese como no passo #, misture como na etapa # e anote (passo #)"
  list     | "Repita os passos #, # e #"
  range    | "Repita os passos #-#"
}

// The published procedure ends with a step of this `form`. The draft has the tasks in `order`, and
// then that step.
pub data Rework { order: Tasks, form: Form, mentions: [Mention; 3], is_reworded: Bool }

// `was` is what the reference named and that step's new number, and `now` is what it names.
pub data Expected { named: Int, was: (Text, Int?)?, now: Text? }

fn Form.with_numbers(self, numbers: [Int]) -> Text {
  var text = ""
  for at, piece in @text.split('#').list() {
    text.add(if at == 0 { Text(piece) } else { "{numbers[at - 1]}{piece}" })
  }

  text
}

fn Rework.used(self) -> [Mention] { @mentions[..@form.text.count("#")] }

fn Rework.tasks(self) -> List<Int> { Set.of(@order).keys().map(task => Int(task)) }

// Where a published step has gone. The last one stays last.
fn Rework.new_number(self, number: Int) -> Int? {
  if number == 7 { return @tasks().size + 1 }
  if not (1 <= number <= 6) { return none }
  (try @tasks().find(number - 1)) + 1
}

fn Rework.written(self, mention: Mention) -> Int {
  if mention.is_corrected { @new_number(mention.named) else mention.named } else { mention.named }
}

pub fn Rework.published(self) -> List<Text> {
  List.filled_by(6, task => "Task{task}") + [@form.with_numbers(@used().map(it => Int(it.named)))]
}

pub fn Rework.draft(self) -> List<Text> {
  last = @form.with_numbers(@used().map(mention => @written(mention)))
  @tasks().map(task => "Task{task}") + [if @is_reworded { "{last} devagar" } else { last }]
}

// The warnings are all about the draft's last step, and come in the order of its references.
pub fn Rework.expected(self) -> List<Expected> {
  (published, draft) = (@published(), @draft())
  var expected = List<Expected>()
  for named in Set.of(@used().map(mention => @written(mention))).keys() {
    now: Text? = copy draft.get(named - 1)
    is_left = @used().any(mention => mention.named == named and @written(mention) == named)
    if is_left and published.get(named - 1) is some(text) and @new_number(named) != named {
      expected.push(Expected { named, was: (copy text, @new_number(named)), now })
    } else if now is none {
      expected.push(Expected { named, was: none, now })
    }
  }

  expected
}
