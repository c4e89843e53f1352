import tasks
import server/scenarios { kill, start }
import ../share/standing { Standing }
import ./account { signed_in }
import ./crews
import ./board
import ./drafting { publishing, publishing_for, revise, write_draft }
import ./fixtures { Factory, at_78, for_15, go_to, renumbered, small_factory, trained_factory }
import ./main { play }
import ./people { invited }
import ./schedules

with scenarios

test "a first qualification takes a demonstration" {
  play(() => {
    factory = small_factory()
    expect factory.ana.client.send(factory.reading(factory.ana, 1)) fails e
      and e.message.contains("Reading isn't enough")
    factory.watch(factory.ana, 1)
    expect factory.progress() == (:qualified, 1)
  })
}

test "an ordinary change is confirmed by the operator, and by nobody else" {
  play(() => {
    factory = trained_factory()
    revise(factory.edu, factory.mixer, for_15)
    expect factory.progress() == (:to_read, 1)
    expect factory.tina.send(factory.reading(factory.ana, 2)) fails e and e.kind is :forbidden
    expect factory.watch(factory.ana, 2) fails e and e.message.contains("only need to be read")
    factory.read(factory.ana, 2)
    expect factory.progress() == (:qualified, 2)
    expect factory.ana.client.send(factory.reading(factory.ana, each(1, 2))) fails e
      and e.message.contains("nothing to sign")
  })
}

test "a critical change suspends her until a trainer has watched" {
  play(() => {
    factory = trained_factory()
    revise(factory.edu, factory.mixer, at_78)
    expect factory.ana.client.send(factory.reading(factory.ana, 2)) fails e
      and e.message.contains("Reading isn't enough")
    expect factory.ana.client.send(factory.demonstration(factory.ana, 2)) fails e
      and e.kind is :forbidden
    expect factory.edu.send(factory.demonstration(factory.ana, 2)) fails e and e.kind is :forbidden
    expect factory.progress() == (:suspended, 1)
    factory.watch(factory.ana, 2)
    expect factory.progress() == (:qualified, 2)
  })
}

test "a critical change that's undone costs nothing, even with new numbers and spacing" {
  play(() => {
    factory = trained_factory()
    revise(factory.edu, factory.mixer, at_78)
    revise(factory.edu, factory.mixer, renumbered)
    expect factory.progress() == (:qualified, 1)
  })
}

test "a critical change isn't hidden by a later revision that changes nothing" {
  play(() => {
    factory = trained_factory()
    for _ in 0..2 { revise(factory.edu, factory.mixer, at_78) }
    expect factory.progress() == (:suspended, 1)
    factory.watch(factory.ana, 3)
    expect factory.progress() == (:qualified, 3)
  })
}

test "neither a trainer nor an admin witnesses their own demonstration" {
  play(() => {
    (factory, (tom, tom_id)) = (small_factory(), invited("tom", each(:trainer, :admin)))
    tom.send(Server.crews.assign(factory.mixer, [tom_id]))
    sheet = tom.send(Server.training.lesson(tom_id, factory.mixer, 1)).sheet
    witnessing = Server.sign_offs.record_demonstration(Seen.of(sheet), "")
    expect tom.send(witnessing) fails e and e.message.contains("your own demonstration")
    factory.tina.send(witnessing)
  })
}

test "reading counts for the revision on the screen, and not for one published since" {
  play(() => {
    factory = trained_factory()
    revise(factory.edu, factory.mixer, for_15)
    on_screen = factory.reading(factory.ana, 2)
    revise(factory.edu, factory.mixer, for_15 + ["Rinse"])
    factory.ana.client.send(on_screen)
    expect factory.progress() == (:to_read, 2)
  })
}

test "a demonstration counts for the revision on the screen, and not for one published since" {
  play(() => {
    factory = small_factory()
    on_screen = factory.demonstration(factory.ana, 1)
    revise(factory.edu, factory.mixer, at_78)
    factory.tina.send(on_screen)
    expect factory.progress() == (:suspended, 1)
  })
}

test "a suspension can't be ended by reading the missed revisions one at a time" {
  play(() => {
    factory = trained_factory()
    revise(factory.edu, factory.mixer, ["Pese a glicerina", "Aqueça a 70 °C", "Misture por 10 min"])
    revise(factory.edu, factory.mixer, ["Pese a glicerina", "Aqueça a 78 °C", "Misture por 10 min"])
    expect factory.ana.client.send(factory.reading(factory.ana, 2)) fails e
      and e.message.contains("A newer revision")
    expect factory.progress() == (:suspended, 1)
  })
}

test "a request for a trainer lasts until she's cleared, or there's another revision" {
  play(() => {
    factory = small_factory()
    factory.ask(factory.ana, 1)
    revise(factory.edu, factory.mixer, at_78)
    expect factory.posts()[0].asked_at is none
    expect factory.ask(factory.ana, 1) fails e and e.message.contains("A newer revision")
    factory.ask(factory.ana, 2)
    factory.watch(factory.ana, 1)
    expect factory.posts()[0].asked_at is not none
    factory.watch(factory.ana, 2)
    expect factory.posts()[0].asked_at is none
  })
}

test "nobody signs for a revision ahead of its publication, or after being taken off the station" {
  play(() => {
    factory = small_factory()
    early = Seen.of(Sheet { ..factory.sheet(factory.ana, 1).value, revision: 2 })
    expect factory.tina.send(Server.sign_offs.record_demonstration(early, "")) fails e
      and e.kind is :not_found
    factory.tina.send(Server.crews.unassign(factory.mixer, factory.ana.id))
    expect factory.watch(factory.ana, 1) fails e and e.message.contains("isn't assigned")
  })
}

test "a revoked qualification isn't brought back by a screen from before it was given" {
  play(() => {
    factory = small_factory()
    stale = factory.demonstration(factory.ana, 1)
    factory.watch(factory.ana, 1)
    expect factory.tina.send(Server.sign_offs.revoke(factory.sheet(factory.ana, 1), " ")) fails e
      and e.field == "reason"
    factory.tina.send(Server.sign_offs.revoke(factory.sheet(factory.ana, 1), "Wrong person"))
    expect signed_in("admin").send(stale) fails e and e.message.contains("has changed since")
    expect factory.progress() == (:untrained, 0)
    factory.watch(factory.ana, 1)
    expect factory.ana.client.send(Server.training.mine()).record.size == 3
  })
}

test "two trainers who sign at once record one demonstration" {
  play(() => {
    (factory, (tom, _)) = (small_factory(), invited("tom", :trainer))
    call = factory.demonstration(factory.ana, 1)
    statuses = tasks.map([copy factory.tina, tom], trainer => trainer.post_call(call).status())
    expect statuses.count(status => status < 300) == 1
    expect factory.ana.client.send(Server.training.mine()).record.size == 1
  })
}

test "a sign-off is saved once, through crashes, disk failures and a restart" {
  play(() => {
    factory = small_factory()
    (call, same_try) =
      (factory.demonstration(factory.ana, 1), factory.tina.with_header("idempotency-key", "k1"))
    _ = simulate(() => same_try.post_call(call))
    same_try.send(call)
    kill()
    start([])
    expect factory.progress() == (:qualified, 1)
    expect factory.ana.client.send(Server.training.mine()).record.size == 1
  })
}

test "a sign-off that races a new revision counts for the one that was shown, whichever is first" {
  play(() => {
    factory = small_factory()
    write_draft(factory.edu, factory.mixer, at_78)
    racers = [
      (copy factory.tina, factory.demonstration(factory.ana, 1)),
      (copy factory.edu, publishing(factory.edu, factory.mixer)),
    ]

    statuses =
      simulate(only: [], () => tasks.map(racers, ((user, call)) => user.post_call(call).status()))
    expect statuses == [200, 200]
    expect factory.progress() == (:suspended, 1)
  })
}

// ## The server against a plain model of NOTES.md, which shares none of its code

// One revision of the mixer's procedure. It begins with no change, and with the heat critical.
data Recipe { is_hotter: Bool = false, is_unmarked: Bool = false, is_longer: Bool = false }

fn Recipe.texts(self, label: Int) -> List<Text> {
  mark = if @is_unmarked { "" } else { "!" }
  [
    "{label}) Pese a glicerina",
    "{mark}Aqueça a {if @is_hotter { 78 } else { 70 }} °C",
    "Misture por {if @is_longer { 15 } else { 10 }} min",
  ]
}

// `record` has the revision that each of Ana's entries signed off, or none for a revocation.
data Model {
  recipes: List<Recipe>,
  record: List<Int?>,
  current: Int = 1,
  coming: Int? = none,
  withdrawn: List<Int> = [],
}

// The highest revision that she has learned since any revocation, and that is no later than this.
fn Model.learned_by(self, revision: Int) -> Int? {
  since = @record.find_last_where(entry => entry is none) else 0
  @record[since..]
    .filter_map(entry => entry)
    .filter(it => it <= revision and not @withdrawn.has(it))
    .max()
}

fn Model.learned(self) -> Int? { @learned_by(@current) }

fn Model.standing(self, learned: Int?, revision: Int) -> Standing {
  (was, now) = (@recipes[(learned else return :untrained) - 1], @recipes[revision - 1])
  if was == now { return :qualified }
  if was.is_unmarked and not now.is_unmarked { return :suspended }
  if was.is_hotter != now.is_hotter and not was.is_unmarked { :suspended } else { :to_read }
}

fn Model.may_run(self, learned: Int?) -> Bool {
  @standing(learned, @current) is :qualified | :to_read
}

fn Model.accepts(self, sheet: Sheet, kind: EntryKind) -> Bool {
  if sheet.entry_count != @record.size { return false }
  is_ahead = sheet.revision == @coming
  learned = if is_ahead { @learned_by(sheet.revision) } else { @learned() }
  is_later = sheet.revision > (learned else 0) and not @withdrawn.has(sheet.revision)
  toward_sheet = @standing(learned, sheet.revision)
  match kind {
    :revocation => @learned_by(@recipes.size) is not none
    :demonstration => is_later and toward_sheet is :untrained | :suspended
    :reading => is_later
      and toward_sheet is :to_read
      and (is_ahead or @may_run(learned) or not @may_run(sheet.revision))
  }
}

// A lesson can stay open through any number of these, so many of the sign-offs are from stale ones.
type Action =
  | change_heat
  | change_mark
  | change_time
  | relabel
  | open_lesson
  | sign(EntryKind)
  | sign_next
  | restart

type Actions = List<Action> where it.size <= 20

test "standings and sign-offs agree with a plain model" (actions: Actions) {
  set_time_limit(2m)
  play(() => {
    factory = trained_factory()
    var model = Model { recipes: [Recipe {}], record: [1] }, screen = factory.sheet(factory.ana, 1)
    for action in actions {
      act(factory, edit model, edit screen, action)
      expect_screens_agree(factory, model)
    }
  })
}

// `plan` publishes for later. The last four do nothing unless a revision is coming.
type Turn =
  | usual(Action)
  | plan(Recipe)
  | catch_up(is_ahead: Bool)
  | move
  | arrive
  | start_now
  | withdraw

type Turns = List<Turn> where it.size <= 20

test "they agree with it when revisions are published for later too" (first: Recipe, turns: Turns) {
  set_time_limit(2m)
  play(() => {
    factory = trained_factory()
    var model = Model { recipes: [Recipe {}], record: [1] }, screen = factory.sheet(factory.ana, 1)
    for turn in [Turn.plan(first)] + turns {
      before = factory.posts()[0]
      take_turn(factory, edit model, edit screen, turn)
      expect_screens_agree(factory, model)

      // These are the harms, which go by the board alone.
      after = factory.posts()[0].progress
      if turn is :plan(_) | :catch_up(true) | :move | :withdraw { expect after == before.progress }
      if turn is :arrive | :start_now {
        expect after == (before.ahead?.progress else before.progress)
      }
    }
  })
}

fn take_turn(factory: Factory, edit model: Model, edit screen: Seen<Sheet>, turn: Turn) {
  match turn {
    :usual(action) => act(factory, edit model, edit screen, action)
    :plan(recipe) => if try_draft(factory, edit model, recipe) {
      factory.edu.send(publishing_for(factory.edu, factory.mixer, in_an_hour()))
      model.coming = model.recipes.size
    }
    :catch_up(is_ahead) => {
      revision = if is_ahead { model.coming else return } else { model.current }
      screen = factory.sheet(factory.ana, revision)
      sign(factory, edit model, screen, :reading)
      sign(factory, edit model, screen, :demonstration)
    }
    else => change_plan(factory, edit model, turn)
  }
}

fn in_an_hour() -> Moment { Moment.from_ms(scenarios.checkpoint().at) + 1h }

fn change_plan(factory: Factory, edit model: Model, turn: Turn) {
  number = model.coming else return
  edu = factory.edu
  outlook = edu.send(Server.schedules.outlook(factory.mixer)) else panic("the model has one coming")
  expect outlook.recall.signed_count == if model.learned_by(number) == number { 1 } else { 0 }
  expect outlook.effects[0].afterward == model.standing(model.learned_by(number), number)
  match turn {
    :move => return edu.send(Server.schedules.move(Seen.of(outlook.start.plan), in_an_hour()))
    :withdraw => edu.send(Server.schedules.withdraw(Seen.of(outlook.recall), "Late"))
    :start_now => edu.send(Server.schedules.start_now(Seen.of(outlook.start)))
    else => go_to(outlook.start.plan.coming.takes_effect_at)
  }

  if turn is :withdraw { model.withdrawn.push(number) } else { model.current = number }
  model.coming = none
}

fn act(factory: Factory, edit model: Model, edit screen: Seen<Sheet>, action: Action) {
  match action {
    :open_lesson => screen = factory.sheet(factory.ana, model.recipes.size)
    :sign(kind) => sign(factory, edit model, screen, kind)

    // This is someone who goes through the missed revisions one at a time.
    :sign_next => {
      next = factory.sheet(factory.ana, min((model.learned() else 0) + 1, model.recipes.size))
      sign(factory, edit model, next, :reading)
      sign(factory, edit model, next, :demonstration)
    }
    :restart => {
      kill()
      start([])
    }
    else => publish_change(factory, edit model, action)
  }
}

fn publish_change(factory: Factory, edit model: Model, action: Action) {
  was = model.recipes[model.current - 1]
  recipe = Recipe {
    is_hotter: was.is_hotter != (action is :change_heat),
    is_unmarked: was.is_unmarked != (action is :change_mark),
    is_longer: was.is_longer != (action is :change_time),
  }

  if try_draft(factory, edit model, recipe) {
    factory.edu.send(publishing(factory.edu, factory.mixer))
    model.current = model.recipes.size
  }
}

// Returns whether the draft was saved, in which case it's the model's next revision.
fn try_draft(factory: Factory, edit model: Model, recipe: Recipe) -> Bool {
  texts = recipe.texts(model.recipes.size)
  saving = drafting.saving_draft(factory.edu, factory.mixer, texts.map(text => text[..]))
  expect factory.edu.post_call(saving).status() == if model.coming is none { 200 } else { 400 }
  if model.coming is none { model.recipes.push(recipe) }
  model.coming is none
}

fn sign(factory: Factory, edit model: Model, screen: Seen<Sheet>, kind: EntryKind) {
  reply = match kind {
    :reading => factory.ana.client.post_call(Server.sign_offs.confirm_reading(screen))
    :demonstration => factory.tina.post_call(Server.sign_offs.record_demonstration(screen, ""))
    :revocation => factory.tina.post_call(Server.sign_offs.revoke(screen, "A mistake"))
  }

  is_accepted = model.accepts(screen.value, kind)
  is_stale = screen.value.entry_count != model.record.size
  expect reply.status() == if is_accepted { 200 } else { 400 }
  expect reply.contains("changed_elsewhere") == is_stale
  if is_accepted {
    model.record.push(if kind is :revocation { none } else { screen.value.revision })
  }
}

fn expect_screens_agree(factory: Factory, model: Model) {
  (learned, current) = (model.learned(), model.current)
  standing = model.standing(learned, current)
  mine = factory.ana.client.send(Server.training.mine())
  expect (mine.posts[0].progress.standing, mine.posts[0].progress.learned) == (standing, learned)
  expect mine.record.size == model.record.size and factory.posts() == mine.posts
  foretold = model.coming.map(number => model.standing(model.learned_by(number), number))
  expect mine.posts[0].ahead?.progress.standing == foretold
  queue = factory.tina.send(Server.board.waiting())
  expect queue.today.is_empty() == model.may_run(learned)
  expect queue.ahead.is_empty() == (foretold is none | some(:qualified | :to_read))

  lesson = factory.ana.client.send(Server.training.lesson(factory.ana.id, factory.mixer, current))
  (was, now) = (model.recipes[(learned else current) - 1], model.recipes[current - 1])
  is_changed = [
    false,
    was.is_hotter != now.is_hotter or was.is_unmarked != now.is_unmarked,
    was.is_longer != now.is_longer,
  ]

  expect lesson.standing == standing
  expect lesson.lines.map(line => not line.changes.is_empty()) == is_changed
  expect mine.posts[0].progress.change_count == is_changed.count(it => it)
}
