// Whom a trainer has chosen to record on one lesson.
import ../../src/training { Lesson, Trainee }

// While `others` are chosen, `lesson` is held as it was, and doesn't follow the `latest`. So if its
// own person can no longer be recorded, the steps, the ticks and the form stay, and they're listed
// for the trainer to untick like anyone else.
pub helper watched_shift(latest: Lesson) {
  var held: Lesson? = none
  pub var others: List<Trainee> = []
  pub var has_own: Bool = true

  pub live lesson: Lesson = @held else latest
  pub live is_replaced: Bool = latest.current > @lesson.sheet.revision

  pub live own: Trainee = Trainee {
    id: @lesson.sheet.person_id,
    name: @lesson.person_name,
    entry_count: @lesson.sheet.entry_count,
  }

  pub live everyone: List<Trainee> = if @has_own { [@own] + @others } else { @others }

  pub fn choose(take trainees: List<Trainee>) { set_others(@others + trainees) }

  pub fn untick(id: Text) {
    if id == @own.id { @has_own = false }
    set_others(@others.filter(it => it.id != id))
  }

  pub fn start_over() { set_others([]) }

  // The choices go with the form, as when a trainer loses their role.
  pub fn forget_choices() { (@others, @has_own) = ([], true) }

  fn set_others(take trainees: List<Trainee>) {
    @held = if trainees.is_empty() { none } else { @lesson }
    @has_own = @has_own or trainees.is_empty()
    @others = trainees
  }
}
