import ./comparison { outline }

const learned: List<Str> = ["Pese a glicerina", "Misture por 10 min", "Verifique o pH"]

// What Ana is shown when a step is put in front, and the critical one goes from `was` to `now`.
fn shown(was: Str, now: Str) -> List<Text> {
  (old_step, new_step) = ("!{was}", "!{now}")
  outline(learned + [old_step[..]], ["Vista a touca"] + learned + [new_step[..]])
}

const only_the_new_step: List<Text> = ["0>1 added", "1>2", "2>3", "3>4", "4>5"]
const a_critical_rewording: List<Text> = ["0>1 added", "1>2", "2>3", "3>4", "4>5 reworded!"]

test "a dose that changes as the steps' numbers do is still a change" {
  (was, now) = each(
    ("Use nesta etapa 1 a 5 gotas", "Use nesta etapa 2 a 5 gotas"),
    ("In this step 2 to 5 drops go in", "In this step 3 to 5 drops go in"),
    ("Junte na última etapa 2 kg de cera", "Junte na última etapa 3 kg de cera"),
    ("Repita os passos 1-3, 2 vezes", "Repita os passos 2-4, 3 vezes"),
  )
  expect shown(was, now) == a_critical_rewording
}
