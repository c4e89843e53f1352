// The lesson and training screens, as operators and trainers use them.
import test_tabs { css }
import server/scenarios { becomes_true, wait }
import ./crews
import ./drafting { revise }
import ./fixtures { at_78, for_15, having_learned, member, small_factory, trained_factory }
import ./main { play }
import ./sample { sample_operator, with_sample }

with scenarios, test_tabs

test "an operator is shown two missed revisions as one list, and confirms it" {
  play(() => {
    factory = trained_factory()
    revise(factory.edu, factory.mixer, at_78)
    revise(factory.edu, factory.mixer, ["!Aqueça a 70 °C", "Misture por 15 min", "Rinse"])
    tab = factory.open_lesson(factory.ana.client, factory.ana, 3)
    expect tab.is_visible("What changed from revision 1 to 3")
    expect tab.texts(css(".step-number")) == ["–", "2", "3"]
    expect tab.texts(css(".step-tags > *")) == ["Removed", "was step 1", "Reworded", "Added"]
    expect tab.texts(css(".step del")) == ["Pese a glicerina", "10"]
      and tab.texts(css(".step ins")) == ["15"]
    tab.click("Show every step")
    expect tab.texts(css(".step-number")) == ["–", "1", "2", "3"]

    tab.click("Read: Pese a glicerina")
    tab.click("Read: Misture por 15 min")
    expect tab.is_visible("2 of 3 ticked") and tab.is_disabled("Confirm revision 3")
    tab.click("Read: Rinse")
    tab.set_network(each(:ok, :lost_reply(1)))
    tab.click("Confirm revision 3")
    wait(45s)
    expect tab.texts(css(".verdict strong")) == ["Up to date"]
    expect factory.ana.client.send(Server.training.mine()).record.size == 2
  })
}

test "a revision that's published while she reads doesn't replace the one on her screen" {
  play(() => {
    factory = trained_factory()
    revise(factory.edu, factory.mixer, for_15)
    tab = factory.open_lesson(factory.ana.client, factory.ana, 2)
    tab.click("Read: Misture por 15 min")
    revise(factory.edu, factory.mixer, for_15 + ["!Test the pH"])
    expect becomes_true(10s, () => tab.is_visible("Open revision 3"))
    expect not tab.is_visible("Test the pH")

    tab.click("Confirm revision 2")
    expect factory.progress() == (:suspended, 2)
    tab.click("Open revision 3")
    expect tab.texts(css(".step-text")) == ["Test the pH"] and tab.count(css(".tick")) == 0
    tab.click("Ask for a trainer")
    expect tab.is_visible("You've asked for a trainer.")
  })
}

test "a trainer ticks the critical changes, records the demonstration, and can revoke it" {
  play(() => {
    factory = trained_factory()
    revise(factory.edu, factory.mixer, at_78 + ["Rinse"])
    tab = factory.open_lesson(factory.tina, factory.ana, 2)
    expect tab.is_visible("0 of 1 ticked") and tab.is_disabled("Record demonstration")
    tab.click("Watched: Aqueça a 78 °C")
    tab.click("Record demonstration")
    expect factory.progress() == (:qualified, 2)

    tab.click("Revoke qualification…")
    tab.type("Reason", "I watched someone else")
    tab.click("Revoke")
    expect tab.texts(css(".verdict strong")) == ["Not trained"] and tab.is_visible("0 of 1 ticked")
  })
}

test "a revision that's published while a trainer watches isn't the one that's signed" {
  play(() => {
    factory = trained_factory()
    revise(factory.edu, factory.mixer, at_78)
    tab = factory.open_lesson(factory.tina, factory.ana, 2)
    tab.click("Watched: Aqueça a 78 °C")
    revise(factory.edu, factory.mixer, at_78 + ["!Test the pH"])
    expect becomes_true(10s, () => tab.is_visible("Open revision 3"))
    expect tab.is_visible("I watched ana work this station by revision 2.")

    tab.click("Record demonstration")
    expect factory.progress() == (:suspended, 2)
  })
}

test "each kind of change is on the screen, even when it's the only change to its step" {
  play(() => {
    factory = trained_factory()
    revise(factory.edu, factory.mixer, [
      "!Pese a glicerina", "Aqueça a 70 °C", "Misture por 10 min",
    ])
    marks = factory.open_lesson(factory.ana.client, factory.ana, 2)
    expect marks.texts(css(".step-text")) == ["Pese a glicerina", "Aqueça a 70 °C"]
    expect marks.texts(css(".step-tags > *"))
      == ["Now critical", "Critical change", "No longer critical"]

    // A move is shown among the steps that stayed.
    revise(factory.edu, factory.mixer, [
      "!Aqueça a 70 °C", "Misture por 10 min", "Pese a glicerina",
    ])
    moves = factory.open_lesson(factory.ana.client, factory.ana, 3)
    expect moves.texts(css(".step-text"))
      == ["Aqueça a 70 °C", "Misture por 10 min", "Pese a glicerina"]
    expect moves.texts(css(".step.changed .step-tags > *"))
      == ["Moved", "Critical change", "was step 1"]
    moves.click("Show every step")
    expect moves.texts(css(".step-text")) == ["Pese a glicerina"]
  })
}

test "an operator is stopped and shown a new dose, though it went up as the steps' numbers did" {
  play(() => {
    factory = having_learned(["Pese", "!Use nesta etapa 1 a 5 gotas"])
    revise(factory.edu, factory.mixer, ["Vista a touca", "Pese", "!Use nesta etapa 2 a 5 gotas"])
    expect factory.progress() == (:suspended, 2)
    tab = factory.open_lesson(factory.ana.client, factory.ana, 3)
    expect tab.texts(css(".step-text")) == ["Vista a touca", "Use nesta etapa 2 a 5 gotas"]
    expect tab.texts(css(".step del")) == ["1"] and tab.texts(css(".step ins")) == ["2"]
  })
}

test "a trainer isn't offered their own demonstration, and an operator can't open another's" {
  play(() => {
    (factory, tom) = (small_factory(), member("tom", :trainer))
    tom.client.send(Server.crews.assign(factory.mixer, [tom.id]))
    tab = factory.open_lesson(tom.client, tom, 1)
    expect tab.is_visible("You can't witness your own demonstration. Ask another trainer.")
    expect not tab.is_visible("Record demonstration")
    expect factory.open_lesson(factory.ana.client, tom, 1)
      .is_visible("Only trainers and engineers can see other people's training.")
  })
}

test "an operator's stations come most urgent first, each with what there is to catch up on" {
  play(() => {
    expect with_sample().open_tab("/my-stations").has_text(css("p.empty"), "No stations yet.")
    tab = sample_operator("ana.souza").open_tab("/my-stations")
    expect tab.is_visible("Cleared to run 2 of 3 stations")
    expect tab.texts(css(".post-card h2")) == ["Emulsion mixer", "Bottle filler", "Weighing booth"]
    expect tab.texts(css(".post-card strong")) == ["Do not run", "Cleared to run", "Cleared to run"]
    expect tab.texts(css(".post-card p span")) == [
      "5 steps have changed since revision 1",
      "2 steps have changed since revision 1",
      "Nothing to catch up on",
    ]

    tab.click(css(".post-card.is-suspended a"))
    expect tab.texts(css(".reason small")) == ["Revision 2", "Revision 3"]
    diegos = sample_operator("diego").open_tab("/")
    diegos.click("See what changed")
    expect diegos.texts(css(".reason small")) == ["Revision 3"]
  })
}

test "a record lists who signed for which revision, newest first" {
  play(() => {
    factory = trained_factory()
    wait(24h)
    revise(factory.edu, factory.mixer, for_15)
    factory.read(factory.ana, 2)
    tab = factory.edu.open_tab("/training/{factory.ana.id}")
    expect tab.texts(css("tbody tr > :nth-child(-n+4)"))
      == ["Mixer", "Reading", "2", "ana", "Mixer", "Demonstration", "1", "tina"]
    expect tab.texts(css("tbody tr > :nth-child(5)")).map(when => when.first_bytes(5))
      == ["Mar 2", "Mar 1"]
  })
}

test "an operator can read it all in Portuguese, refusals included" {
  play(() => {
    factory = trained_factory()
    revise(factory.edu, factory.mixer, at_78 + ["Rinse"])
    tab = factory.ana.client.open_tab("/account")
    tab.click("Português")
    tab.click("Meus postos")
    expect tab.texts(css(".post-card p > *"))
      == ["Não operar", "2 passos mudaram desde a revisão 1"]
    tab.visit("/demonstrations")
    expect tab.is_visible("Só instrutores e engenheiros veem o treinamento de outras pessoas.")
  })
}
