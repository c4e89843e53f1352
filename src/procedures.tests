// Reading procedures, and typing and publishing revisions. pasting.tests has those that are pasted.
import test_tabs { css }
import server/scenarios { wait }
import ../share/standing { Standing }
import ./board { column_of }
import ./drafting { published_texts, revise, write_draft }
import ./fixtures { at_78, for_15, having_learned, trained_factory }
import ./main { play }
import ./sample { sample_operator, with_sample }

with scenarios, test_tabs

test "an operator reads any procedure, and compares any two of its revisions" {
  play(() => {
    _ = with_sample()
    tab = sample_operator("marcos").open_tab("/procedures")
    expect column_of(tab, 2) == ["POP-110", "POP-120", "POP-210", "POP-220", "POP-310"]
    expect column_of(tab, 4) == ["2", "3", "2", "2", "2"]

    tab.click("Emulsion mixer")
    expect tab.count(css(".step")) == 8 and tab.count(css(".changed")) == 0
    expect tab.texts(css(".step:has(.critical-mark) .step-number")) == ["4", "6", "7"]

    tab.click("History")
    expect tab.texts(css(".changed .step-number")) == ["3", "4", "7"]
    expect tab.is_visible("Needs a demonstration")
    tab.type("From", "1")
    expect tab.texts(css(".changed .step-number")) == ["3", "4", "5", "–", "7"]
    tab.click(css(".timeline button", text: "Revision 2"))
    expect tab.texts(css(".changed .step-number")) == ["5", "–"] and tab.is_visible("Needs reading")
  })
}

test "an engineer rewords, adds, removes and moves steps, and publishes them" {
  play(() => {
    factory = trained_factory()
    tab = factory.edu.open_tab("/procedures/{factory.mixer}")
    tab.click("Write a revision")
    tab.type("Step 3", "Misture por 15 min")
    tab.click("Add a step")
    expect tab.is_focused("Blank row")
    tab.type("Blank row", "Rinse")
    expect tab.is_focused("Step 4")
    tab.click("Remove step 1")
    expect tab.is_visible("3 steps have changed since revision 1")
      and tab.is_visible("Needs reading")
    tab.click("Step 3 is critical")
    tab.click(css(".step-fields > li:nth-child(3) button:not(.icon)"))
    tab.press("up")
    tab.press("enter")
    wait(5s)
    tab.reload()
    expect tab.is_visible("Needs a demonstration")

    tab.click("Save and review")
    expect tab.is_visible("1 person loses their qualification.")
    expect tab.has_text(css("aside"), "Nobody will be left to run this station")
    expect factory.progress() == (:qualified, 1)
    tab.click("Publish revision 2")
    expect tab.address() == "/procedures/{factory.mixer}"
    expect published_texts(factory.edu, factory.mixer)
      == ["!Aqueça a 70 °C", "!Rinse", "Misture por 15 min"]
    expect factory.progress() == (:suspended, 1)
  })
}

test "a typed number and hyphen are a label before a sentence, and otherwise go by their spacing" {
  (was, now, standing): (Str, Str, Standing) = each(
    ("!2-Aqueça a 70 °C", "2 - Aqueça a 70 °C", :qualified),
    ("!2 - Aqueça a 70 °C", "2-Aqueça a 70 °C", :qualified),
    ("!3 - aqueça a 70 °C", "4 - aqueça a 70 °C", :qualified),
    ("!3-minute soak", "5-minute soak", :suspended),
    ("!20-L drum goes first", "25-L drum goes first", :suspended),
    ("!10-15 min de mistura", "12-15 min de mistura", :suspended),
  )
  play(() => {
    factory = having_learned([was])
    tab = factory.open_editor()
    tab.type("Step 1", now)
    tab.click("Save and review")
    tab.click("Publish revision 3")
    expect factory.progress() == (standing, 2)
  })
}

test "a review judges each person from the revision that they learned" {
  play(() => {
    tab = with_sample().open_tab("/procedures")
    tab.click("Emulsion mixer")
    tab.click("Write a revision")
    tab.type("Step 4", "Heat both phases to 70 °C before combining them.")
    tab.click("Remove step 7")
    tab.click("Save and review")
    expect tab.is_visible("2 people lose their qualification.")
    expect not tab.has_text(css("aside"), "Nobody will be left")
    expect tab.texts(css(".effects li > *")) == [
      "Ana Paula Souza", "To read", "Diego Nascimento", "To read", "João Pedro Lima", "Not trained",
      "Bruno Carvalho", "Suspended", "Luciana Tanaka", "Suspended",
    ]

    tab.click("Discard the draft…")
    tab.click("Discard")
    expect tab.is_visible("Write a revision")
  })
}

test "Publish is stopped once if the draft changes during the review" {
  play(() => {
    factory = trained_factory()
    tab = factory.open_review(for_15)
    write_draft(factory.edu, factory.mixer, at_78)
    wait(5s)
    tab.click("Publish revision 2")
    expect tab.has_text(css("body"), "has changed since") and factory.progress() == (:qualified, 1)
  })
}

test "an open editor doesn't undo a revision that someone else publishes" {
  play(() => {
    factory = trained_factory()
    tab = factory.open_editor()
    tab.type("Step 1", "Pese bem a glicerina")
    revise(factory.edu, factory.mixer, at_78)
    wait(5s)
    tab.click("Save and review")
    expect tab.value("Step 2") == "Aqueça a 78 °C"
    tab.click("Save and review")
    tab.click("Publish revision 3")
    expect published_texts(factory.edu, factory.mixer)
      == ["Pese bem a glicerina", "!Aqueça a 78 °C", "Misture por 10 min"]
  })
}
