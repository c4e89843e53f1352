import test_tabs { css }
import server/scenarios
import ./board { column_of }
import ./main { play }
import ./sample { sample_operator, with_sample }

with scenarios, test_tabs

test "an operator reads any procedure, and compares any two of its revisions" {
  play(() => {
    _ = with_sample()
    tab = sample_operator("marcos").open_tab("/procedures")
    expect column_of(tab, 2) == ["POP-110", "POP-120", "POP-210", "POP-220", "POP-310"]
    expect column_of(tab, 4) == ["2", "3", "2", "2", "2"]

    tab.click("Emulsion mixer")
    expect tab.count(css(".step")) == 8 and tab.count(css(".changed")) == 0
    expect tab.texts(css(".step:has(.critical-mark) .step-number")) == ["4", "6", "7"]

    tab.click("History")
    expect tab.texts(css(".changed .step-number")) == ["3", "4", "7"]
    expect tab.is_visible("Needs a demonstration")
    tab.type("From", "1")
    expect tab.texts(css(".changed .step-number")) == ["3", "4", "5", "–", "7"]
    tab.click(css(".timeline button", text: "Revision 2"))
    expect tab.texts(css(".changed .step-number")) == ["5", "–"] and tab.is_visible("Needs reading")
  })
}
