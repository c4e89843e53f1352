// Who is ready for a coming revision, on the board and on each person's own list.
import test_tabs { BrowserTab, css }
import server/scenarios { becomes_true }
import ./coming { announced, in_sao_paulo, words_in }
import ./main { play }
import ./schedules { Line, Member, at_70, at_78, for_15, go_to, line_expecting, march }
import ./sign_offs
import ./training

with scenarios, test_tabs

fn todays(board: BrowserTab) -> List<Text> { board.texts(css(".tile.toned")) }

fn foretold(board: BrowserTab) -> List<Text> { board.texts(css(".tile.foretold")) }

test "the board has the time, who is ready and each standing ahead, and flags a station with nobody" {
  play(() => {
    line = line_expecting(at_78)
    board = in_sao_paulo(line.tina, "/")
    expect words_in(board, ".ahead small") == ["Rev. 2 from Mar 8, 2027, 6:00 AM", "0 of 3 ready"]
    expect words_in(board, ".alert")
      == ["Nobody is ready for revision 2 of Mixer, which takes effect on Mar 8, 2027, 6:00 AM."]
    expect todays(board) == ["Up to date", "Up to date", "Not trained"]
    expect foretold(board) == ["Rev. 2: Suspended", "Rev. 2: Suspended", "Rev. 2: Not trained"]

    line.watch(line.ana, 2)
    line.watch(line.caio, 2)
    expect becomes_true(5s, () => board.is_visible("2 of 3 ready"))
    expect board.count(css(".alert")) == 0 and board.is_visible("2 of 3 cleared")
    expect board.texts(css(".total")) == ["2", "0", "1", "0"]
    expect todays(board) == ["Up to date", "Up to date", "Not trained"]
    expect foretold(board) == ["Rev. 2: Up to date", "Rev. 2: Suspended", "Rev. 2: Up to date"]

    go_to(march(8, "05:59"))
    expect board.is_visible("2 of 3 ready")
    go_to(march(8, "06:00"))
    expect becomes_true(5s, () => todays(board) == ["Up to date", "Suspended", "Up to date"])
    expect board.count(css(".ahead, .foretold")) == 0
  })
}

test "those who only have to read are ready at once" {
  play(() => {
    line = line_expecting(for_15)
    board = line.tina.open_tab("/")
    expect board.is_visible("2 of 3 ready") and board.count(css(".alert")) == 0
    board.click("bia, Mixer, Rev. 2: To read")
    expect board.address() == "/training/{line.bia.id}/{line.mixer}/2"
  })
}

test "an operator's list has the coming revision, its time and what it asks of them" {
  play(() => {
    (texts, asked) = each(
      (at_78, "Needs a demonstration"),
      (for_15, "Needs reading"),
      (at_70, "Nothing to catch up on"),
    )
    line = line_expecting(texts)
    tab = in_sao_paulo(line.ana.client, "/")
    expect words_in(tab, ".ahead > *") == [announced, asked, "Open revision 2"]
    expect tab.texts(css(".post-card strong")) == ["Cleared to run"]
    tab.click("Open revision 2")
    expect tab.address() == "/training/{line.ana.id}/{line.mixer}/2"

    line.watch(line.caio, 2)
    expect in_sao_paulo(line.caio.client, "/").texts(css(".post-card strong, .ahead b"))
      == ["Do not run", "Signed off ahead"]
  })
}
