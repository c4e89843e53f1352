// Signing off a revision before it takes effect.
import calls { ExportCall, Seen }
import test_tabs { css }
import server/scenarios { kill, start, wait }
import ./coming { announced, in_sao_paulo, words_in }
import ./crews
import ./drafting { revise }
import ./fixtures { at_70, at_78, for_15 }
import ./main { play }
import ./schedules {
  Line, Member, as_today, both_suspended, go_to, line_expecting, march, member, mixer_line,
}
import ./sign_offs
import ./training

with scenarios, test_tabs

fn Line.reading(self, who: Member, revision: Int) -> ExportCall<()> {
  Server.sign_offs.confirm_reading(@sheet(who, revision))
}

fn Line.revoke(self, who: Member) {
  @tina.send(Server.sign_offs.revoke(@sheet(who, each(1, 2)), "Engano"))
}

test "a critical change that's coming is shown as reworded, and can't be confirmed by reading" {
  play(() => {
    line = line_expecting(at_78)
    tab = in_sao_paulo(line.ana.client, "/training/{line.ana.id}/{line.mixer}/1")
    tab.click("Open revision 2")
    expect words_in(tab, ".coming-notice p") == [announced]
    expect tab.texts(css(".changed .step-number, .changed [class*=change-]")) == ["2", "Reworded"]
    expect tab.texts(css(".ahead-verdict strong, .ahead-verdict .badge"))
      == ["Needs a demonstration", "Up to date"]
    expect not tab.is_visible("Confirm revision 2")
    expect line.ana.client.send(line.reading(line.ana, 2)) fails e
      and e.message.contains("Reading isn't enough")
  })
}

test "a demonstration ahead counts from the revision's time, even if the server is off then" {
  play(() => {
    line = line_expecting(at_78)
    line.watch(line.ana, 2)
    tab = line.tina.open_tab("/training/{line.caio.id}/{line.mixer}/2")
    tab.click("Watched: Aqueça a 78 °C")
    tab.click("Record demonstration")
    expect tab.texts(css(".ahead-verdict strong, .ahead-verdict .badge"))
      == ["Signed off ahead", "Not trained"]
    tab.close()
    expect line.standings() == as_today
    records = line.tina.send(Server.training.all_records())

    if each(true, false) {
      go_to(march(8, "05:59"))
      expect line.standings() == as_today
      go_to(march(8, "06:00"))
    } else {
      go_to(march(8, "05:00"))
      kill()
      wait(2h)
      start([])
    }

    expect line.standings() == "qualified suspended qualified"
    expect line.tina.send(Server.training.all_records()) == records
  })
}

test "catching up on the current revision doesn't undo a sign-off ahead" {
  play(() => {
    line = line_expecting(at_78)
    line.watch(line.caio, 2)
    line.watch(line.caio, 1)
    expect line.standings() == "qualified qualified qualified"
    expect line.watch(line.caio, each(1, 2)) fails e and e.message.contains("nothing to sign")
    go_to(march(8, "06:00"))
    expect line.standings() == "suspended suspended qualified"
  })
}

test "a revocation cancels both sign-offs, and is possible with either" {
  play(() => {
    line = line_expecting(at_78)
    for revision in each<List<Int>>([2, 1], [2], [1]) { line.watch(line.caio, revision) }
    expect line.tina.open_tab("/training/{line.caio.id}/{line.mixer}/1")
      .is_visible("Revoke qualification…")
    line.revoke(line.caio)
    expect line.standings() == as_today
    go_to(march(8, "06:00"))
    expect line.standings() == both_suspended
  })
}

test "an ordinary change can be read ahead" {
  play(() => {
    line = line_expecting(for_15)
    tab = line.ana.client.open_tab("/training/{line.ana.id}/{line.mixer}/2")
    tab.click("Read: Misture por 15 min")
    tab.click("Confirm revision 2")
    tab.close()
    expect line.standings() == as_today
    go_to(march(8, "06:00"))
    expect line.standings() == "qualified to_read untrained"
    expect line.bia.client.send(Server.training.mine()).posts[0].progress.change_count == 1
  })
}

test "reading ahead a revision that undoes a critical change ends no suspension before its time" {
  play(() => {
    line = mixer_line()
    revise(line.edu, line.mixer, [at_70[0], "Aqueça a 78 °C", at_70[2]])
    line.plan(line.mixer, [at_70[0], "Aqueça a 70 °C", at_70[2]], march(8, "06:00"))
    line.ana.client.send(line.reading(line.ana, 3))
    expect line.standings() == both_suspended
    go_to(march(8, "06:00"))
    expect line.standings() == "qualified to_read untrained"
  })
}

test "a trainer doesn't witness their own demonstration ahead" {
  play(() => {
    (line, tom) = (line_expecting(at_78), member("tom", :trainer))
    line.tina.send(Server.crews.assign(line.mixer, [tom.id]))
    expect tom.client.send(Server.sign_offs.record_demonstration(line.sheet(tom, 2), "")) fails e
      and e.message.contains("your own demonstration")
    expect tom.client.send(Server.training.mine()).record.is_empty()
  })
}
