// A return can be filed whenever its form shows nothing to put right, whatever became of its lines.
import test_tabs { BrowserTab, css }
import server/scenarios { wait }
import ../share/months { month }
import ./firm { Firm, first_page, new_firm }
import ./main { play }
import ./returns
import ./unsent { begin_november }

with scenarios, test_tabs

test "a return is filed without a line that's retired while its form is open" {
  (answer, is_reloaded) = (each("Keep mine", "Use theirs"), each(false, true))
  play(() => {
    firm = new_firm()
    tab = begin_november(firm)
    firm.set_retired(1, true)
    wait(2s)
    press_and_answer(tab, answer)
    if is_open(tab) and is_reloaded { tab.reload() }
    if is_open(tab) { press_and_answer(tab, answer) }

    expect filed(firm) == [("Wages", "25000.00")]
    expect firm.standings("2026-11") == [:in_review]
    expect first_page(firm.ann).map(it => (it.stage, it.reason.text, it.terms))
      == [(:waiting, "Refit of the shop", firm.refit().terms)]
  })
}

fn is_open(tab: BrowserTab) -> Bool { tab.address().ends_with("/file") }

// Presses the form's button, and gives the same answer to each question about someone's change.
fn press_and_answer(tab: BrowserTab, answer: Str) {
  tab.click(css("form .primary"))
  wait(2s)
  if tab.is_visible(answer) { tab.click(answer) }
  wait(2s)
}

fn filed(firm: Firm) -> List<(Text, Text)> {
  readings = firm.ann.send(Server.returns.show(firm.leeds, month("2026-11"))).readings
  readings.map(it => (it.line_name, "{it.figure.amount}"))
}
