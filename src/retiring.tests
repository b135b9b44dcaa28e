// A return can be filed whenever its form shows nothing to put right, whatever became of its lines.
import test_tabs { BrowserTab, css }
import server/scenarios { wait }
import ../share/amounts { range }
import ../share/months { month }
import ./filing { Sheet, SheetRow }
import ./firm { Firm, file_as, first_page, new_firm }
import ./forms { begin_november, fill, november, reason_in }
import ./lines
import ./main { play }
import ./returns { Prompt }

with scenarios, test_tabs

test "a return is filed without a line that's retired while its form is open" {
  (answer, is_reloaded) = (each("Keep mine", "Use theirs"), each(false, true))
  play(() => {
    firm = new_firm()
    tab = begin_november(firm)
    firm.retire(firm.refunds)
    wait(2s)
    press_and_answer(tab, answer)
    if is_open(tab) and is_reloaded { tab.reload() }
    if is_open(tab) { press_and_answer(tab, answer) }

    expect filed(firm) == [("Wages", "25000.00")]
    expect firm.standings("2026-11") == [:in_review]
    expect first_page(firm.ann).map(it => (it.stage, it.reason.text, it.terms))
      == [(:waiting, "Refit of the shop", firm.refit().terms)]
  })
}

test "a retired line's figure is quoted, and the line is blank when it's put back" {
  play(() => {
    firm = new_firm()
    tab = firm.ann.open_tab(november(firm))
    fill(tab, [("Wages", "25000"), ("Reason", "Refit"), ("Lowest", "24000"), ("Highest", "26000")])
    fill(tab, [("Refunds", "123")])
    firm.retire(firm.refunds)
    wait(5s)
    expect tab.texts(css(".sheet-line strong")) == ["Wages"]
    expect tab.has_text(css("#notices"), "You had typed: “123”")

    firm.put_back(firm.refunds)
    wait(5s)
    expect (tab.value("Wages"), tab.value("Refunds")) == ("25000", "")
    expect reason_in(tab) == ["Refit", "24000", "26000", "2026-11"]
  })
}

test "if a line is retired while a return is closed, all that was typed is listed" {
  play(() => {
    firm = new_firm()
    begin_november(firm).close()
    firm.retire(firm.refunds)
    tab = firm.ann.open_tab(november(firm))
    expect tab.texts(css("form dd")).sorted()
      == ["0", "24000", "25000", "26000", "January 2027", "Refit of the shop"]

    fill(tab, [("Wages", "20000")])
    press_and_answer(tab, "Keep mine")
    expect filed(firm) == [("Wages", "20000.00")]
  })
}

type Line = wages | refunds
type Entry = normal | blank | not_a_number | odd_with_half_a_reason

type Step =
  | retire(Line)
  | put_back(Line)
  | add_line
  | colleague_files
  | enter_refunds(Entry)
  | press
  | reload

type Steps = List<Step> where 3 <= it.size <= 7

test "a form that shows nothing to put right is filed as it shows" (steps: Steps, is_mine: Bool) {
  set_time_limit(10m)
  play(() => {
    firm = new_firm()
    answer = if is_mine { "Keep mine" } else { "Use theirs" }
    add_line(firm)
    tab = begin_november(firm)
    for step in steps {
      take_step(firm, tab, step, answer)
      wait(2s)
      if not is_open(tab) { tab.click("Correct a figure") }
    }

    // The first press may be stopped, to point out what someone else has changed.
    var shown = put_right(firm, tab)
    press_and_answer(tab, answer)
    if is_open(tab) {
      shown = put_right(firm, tab)
      press_and_answer(tab, answer)
    }

    expect not is_open(tab) and filed(firm) == shown
  })
}

fn take_step(firm: Firm, tab: BrowserTab, step: Step, answer: Str) {
  match step {
    :retire(line) => firm.retire(id_of(firm, line))
    :put_back(line) => firm.put_back(id_of(firm, line))
    :add_line => add_line(firm)
    :colleague_files => {
      rows = prompts(firm).map(it => SheetRow { line_id: it.line_id, amount: it.normal.high })
      file_as(firm.ann, firm.leeds, "2026-11", Sheet { rows }, [])
    }
    :enter_refunds(entry) => if prompts(firm).any(it => it.name == "Refunds") {
      fill(tab, [("Refunds", typed_for(entry))])
      if entry is :odd_with_half_a_reason {
        tab.type(css("[aria-label='Explain Refunds'] [name$=low] label input"), "about")
      }
    }
    :press => press_and_answer(tab, answer)
    :reload => tab.reload()
  }
}

fn id_of(firm: Firm, line: Line) -> Text {
  if line is :wages { firm.wages } else { firm.refunds }
}

table typed_for(entry: Entry) -> Str {
  :normal                 => "7"
  :blank                  => ""
  :not_a_number           => "seven"
  :odd_with_half_a_reason => "700"
}

fn add_line(firm: Firm) {
  number = firm.office.send(Server.lines.list()).size + 1
  _ = firm.office.send(Server.lines.add("Line {number}", :pounds, range(0, 500)))
}

fn prompts(firm: Firm) -> List<Prompt> {
  firm.ann.send(Server.returns.form_for(firm.leeds, month("2026-11"))).prompts
}

// Ann retypes each figure that's missing, unreadable or unexplained. Gives what the form then
// shows.
fn put_right(firm: Firm, tab: BrowserTab) -> List<(Text, Text)> {
  var shown: List<(Text, Text)> = []
  for Prompt { name, unit, normal, .. } in prompts(firm) {
    is_explained =
      tab.count(css("[aria-label='Explain {name}']:not([hidden])")) == 0 or name == "Wages"
    if unit.read(tab.value(name)) is none or not is_explained {
      fill(tab, [(name, "{normal.low}")])
    }

    shown.push((copy name, "{unit.read(tab.value(name)) else panic("it's been put right")}"))
  }

  shown
}

fn is_open(tab: BrowserTab) -> Bool { tab.address().ends_with("/file") }

// Presses the form's button, and gives the same answer to each question about someone's change.
fn press_and_answer(tab: BrowserTab, answer: Str) {
  tab.click(css("form .primary"))
  wait(2s)
  for _ in 0..tab.count(css("button", text: answer)) {
    // A click needs a target that matches just one button.
    targets = List.filled_by(12, i => css("form :nth-child({i + 1}) > button", text: answer))
      + List.filled_by(12, i => css(".sheet-line:nth-child({i + 1}) button", text: answer))
    tab.click(targets.first_where(it => tab.count(it) == 1) else panic("no question stands alone"))
    wait(1s)
  }
}

fn filed(firm: Firm) -> List<(Text, Text)> {
  readings = firm.ann.send(Server.returns.show(firm.leeds, month("2026-11"))).readings
  readings.map(it => (it.line_name, "{it.figure.amount}"))
}
