// A manager's two long forms have to keep what's been entered, until it's sent or given up.
import test_tabs { BrowserTab }
import server/scenarios { wait }
import ./account { sign_in_by_form }
import ./firm { Firm, first_page, new_firm }
import ./main { play }

type Interruption = pause | reload | link_and_back | blank_figure | normal_figure
type Interruptions = List<Interruption> where it.size == 5

const refit: List<(Text, Text)> = [("Reason", "Refit"), ("Lowest", "24000"), ("Highest", "26000")]

test "a return is filed as it was typed, however that's interrupted" (interruptions: Interruptions)
    with scenarios, test_tabs {
  set_time_limit(5m)
  play(() => {
    firm = new_firm()
    tab = firm.ann.open_tab("/branches/{firm.leeds}/returns/2026-11/file")
    enter(tab, "Wages", "25000")
    for i, (label, text) in refit
        + [("Last month that it applies", "January 2027"), ("Refunds", "0")] {
      enter(tab, label, text)
      interrupt(tab, interruptions[i])
    }

    tab.click("File return")
    expect_refit_was_sent(firm)
    expect firm.standings("2026-11") == [:in_review, :normal]
  })
}

test "an explanation is sent as it was typed, however that's interrupted"
    with scenarios, test_tabs {
  interruption: Interruption = each(:reload, :link_and_back)
  after = each(0..5)
  play(() => {
    firm = new_firm()
    tab = firm.ann.open_tab("/branches/{firm.leeds}/lines/{firm.wages}/explain")
    for i, (label, text) in refit
        + [("First month", "November 2026"), ("Last month", "January 2027")] {
      enter(tab, label, text)
      if i == after { interrupt(tab, interruption) }
    }

    tab.click("Send for review")
    expect_refit_was_sent(firm)
  })
}

test "canceling or signing out erases what was typed" with scenarios, test_tabs {
  (is_return, is_canceled) = (each(true, false), each(true, false))
  play(() => {
    firm = new_firm()
    screen = if is_return { "returns/2026-11/file" } else { "lines/{firm.wages}/explain" }
    label = if is_return { "Wages" } else { "Lowest" }
    tab = firm.ann.open_tab("/branches/{firm.leeds}/{screen}")
    enter(tab, label, "20000")
    if is_canceled {
      tab.click("Cancel")
    } else {
      tab.click("Sign out")
      sign_in_by_form(tab, "ann", "a-password")
    }

    tab.visit("/branches/{firm.leeds}/{screen}")
    wait(1s)
    expect tab.value(label) == ""
  })
}

fn enter(tab: BrowserTab, label: Str, text: Str) {
  tab.type(label, text)
  wait(1s)
}

fn interrupt(tab: BrowserTab, interruption: Interruption) {
  match interruption {
    :pause => {}
    :reload => tab.reload()
    :link_and_back => {
      tab.click("Explanations")
      tab.back()
    }
    :blank_figure | :normal_figure => {
      enter(tab, "Wages", if interruption is :blank_figure { "" } else { "20000" })
      enter(tab, "Wages", "25000")
    }
  }

  wait(2s)
}

fn expect_refit_was_sent(firm: Firm) {
  sent = first_page(firm.ann)
  expect sent.map(it => (it.reason.text, it.terms)) == [("Refit", firm.refit().terms)]
}
