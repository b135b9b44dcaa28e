// A range's two fields behave alike in each of the forms that have them.
import test_tabs { BrowserTab, css }
import server/scenarios
import ./firm { Firm, first_page, new_firm }
import ./forms { explaining, fill, november }
import ./main { play }

with scenarios, test_tabs

type Place = under_a_figure | explanation | firms_range | own_range

test "a range that's the wrong way round is refused, and stays as it was typed" {
  set_time_limit(2m)
  place = each(Place.all)
  play(() => {
    firm = new_firm()
    tab = fill_all_but_the_range(firm, place)
    ending = if place is :own_range { " for Wages" } else { "" }
    (lowest, highest) = ("Lowest{ending}", "Highest{ending}")
    fill(tab, [(lowest, "£26,000"), (highest, "24,000")])
    tab.click(css("form .primary"))

    expect tab.texts(css(".field-error")) == ["The lowest figure can't be above the highest."]
    expect (tab.value(lowest), tab.value(highest)) == ("£26,000", "24,000")
    expect first_page(firm.ann).is_empty() and firm.changes_recorded() == 0
    expect firm.standings("2026-11") fails e and e.kind is :not_found
  })
}

fn fill_all_but_the_range(firm: Firm, place: Place) -> BrowserTab {
  tab = match place {
    :under_a_figure => firm.ann.open_tab(november(firm))
    :explanation => firm.ann.open_tab(explaining(firm, firm.wages))
    :firms_range => firm.office.open_tab("/set-up/lines")
    :own_range => firm.office.open_tab("/set-up/branches/{firm.leeds}/ranges")
  }

  match place {
    :under_a_figure => fill(tab, [("Wages", "25000"), ("Refunds", "0"), ("Reason", "Refit")])
    :explanation => fill(tab, [("Reason", "Refit")])
    :firms_range => {
      tab.click("Change Wages")
      tab.click("Change the normal range")
    }
    :own_range => fill(tab, [("Change to Wages", "Its own range")])
  }

  tab
}
