import test_tabs { css }
import server/scenarios { wait }
import ../share/amounts { Number, range }
import ./explanations
import ./firm { Firm, new_firm, proposal }
import ./forms { fill }
import ./main { play }
import ./review

// York sends the oldest explanation, and Leeds sends 30 more, which push it off the first page.
fn a_long_list() -> Firm {
  firm = new_firm()
  oldest = proposal(firm.wages, range(24_000, 26_000), "2026-11", "2027-01", "The café flooded")
  firm.file_york("2026-11", 25_000, 0, [oldest])
  for i in 1..=30 {
    firm.explain(
      proposal(firm.refunds, range(0, Number(600 + i)), "2027-04", "2027-06", "Recall {i}")
    )
  }

  firm
}

test "the list comes a page at a time, and its search, filters and sorting cover every page"
    with scenarios, test_tabs {
  play(() => {
    tab = a_long_list().rae.open_tab("/explanations")
    reasons = css("tbody .excerpt")
    expect tab.texts(reasons) == List.filled_by(25, i => "Recall {30 - i}")
    tab.click("Next page")
    expect tab.texts(reasons) == List.filled_by(5, i => "Recall {5 - i}") + ["The café flooded"]

    for typed in ["CAFE", "york wages", "£24,000", "jan 2027", "2027-01", "flooded waiting"] {
      tab.type("Search", typed)
      wait(1s)
      expect tab.texts(reasons) == ["The café flooded"]
    }

    for (filter, choice) in [("Filter by Branch", "York"), ("Filter by Line", "Wages")] {
      tab.visit("/explanations")
      tab.click(filter)
      tab.click(css("label", text: choice))
      expect tab.texts(reasons) == ["The café flooded"]
    }

    tab.visit("/explanations")
    tab.click(css("th button", text: "Months"))
    expect tab.texts(reasons)[..2] == ["The café flooded", "Recall 30"]
  })
}

test "a search finds an amount as the list shows it" with scenarios, test_tabs {
  play(() => {
    firm = new_firm()
    firm.explain(firm.refit())
    tab = firm.rae.open_tab("/explanations")
    for (typed, count) in [("24,000", 1), ("24000", 0)] {
      fill(tab, [("Search", typed)])
      expect tab.count(css("tbody .excerpt")) == count
    }
  })
}

test "an empty list says so, and a link past the last page shows that page"
    with scenarios, test_tabs {
  play(() => {
    firm = new_firm()
    tab = firm.rae.open_tab("/explanations")
    expect tab.is_visible("Nothing has needed explaining yet.")
    firm.explain(firm.refit())
    tab.visit("/explanations?page=9&sort=nonsense")
    wait(5s)
    expect tab.texts(css("tbody .excerpt")) == ["Refit"] and tab.count(css("[aria-busy=true]")) == 0
  })
}

test "a manager's search, filters, choices and total are for their own branch alone"
    with scenarios {
  play(() => {
    firm = a_long_list()
    own = firm.ann.send(Server.explanations.list(Query {}))
    expect own.page.total == 30
    expect (own.choices.lines + own.choices.branches).map(it => it.label) == ["Refunds", "Leeds"]
    for query in [Query { search: "flooded" }, Query { filter: "branch:{firm.york}" }] {
      expect firm.rae.send(Server.explanations.list(query)).page.total == 1
      expect firm.ann.send(Server.explanations.list(query)).page.total == 0
    }
  })
}

data Sent { is_from_york: Bool, is_for_wages: Bool, ends_in_may: Bool, is_returned: Bool }
type History = List<Sent> where 6 <= it.size <= 12

// Each column has two values, and this is true for the one that sorts last.
fn Sent.sorts_last(self, column: SortColumn) -> Bool {
  match column {
    :line => @is_for_wages
    :branch => @is_from_york
    :last_month => @ends_in_may
    :stage => @is_returned
  }
}

test "the pages have each matching explanation once, in the order that was asked for" (
  history: History,
  first: (SortColumn, Bool),
  second: (SortColumn, Bool),
) with scenarios {
  set_time_limit(5m)
  play(() => {
    firm = new_firm()
    for i, it in history {
      (manager, branch_id) = if it.is_from_york {
        (firm.bo, firm.york)
      } else {
        (firm.ann, firm.leeds)
      }

      line_id = if it.is_for_wages { firm.wages } else { firm.refunds }
      last = if it.ends_in_may { "2027-05" } else { "2027-04" }
      asked = proposal(line_id, range(Number(i), Number(i)), "2027-04", last, "{i}")
      number = manager.send(Server.explanations.send(branch_id, none, asked))
      if it.is_returned {
        firm.rae.send(Server.review.send_back(branch_id, number, "No"))
      }
    }

    sort = [first, second]
      .map(((column, is_descending)) => "{if is_descending { "-" } else { "" }}{column.name}")
      .join(",")
    in_order = List
      .filled_by(history.size, i => i)
      .sorted_by(
        i => (
          history[i].sorts_last(first.0) != first.1,
          history[i].sorts_last(second.0) != second.1,
          -Int(i),
        )
      )

    for (filter, expected) in [
      (Text(""), in_order.filter(_ => true)),
      (Text("stage:returned"), in_order.filter(i => history[i].is_returned)),
      (
        "line:{firm.wages},branch:{firm.york},stage:waiting,stage:returned",
        in_order.filter(i => history[i].is_for_wages and history[i].is_from_york),
      ),
    ] {
      var shown = List<Text>()
      for page in 1..=max(1, expected.size.ceil_div(4)) {
        listed = firm.rae.send(Server.explanations.list(Query { filter, sort, page, page_size: 4 }))
        expect listed.page.total == expected.size
        shown.append(listed.page.rows.map(it => it.reason.text))
      }

      expect shown == expected.map(i => "{i}")
    }
  })
}

test "any query at all gets an answer" (query: Query) with scenarios {
  set_time_limit(5m)
  play(() => {
    firm = new_firm()
    firm.explain(firm.refit())
    expect firm.rae.send(Server.explanations.list(query)).page.rows.size <= 1
  })
}
