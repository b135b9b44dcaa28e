// The line under an explanation's figure, which says whether other branches were odd too.
import calls { Edit, Seen }
import test_tabs { BrowserTab, css }
import server/scenarios { TestClient, wait }
import ../share/amounts { Number, range }
import ../share/months { month }
import ../share/own_ranges { Setting }
import ./branches { Branch }
import ./cases
import ./filing { Sheet, SheetRow }
import ./firm { Firm, file_as, first_page, new_firm, proposal, set_ranges }
import ./home
import ./lines
import ./main { play }
import ./people { invited }
import ./readings { Reading }
import ./returns
import ./review
import ./explanations

data Shop { id: Text, manager: TestClient }
data Chain { firm: Firm, leeds: Shop, york: Shop, hull: Shop, bath: Shop, ely: Shop }

fn open_shop(firm: Firm, name: Str) -> Shop {
  id = firm.office.send(Server.branches.add(name, month("2026-11")))
  Shop { id, manager: invited(name.lower_ascii(), :manager, id).0 }
}

// In November, Leeds and York have high wages that are in review, and Hull's are covered. Bath's
// are at the top of the range, and Ely hasn't filed.
fn new_chain() -> Chain {
  firm = new_firm()
  chain = Chain {
    leeds: Shop { id: firm.leeds, manager: firm.ann },
    york: Shop { id: firm.york, manager: firm.bo },
    hull: open_shop(firm, "Hull"),
    bath: open_shop(firm, "Bath"),
    ely: open_shop(firm, "Ely"),
    firm,
  }

  firm.file("2026-11", 25_000, 0, [firm.refit()])
  chain.file(chain.york, "2026-11", 23_000)
  chain.file(chain.hull, "2026-11", 24_000)
  firm.rae.send(Server.review.accept(chain.hull.id, 1))
  chain.file(chain.bath, "2026-11", 22_000)
  chain
}

// Files or corrects a shop's wages, with a reason if they need one.
fn Chain.file(self, shop: Shop, in_month: Str, wages: Amount) {
  reason = proposal(@firm.wages, range(wages, wages), in_month, in_month)
  file_as(shop.manager, shop.id, in_month, @firm.sheet(wages, 0), [reason])
}

fn Chain.set_own_wages(self, shop: Shop, first: Str, last: Str?, own: Range?) {
  set_ranges(@firm.office, shop.id, first, last, [Setting { line_id: @firm.wages, range: own }])
}

// Gives the comparisons on the queue's card with this title.
fn Chain.card(self, title: Str) -> List<Text> {
  tab = @firm.rae.open_tab("/")
  at = tab.texts(css("h3")).find(title) else panic("the queue has no such card")
  shown = tab.texts(css("article:nth-of-type({at + 1}) .comparison"))
  tab.close()
  shown
}

fn comparisons_on(tab: BrowserTab) -> List<Text> { tab.texts(css(".comparison")) }

test "the queue and an explanation's screen compare it, before and after it's accepted"
    with scenarios, test_tabs {
  play(() => {
    chain = new_chain()
    expect chain.card("Wages at Leeds") == ["Other branches above normal: 2 of 3"]
    tab = chain.firm.rae.open_tab("/branches/{chain.leeds.id}/explanations/1")
    expect comparisons_on(tab) == ["Other branches above normal: 2 of 3"]
    tab.click("Accept Wages at Leeds")
    tab.click("Accept explanation")
    expect chain.firm.standings("2026-11") == [:covered, :normal]
    expect comparisons_on(tab) == ["Other branches above normal: 2 of 3"]

    // The open screen follows a later return.
    chain.file(chain.ely, "2026-11", 30_000)
    wait(5s)
    expect comparisons_on(tab) == ["Other branches above normal: 3 of 4"]
  })
}

test "only figures on the same side count" with scenarios, test_tabs {
  play(() => {
    chain = new_chain()
    chain.file(chain.ely, "2026-11", 15_000)
    expect chain.card("Wages at Leeds") == ["Other branches above normal: 2 of 4"]
    expect chain.card("Wages at York") == ["Other branches above normal: 2 of 4"]
    expect chain.card("Wages at Ely") == ["Other branches below normal: 0 of 4"]

    chain.file(chain.bath, "2026-11", 18_000)
    expect chain.card("Wages at Ely") == ["Other branches below normal: 0 of 4"]
    chain.file(chain.bath, "2026-11", 17_999.99)
    expect chain.card("Wages at Ely") == ["Other branches below normal: 1 of 4"]
  })
}

test "the counts follow corrections, to the penny" with scenarios, test_tabs {
  play(() => {
    chain = new_chain()
    chain.file(chain.york, "2026-11", 21_000)
    expect chain.card("Wages at Leeds") == ["Other branches above normal: 1 of 3"]
    chain.file(chain.bath, "2026-11", 22_000.01)
    expect chain.card("Wages at Leeds") == ["Other branches above normal: 2 of 3"]
  })
}

test "each branch is judged by its own range" with scenarios, test_tabs {
  play(() => {
    chain = new_chain()
    chain.set_own_wages(chain.hull, "2026-11", none, range(23_000, 27_000))
    expect chain.card("Wages at Leeds") == ["Other branches above normal: 1 of 3"]
    chain.set_own_wages(chain.bath, "2026-11", "2026-11", range(10_000, 14_000))
    expect chain.card("Wages at Leeds") == ["Other branches above normal: 2 of 3"]

    // Leeds's figure is then low, though it's the highest of them all.
    chain.set_own_wages(chain.leeds, "2026-11", none, range(30_000, 34_000))
    expect chain.card("Wages at Leeds") == ["Other branches below normal: 0 of 3"]
  })
}

test "each month's figure has its own comparison" with scenarios, test_tabs {
  play(() => {
    chain = new_chain()
    chain.file(chain.leeds, "2026-12", 25_500)
    expect chain.firm.rae.open_tab("/").texts(css("article:first-of-type dd > *"))[..4] == [
      "£25,000 in Nov 2026, £3,000 above normal",
      "Other branches above normal: 2 of 3",
      "£25,500 in Dec 2026, £3,500 above normal",
      "No other branch has this figure yet",
    ]

    chain.file(chain.york, "2026-12", 20_000)
    expect chain.card("Wages at Leeds")
      == ["Other branches above normal: 2 of 3", "Other branches above normal: 0 of 1"]
  })
}

test "a return that doesn't have the line isn't counted" with scenarios, test_tabs {
  play(() => {
    chain = new_chain()
    overtime = chain.firm.office.send(Server.lines.add("Overtime", :pounds, range(0, 1_000)))
    var sheet = chain.firm.sheet(20_000, 0)
    sheet.rows.push(SheetRow { line_id: overtime, amount: 1_500 })
    reason = proposal(overtime, range(1_500, 1_500), "2026-11", "2026-11")
    file_as(chain.ely.manager, chain.ely.id, "2026-11", sheet, [reason])
    expect chain.card("Overtime at Ely") == ["No other branch has this figure yet"]
    expect chain.card("Wages at Leeds") == ["Other branches above normal: 2 of 4"]
  })
}

test "closed branches and retired lines still count" with scenarios, test_tabs {
  play(() => {
    chain = new_chain()
    chain.firm.close(chain.hull.id, month("2026-11"))
    chain.firm.retire(chain.firm.wages)
    expect chain.card("Wages at Leeds") == ["Other branches above normal: 2 of 3"]
  })
}

test "an explanation that lists no figure has no comparison" with scenarios, test_tabs {
  play(() => {
    chain = new_chain()
    planned = proposal(chain.firm.wages, range(30_000, 32_000), "2027-02", "2027-02")
    _ = chain.bath.manager.send(Server.explanations.send(chain.bath.id, none, planned))
    expect chain.card("Wages at Bath").is_empty()
    expect chain.card("Wages at Leeds") == ["Other branches above normal: 2 of 3"]
  })
}

test "head office sees the comparison, and a manager isn't even sent it" with scenarios, test_tabs {
  play(() => {
    Chain { firm, .. } = new_chain()
    address = "/branches/{firm.leeds}/explanations/1"
    expect comparisons_on(firm.office.open_tab(address)) == ["Other branches above normal: 2 of 3"]
    expect firm.ann.open_tab(address).texts(css(".facts dd"))[0]
      == "£25,000 in Nov 2026, £3,000 above normal"
    expect firm.ann.send(Server.cases.show(firm.leeds, 1)).comparisons is none
  })
}

// ## Counting by hand
// The model in model.tests has just two branches, so its counts never get past 1.

type Which = Int where 0 <= it <= 4
type When = Int where 0 <= it <= 1   // November or December
type Level = Int where 0 <= it <= 4  // an amount, of which 1 to 3 start out normal
type Step = file(Which, When, Level) | set_own(Which, When, Level?) | set_firms(When, Level)
type Steps = List<Step> where 10 <= it.size <= 20

test "each count is what a reviewer gets by opening the other branches' returns" (steps: Steps)
    with scenarios {
  set_time_limit(10m)
  play(() => {
    chain = new_chain()
    (rae, shops) = (chain.firm.rae, [chain.leeds, chain.york, chain.hull, chain.bath, chain.ely])
    for step in steps {
      match step {
        :file(which, when, level) => chain.file(shops[which], month_at(when), wages_at(level))
        :set_own(which, when, level) =>
          chain.set_own_wages(shops[which], month_at(when), month_at(when), level.map(only))
        :set_firms(when, level) => chain.firm.set_normal_wages(month_at(when), only(level))
      }

      :review(queue) = rae.send(Server.home.show()) else panic("a reviewer gets the queue")
      opened = first_page(rae).map(it => rae.send(Server.cases.show(it.branch_id, it.number)))
      for case in queue.waiting + opened {
        expect case.comparisons == case.readings.map(it => count_by_hand(rae, shops, it))
      }
    }
  })
}

fn month_at(when: When) -> Text { "2026-{11 + when}" }
fn wages_at(level: Level) -> Amount { Number(16_000 + 2_000 * level) }
fn only(level: Level) -> Range { range(wages_at(level), wages_at(level)) }

fn count_by_hand(reviewer: TestClient, shops: [Shop], odd: Reading) -> Comparison {
  var filed = 0, same_side = 0
  for shop in shops {
    call = Server.returns.show(shop.id, odd.figure.month)
    if shop.id == odd.figure.branch_id or reviewer.post_call(call).status() == 404 { continue }
    other = reviewer.send(call).readings[0]
    filed += 1
    if other.standing is not :normal and is_high(other) == is_high(odd) { same_side += 1 }
  }

  Comparison { filed, same_side }
}

fn is_high(reading: Reading) -> Bool { reading.figure.amount > reading.normal.high }
