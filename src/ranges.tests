import tasks
import test_tabs { css }
import server/scenarios { power_loss, start }
import ../share/amounts { Amount, Number, Range, range }
import ../share/months { month }
import ../share/own_ranges { period }
import ./explanations
import ./firm { Firm, new_firm, no_effect, proposal, set_ranges }
import ./home
import ./main { play }
import ./returns
import ./trends { position }

// Gives the range that Leeds's form has for wages, in each month from October to January.
fn normal_wages(firm: Firm) -> List<Range> {
  month("2026-10").through(month("2027-01")).map(it => {
    firm.ann.send(Server.returns.form_for(firm.leeds, it)).prompts[0].normal
  })
}

test "a branch's own range replaces the firm's, at that branch and in those months" with scenarios {
  play(() => {
    firm = new_firm("2026-10")
    firm.set_own_wages("2026-11", none, range(27_000, 33_000))
    power_loss()
    start([])
    (normal, odd): (List<Amount>, List<Amount>) = ([27_000, 33_000], [33_000.01, 20_000])
    for wages in normal {
      firm.file("2026-11", wages, 0)
      expect firm.standings("2026-11") == [:normal, :normal]
    }

    for wages in odd {
      expect firm.file("2026-11", wages, 0) fails e and e.message.contains("reason for Wages")
    }

    expect firm.file("2026-10", 30_000, 0) fails e and e.message.contains("reason for Wages")
    expect firm.file_york("2026-11", 30_000, 0) fails e and e.message.contains("reason for Wages")

    firm.file_york("2026-11", 20_000, 0)
    expect firm.rae.get("/downloads/2026-11").body.lines()[1..] == [
      "Leeds,Wages,33000.00,27000.00,33000.00,Normal",
      "Leeds,Refunds,0.00,0.00,500.00,Normal",
      "York,Wages,20000.00,18000.00,22000.00,Normal",
      "York,Refunds,0.00,0.00,500.00,Normal",
    ]
  })
}

test "a change overwrites just its months, and the firm's leaves own ranges alone" with scenarios {
  play(() => {
    firm = new_firm("2026-10")
    (firms, own, christmas) = (range(18_000, 22_000), range(27_000, 33_000), range(35_000, 45_000))
    (raised, latest) = (range(19_000, 23_000), range(28_000, 34_000))
    firm.set_own_wages("2026-11", none, own)
    firm.set_own_wages("2026-12", "2026-12", christmas)
    firm.set_normal_wages("2026-11", raised)
    expect normal_wages(firm) == [firms, own, christmas, own]
    firm.set_own_wages("2027-01", none, none)
    expect normal_wages(firm) == [firms, own, christmas, raised]
    firm.set_own_wages("2026-11", none, latest)
    expect normal_wages(firm) == [firms, latest, latest, latest]
    expect firm.changes_recorded() == 5
  })
}

test "a correction is judged by the branch's own range" with scenarios {
  is_to_own_range = each(true, false)
  play(() => {
    firm = new_firm()
    firm.set_own_wages("2026-11", none, range(27_000, 33_000))
    reason_for = [36_000, 20_000].map(wages => {
      proposal(firm.wages, range(Number(wages), Number(wages)), "2026-11", "2026-11")
    })

    firm.file("2026-11", 36_000, 0, [reason_for[0]])
    if is_to_own_range {
      firm.file("2026-11", 30_000, 0)
    } else {
      expect firm.file("2026-11", 20_000, 0) fails e and e.message.contains("reason for Wages")
      firm.file("2026-11", 20_000, 0, [reason_for[1]])
    }

    :review(queue) = firm.rae.send(Server.home.show()) else panic("a reviewer gets the queue")
    expect queue.corrected.size == if is_to_own_range { 1 } else { 0 }
  })
}

test "only head office sets ranges, for real lines and months that are near and in order"
    with scenarios {
  play(() => {
    firm = new_firm("2026-10")
    wages = Setting { line_id: firm.wages, range: range(1, 2) }
    for caller in [firm.ann, firm.bo, firm.rae] {
      call = Server.ranges.set(firm.leeds, Seen.of(0), period("2026-11"), [copy wages], no_effect)
      expect caller.post_call(call).status() == 403
    }

    backward = `{"first_month":"2026-12","last_month":"2026-11"}`
    reply = firm.office.post(
      "/_calls/ranges/preview",
      "\{\"branch_id\":\"{firm.leeds}\",\"settings\":[],\"period\":{backward}\}",
    )
    expect reply.status() == 400 and reply.contains("The last month can't be before the first.")

    too_far = "Choose a month within ten years of this one."
    for (first, last) in [("2017-02", "2026-11"), ("2026-11", "2037-04"), ("2026-11", "9999-12")] {
      expect firm.set_own_wages(first, last, range(1, 2)) fails e and e.message == too_far
    }

    refused: List<(List<Setting>, Text)> = [
      ([], "Choose a range for at least one line."),
      ([copy wages, Setting { line_id: "tips", range: none }], "There's no such line."),
      ([copy wages, copy wages], "Give each line only once."),
    ]

    for (settings, message) in refused {
      expect set_ranges(firm.office, firm.leeds, "2026-11", none, settings) fails e
        and e.message == message
    }

    expect normal_wages(firm) == List.filled(4, range(18_000, 22_000))
    firm.set_own_wages("2017-03", "2037-03", range(1, 2))
    expect normal_wages(firm) == List.filled(4, range(1, 2))
  })
}

test "every screen shows a branch's own range, and says that it is" with scenarios, test_tabs {
  set_time_limit(2m)
  play(() => {
    firm = new_firm()
    firm.file("2027-02", 20_000, 700, [proposal(firm.refunds, range(0, 700), "2026-12", "2027-02")])
    firm.file_york("2027-02", 20_000, 0)
    set_ranges(firm.office, firm.leeds, "2027-01", "2027-03", [
      Setting { line_id: firm.wages, range: range(21_000, 23_000) },
      Setting { line_id: firm.refunds, range: range(0, 800) },
    ])

    for (screen, text) in [
      ("", "The normal range is £21,000 to £23,000 (branch's own)."),
      ("/returns/2027-02", "£0 to £800 (branch's own)"),
      ("/returns/2027-01/file", "Normal: £0 to £800 (branch's own)"),
      ("/explanations/1", "£0 to £500, then £0 to £800 (branch's own) from Jan 2027"),
      ("/lines/{firm.refunds}", "Normally £0 to £800 (branch's own)"),
    ] {
      expect firm.ann.open_tab("/branches/{firm.leeds}{screen}").has_text(css("main"), text)
    }

    december = firm.ann.open_tab("/branches/{firm.leeds}/returns/2026-12/file")
    expect december.texts(css(".sheet small"))
      == ["Normal: £18,000 to £22,000", "Normal: £0 to £500"]
    expect not firm.bo.open_tab("/").screen().contains("own")

    // The chart goes up to £800. December, January and April start 50%, 55% and 70% across.
    chart = firm.ann.open_tab("/branches/{firm.leeds}/lines/{firm.refunds}")
    expect chart.is_visible("The branch's own range") and chart.count(css("rect.own")) == 3
    for (band, height) in [("[x^='50']", 62.5), (".own[x^='55']", 100.0), ("[x^='70']", 62.5)] {
      expect position(chart, "rect.band{band}", ["height"]) == [height]
    }

    board = firm.rae.open_tab("/branches")
    expect board.texts(css(".own-range")) == ["£20,000", "£700"]
    expect ["a", "span"].map(tag => board.attribute(css("{tag}.own-range"), "data-tip")) == [
      "Flagged, needs a reason. Normally £21,000 to £23,000 (branch's own)",
      "Normally £0 to £800 (branch's own)",
    ]
  })
}

test "an own range that's the same as the firm's stays put when the firm's is narrowed"
    with scenarios, test_tabs {
  set_time_limit(2m)
  play(() => {
    firm = new_firm()
    firm.set_own_wages("2026-11", "2026-11", range(18_000, 22_000))
    firm.file("2026-11", 21_000, 0)
    firm.file_york("2026-11", 21_000, 0)
    firm.set_normal_wages("2026-11", range(18_000, 20_000))
    asked = proposal(firm.wages, range(20_000, 21_000), "2026-11", "2026-11")
    _ = firm.bo.send(Server.explanations.send(firm.york, none, asked))

    tab = firm.rae.open_tab("/branches/{firm.leeds}/returns/2026-11")
    expect tab.texts(css("tbody td"))[..4]
      == ["Wages", "£21,000", "£18,000 to £22,000 (branch's own)", "Normal"]
    tab.visit("/branches?month=2026-11")
    expect tab.texts(css(".own-range")) == ["£21,000"]
    expect tab.count(css("tbody tr:first-child .own-range")) == 1
    expect firm.rae.get("/downloads/2026-11").body.lines().filter(it => it.contains("Wages")) == [
      "Leeds,Wages,21000.00,18000.00,22000.00,Normal",
      `York,Wages,21000.00,18000.00,20000.00,"Flagged, in review"`,
    ]
    tab.visit("/")
    expect tab.texts(css("article h3")) == ["Wages at York"]
    expect tab.texts(css(".comparison")) == ["Other branches above normal: 0 of 1"]
  })
}

test "one screen has all of a branch's ranges, and changes several lines at once"
    with scenarios, test_tabs {
  play(() => {
    firm = new_firm()
    firm.file("2026-12", 20_000, 0)
    firm.set_own_wages("2026-11", none, range(19_000, 33_000))
    firm.set_normal_refunds("2027-02", range(0, 600))
    tab = firm.office.open_tab("/set-up/branches")
    tab.click("Ranges for Leeds")
    for (label, text) in [
      ("First month", "December 2026"),
      ("Last month", "November 2026"),
      ("Change to Wages", "Its own range"),
      ("Lowest for Wages", "£35,000"),
      ("Highest for Wages", "45000"),
      ("Change to Refunds", "Its own range"),
      ("Lowest for Refunds", "900"),
      ("Highest for Refunds", "0"),
    ] {
      tab.type(label, text)
    }

    tab.click("Change ranges")
    expect tab.texts(css(".field-error")) == [
      "The last month can't be before the first.",
      "The lowest figure can't be above the highest.",
    ]

    tab.type("Last month", "December 2026")
    tab.type("Highest for Refunds", "900")
    tab.click("Change ranges")
    expect tab.has_text(css("dialog.confirm"), "newly flag 2 filed figures, and clear 0 flags.")
    tab.click("Save the change")

    tab.type("Change to Wages", "The firm's range")
    tab.click("Change ranges")
    tab.click("Save the change")
    expect tab.texts(css(".plan li")) == [
      "Until Oct 2026: £18,000 to £22,000",
      "Nov 2026 only: £19,000 to £33,000 (branch's own)",
      "Dec 2026 only: £35,000 to £45,000 (branch's own)",
      "Jan 2027 to Feb 2027: £19,000 to £33,000 (branch's own)",
      "From Mar 2027: £18,000 to £22,000",
      "Until Nov 2026: £0 to £500",
      "Dec 2026 only: £900 to £900 (branch's own)",
      "Jan 2027 only: £0 to £500",
      "From Feb 2027: £0 to £600",
    ]
  })
}

test "if two people change a branch's ranges at once, neither overwrites the other unseen"
    with scenarios {
  simulate(only: [], () => play(() => {
    firm = new_firm("2026-10")
    offered = [range(1, 2), range(3, 4)]
    replies = tasks.map_index(offered.size, i => {
      own = Setting { line_id: firm.wages, range: offered[i] }
      call = Server.ranges.set(firm.leeds, Seen.of(0), period("2026-10"), [own], no_effect)
      firm.office.post_call(call)
    })

    expect replies.count(reply => reply.contains("changed since you saw it")) == 1
    expect normal_wages(firm)[0] == offered[if replies[0].status() == 200 { 0 } else { 1 }]
    expect firm.changes_recorded() == 1
  }))
}
