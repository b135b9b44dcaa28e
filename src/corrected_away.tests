import test_tabs { css }
import server/backend
import server/private_rows { Private }
import server/scenarios
import ../share/amounts { Number, range }
import ../share/terms { Terms }
import ./firm { Firm, new_firm, proposal }
import ./main { play }
import ./unseen_corrections

fn labels(firm: Firm) -> List<Text> { firm.rae.open_tab("/").texts(css("article .badge")) }

test "a waiting explanation whose figure has been corrected away says so"
    with scenarios, test_tabs {
  // The new figure is normal, is covered, or is flagged and has a reason of its own.
  corrected = each(400, 700, 1_200)
  play(() => {
    firm = new_firm()
    if corrected == 700 {
      firm.explain(proposal(firm.refunds, range(600, 700), "2026-11", "2026-11"))
      firm.accept(1)
    }

    firm.file_900()
    higher = proposal(firm.refunds, range(1_100, 1_300), "2026-11", "2026-11")
    firm.file("2026-11", 20_000, Number(corrected), [higher])
    expect labels(firm)[0] == "Figure corrected"
    firm.set_normal_refunds("2026-11", range(0, 1_000))
    expect labels(firm)[0] == "Figure corrected"
  })
}

test "one that never had a flagged figure is still explained in advance" with scenarios, test_tabs {
  play(() => {
    firm = new_firm()
    firm.explain(proposal(firm.refunds, range(400, 900), "2026-12", "2026-12"))
    for refunds in [450, 300] { firm.file("2026-12", 20_000, Number(refunds)) }
    firm.file_900()
    firm.file("2026-11", 20_000, 400)
    firm.explain(proposal(firm.refunds, range(800, 2_000), "2026-11", "2026-11"))
    expect labels(firm) == ["Explained in advance", "Figure corrected", "Explained in advance"]
  })
}

test "a correction from before they were recorded isn't listed, but its explanation is labelled" {
  var db = state.starting_state()
  wider = Terms { ..state.asked(3).terms, range: range(30, 50) }
  state.save(edit db, Explanation { ..state.asked(3), terms: wider })
  for (number, wages) in [(2, 50), (3, 15)] {
    filing = Filing {
      ..state.january("leeds", Number(wages)),
      filed_at: Moment.epoch() + 1s * number,
      corrected_flags: none,
    }

    db.filings.insert(("leeds", number), Private("leeds", filing))
  }

  ann = backend.fake_user("ann")
  book = access.book(db, ann, "leeds")
  expect unseen_corrections.list(db, ann, book).is_empty()
  expect numbers_in(db, ann, book) == Set.of([3])
}
