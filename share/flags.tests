import ./amounts { range }
import ./months { month }

// Leeds has agreed that wages will be from 30 to 40, from November to January.
fn agreed() -> Cover {
  asked = Terms {
    range: range(30, 40),
    first_month: month("2026-11"),
    last_month: month("2027-01"),
  }

  Cover { number: 1, branch_id: "leeds", line_id: "wages", terms: asked, status: :accepted }
}

fn wages(in_month: Str, amount: Amount) -> Figure {
  Figure { branch_id: "leeds", line_id: "wages", month: month(in_month), amount }
}

fn judged(figure: Figure, covers: [Cover]) -> Standing { judge(figure, range(10, 20), covers) }

test "both ends of each range are inside it, and the gap between the ranges is flagged" {
  expect judged(wages("2026-12", each(10, 20)), [agreed()]) == :normal
  expect judged(wages("2026-12", each(30, 40)), [agreed()]) == :covered
  expect judged(wages("2026-12", each(-15, 9.99, 20.01, 29.99, 40.01)), [agreed()]) == :needs_reason
}

test "an explanation covers its first and last months, and no others" {
  expect judged(wages(each("2026-11", "2027-01"), 35), [agreed()]) == :covered
  expect judged(wages(each("2026-10", "2027-02", "2027-11", "9999-12"), 35), [agreed()])
    == :needs_reason
}

test "an explanation covers only its own branch and line, once it's accepted" {
  figure = wages("2026-12", 35)
  expect judged(figure, []) == :needs_reason
  expect judged(figure, [Cover { ..agreed(), branch_id: "york" }]) == :needs_reason
  expect judged(figure, [Cover { ..agreed(), line_id: "rent" }]) == :needs_reason
  expect judged(figure, [Cover { ..agreed(), status: each(:returned, :withdrawn) }])
    == :needs_reason

  waiting = Cover { ..agreed(), status: :waiting }
  expect judged(figure, [copy waiting]) == :in_review
  expect judged(figure, [copy waiting, agreed(), waiting]) == :covered
}

test "a surprise is beyond what was agreed, follows one that ran out, or is fresh" {
  expect wages("2027-01", 45).surprise([agreed()]) == :beyond(agreed())
  expect wages("2027-02", 45).surprise([agreed()]) == :ran_out(agreed())
  expect wages(each("2026-10", "2027-03"), 45).surprise([agreed()]) == :fresh
  expect wages("2027-02", 45).surprise([Cover { ..agreed(), status: :returned }]) == :fresh
  expect wages("2027-02", 45).surprise([Cover { ..agreed(), line_id: "rent" }]) == :fresh
}
