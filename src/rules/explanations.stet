// The rules about sending an explanation, and what may then become of it.
import server/private_rows { Reader }
import server/saved_state { Tx }
import ../book { Book }
import ../facts
import ../records { Explanation }
import ../roles { Role }
import ../state { State }
import ./helpers { all_saved, opened }
import ./ranges

pub fn enforce(before: State, after: State, edit tx: Tx) {
  var kept = tx.keeps_rule(
    "an explanation comes from the branch's manager, and waits for review",
    after.explanations.all_changes(before.explanations, (key, old_row, new_row) => {
      (none, some(stored)) = (old_row, new_row) else return true
      sent = opened(stored)
      before.postings.get(tx.user_id) == key.0
        and stored.owner == key.0
        and (sent.branch_id, sent.number) == key
        and after.lines.has(sent.line_id)
        and sent.author_id == tx.user_id
        and sent.status == :waiting
        and sent.decision is none
    }),
  )
  proved require kept

  kept = tx.keeps_rule(
    "an explanation only changes once, when its branch withdraws it or someone else reviews it",
    after.explanations.all_changes(before.explanations, (key, old_row, new_row) => {
      old_stored = old_row else return true
      new_stored = new_row else return false
      (sent, decided) = (opened(old_stored), opened(new_stored))
      may_decide = if decided.status == :withdrawn {
        before.postings.get(tx.user_id) == key.0
      } else {
        tx.role >= Role.reviewer.rank() and tx.user_id != sent.author_id
      }

      may_decide
        and new_stored.owner == old_stored.owner
        and is_first_decision(sent, decided, tx.user_id)
    }),
  )
  proved require kept

  // A revision withdraws the one that it replaces, so this covers that too.
  kept = tx.keeps_rule(
    "a withdrawal never takes a figure's reason away",
    all_saved(before.explanations, after.explanations, (_, explanation, reader) => {
      explanation.status != :withdrawn or loses_no_reason(before, after, reader)
    }),
  )
  proved require kept

  kept = tx.keeps_rule(
    "only a change of range closes an explanation as no longer needed",
    all_saved(before.explanations, after.explanations, (_, explanation, _) => {
      explanation.status != :no_longer_needed
    }) or not ranges.are_unchanged(before, after),
  )
  proved require kept
}

// Whether all that has changed is that this user has decided on an explanation that was waiting.
fn is_first_decision(sent: Explanation, decided: Explanation, user_id: Str) -> Bool {
  sent.status == :waiting
    and decided.status != :waiting
    and decided.decision?.decider_id == user_id
    and decided == Explanation { ..sent, status: decided.status, decision: decided.decision }
}

fn loses_no_reason(before: State, after: State, reader: Reader) -> Bool {
  claim result == facts.keeps_reasons(before, after, reader.owner)

  (old_book, new_book) = (Book.load(before, reader), Book.load(after, reader))
  new_book.unexplained().all(figure => old_book.standing(figure) is :needs_reason)
}
