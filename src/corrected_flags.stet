// Judges which flagged figures a correction changes, and whether it clears them.
import ../share/flags { Figure }
import ./book { Book }
import ./facts
import ./records { CorrectedFlag, Filing }
import ./state { State }

// Judges a filing that's about to be saved. The answer is saved with it, so that nothing that
// happens later can change it.
pub fn flags_corrected_by(book: Book, filing: Filing) -> List<CorrectedFlag> {
  claim every db: State {
    if book.matches(db) {
      every flag: CorrectedFlag {
        result.has(flag) == facts.corrects_flag(db, book.branch_id, filing, flag)
      }
    }
  }

  earlier = book.returns.get(filing.month) else return []
  flags_changed(book, earlier, filing)
}

pub fn flags_changed(book: Book, earlier: Filing, later: Filing) -> List<CorrectedFlag> {
  claim every db: State {
    if book.matches(db) {
      every flag: CorrectedFlag {
        result.has(flag) == any was: Figure {
          facts.is_on(earlier, was)
            and facts.is_flagged(db, book.branch_id, was)
            and facts.is_change_to(db, book.branch_id, was, later, flag)
        }
      }
    }
  }

  var found = List<CorrectedFlag>()
  figures = earlier.figures()
  for done, was in figures {
    invariant every db: State {
      if book.matches(db) {
        every flag: CorrectedFlag {
          found.has(flag) == any i in 0..done {
            facts.is_flagged(db, book.branch_id, figures[i])
              and facts.is_change_to(db, book.branch_id, figures[i], later, flag)
          }
        }
      }
    }

    if book.standing(was).is_flagged() { found.append(changes_to(book, was, later)) }
  }

  found
}

fn changes_to(book: Book, was: Figure, later: Filing) -> List<CorrectedFlag> {
  claim every db: State {
    if book.matches(db) {
      every flag: CorrectedFlag {
        result.has(flag) == facts.is_change_to(db, book.branch_id, was, later, flag)
      }
    }
  }

  changed = later.figures_on(was.line_id).filter(now => now.amount != was.amount)
  changed.map(now => CorrectedFlag {
    line_id: was.line_id,
    was: was.amount,
    now: now.amount,
    is_cleared: not book.standing(now).is_flagged(),
  })
}
