// The rules about marking a correction as seen, and about who may review for a branch at all.
import server/private_rows { Reader }
import server/saved_state { Tx }
import ../book { Book }
import ../facts
import ../records { Sighting }
import ../roles { Role }
import ../state { State }
import ./helpers { all_saved }

pub fn enforce(before: State, after: State, edit tx: Tx) {
  var kept = tx.keeps_rule(
    "marking a correction as seen is final",
    after.sightings.all_old_rows(before.sightings, _ => false),
  )
  proved require kept

  kept = tx.keeps_rule(
    "only a reviewer marks a correction as seen, in their own name, and only one that's listed",
    all_saved(before.sightings, after.sightings, (key, sighting, reader) => {
      tx.role >= Role.reviewer.rank()
        and reader.owner == key.0
        and (sighting.reviewer_id, sighting.seen_at) == (tx.user_id, tx.now)
        and awaits_sighting(before, sighting, reader)
    }),
  )
  proved require kept

  kept = tx.keeps_rule(
    "nobody reviews for a branch where they've filed or explained anything",
    all_saved(before.explanations, after.explanations, (_, explanation, reader) => {
      explanation.status is :waiting | :withdrawn | :no_longer_needed
        or not has_contributed(before, reader, tx.user_id)
    })
      and all_saved(before.sightings, after.sightings, (_, _, reader) => {
        not has_contributed(before, reader, tx.user_id)
      }),
  )
  proved require kept
}

fn awaits_sighting(db: State, sighting: Sighting, reader: Reader) -> Bool {
  claim result == facts.awaits_sighting(db, reader.owner, sighting.filing_number, sighting.line_id)

  Book.load(db, reader).awaits_sighting(sighting.filing_number, sighting.line_id)
}

fn has_contributed(db: State, reader: Reader, user_id: Str) -> Bool {
  claim result == facts.has_contributed(db, reader.owner, user_id)

  Book.load(db, reader).contributors.has(user_id)
}
