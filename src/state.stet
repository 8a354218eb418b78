// The stored data: only what was posted, each row under the time that it happened. Cycles are
// worked out when they're asked for, so a late or corrected entry can't leave one out of date.
import error
import server/saved_state { Tx }
import server/store
import ./access { member_role }
import ./core/fridge { Place }
import ./core/reading { Reading }
import ./core/recipe { Recipe }

pub data Feeding { recipe: Recipe, by: Text }
pub data Move { to: Place, by: Text }

pub type State {
  pub feedings: store.Table<Moment, Feeding> = store.Table(),
  pub moves: store.Table<Moment, Move> = store.Table(),
  pub readings: store.Table<Moment, Reading> = store.Table(),
}

pub State is store.Tables

pub const database = saved_state.Database<State>.new()

// Returns how many were new. An exact repeat is skipped, so that a sensor can always retry.
pub fn State.add_readings(edit self, timed: [(Moment, Reading)]) -> Int {
  claim every at: Moment {
    if (old @readings).row(at) is some(kept) { @readings.row(at) == some(kept) }
  }

  claim if succeeds {
    every entry in timed { @readings.row(entry.0) == some(entry.1) }
  }

  var added = 0
  for (at, measured) in timed {
    if @readings.get(at) is some(earlier) {
      if earlier == measured { continue }
      fail error.conflict("there's a different reading at that time", code: "time_taken")
    }

    @readings.insert(at, measured)
    added += 1
  }

  added
}

pub State is saved_state.Stored {
  fn rules(before: State, after: State, edit tx: Tx) {
    State { feedings, moves, readings } = after

    none_edited = feedings.all_changes(before.feedings, (_, was, now) => was is none or now is none)
      and moves.all_changes(before.moves, (_, was, now) => was is none or now is none)

    kept_entries = tx.keeps_rule("an entry is never overwritten", none_edited)
    proved require kept_entries

    only_added = readings.all_old_rows(before.readings, _ => false)
    kept_readings = tx.keeps_rule("a reading is never changed or removed", only_added)
    proved require kept_readings

    none_removed = feedings.all_old_rows(before.feedings, _ => false)
      and moves.all_old_rows(before.moves, _ => false)

    may_remove = none_removed or tx.role >= member_role
    kept_for_members = tx.keeps_rule("only a member deletes an entry", may_remove)
    proved require kept_for_members
  }
}
