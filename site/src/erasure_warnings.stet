// Saving a test erases its clients' values for a condition that has a new unit or has been removed.
// These warn of that first. In each, `saved` has the test's conditions as the server has them.
import editing { Draft }
import json { Json }
import storage
import ../../share/eligibility { Condition }

pub view NewUnitWarning(saved: [Condition], row: Draft<Condition>) {
  was = saved.first_where(it => it.id == row.id.value()) else return

  if row.unit.value() != was.unit {
    <p class="alert warning" role="alert">
      "The unit has changed, so saving clears every client's value for “{was.fact}”. "
      "Juniors won't see a client until you've filled in “{row.fact.value() else was.fact}” for them."
    </p>
  }
}

pub view RemovalWarnings(saved: [Condition], rows: Draft<List<Condition>>, removed: removals) {
  for was in saved if removed.ids.has(was.id) {
    if rows.any(row => row.id.value() == was.id) { continue }
    <p class="alert warning" role="alert">
      "You've removed “{was.fact}”, so saving erases every client's value and limits for it."
    </p>
  }
}

// Remembers the conditions that she has pressed Remove on. A draft can't say which those are, since
// one that has been brought back also lacks any condition that was added elsewhere meanwhile.
//
// It's never emptied, since another of her tabs may have a draft that still needs it. That's safe
// because a warning also needs the condition to be saved and missing from the form. Save takes it
// out of the test, Cancel puts it back in the form, and a new condition gets a new random id.
pub helper removals(test_id: Str) {
  live slot = storage.slot("removed from {test_id}", Removed {}, area: :unsent, shows_notice: false)
  pub live ids = @slot.value.ids

  pub fn add(id: Int) { @slot.change(it => it.ids.push(id)) }
}

data Removed { ids: List<Int> = [] }

Removed is Json
