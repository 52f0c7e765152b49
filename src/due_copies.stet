// What claims mean by a copy of a client, as "Copy to…" makes one. Nothing here runs.
import unicode
import ../share/eligibility { Condition, Rule }
import ../share/limits { Limits }
import ./clients { Copied, Fact, Source }
import ./state { Client, State }

// One of the test's clients was added with this key. A client who isn't a copy has none.
pub spec fn has_copy(db: State, test_id: Text, copy_key: Int?) -> Bool {
  copy_key is not none and any id: Text { db.clients.row((test_id, id))?.copy_key == copy_key }
}

// `copied` is what a form under the rule `to` starts with, for a client whose own rule is `from`.
pub spec fn is_copy(copied: Copied, original: Client, from: Rule, to: Rule) -> Bool {
  details = copied.details
  (details.name == original.name and details.story == original.story and details.note == "")
    and details.facts.size == to.conditions.size
    and (every i, target in to.conditions {
      is_filled_in(details.facts[i], target, original, from)
    })
    and are_sources(copied.sources, original, from, to)
}

// A value is the original's, in the same unit and with its own limits. A blank has no limits, and
// had no value that it could take.
pub spec fn is_filled_in(fact: Fact, target: Condition, original: Client, from: Rule) -> Bool {
  fact.measure.condition_id == target.id and fact.measure.unit == target.unit and match fact.value {
    some(value) => any own in from.conditions {
      are_alike(own, target)
        and original.facts.get(own.id) == value
        and fact.limits == (original.limits.get(own.id) else Limits {})
    }
    none => fact.limits == Limits {} and every own in from.conditions {
      not (are_alike(own, target) and original.facts.has(own.id))
    }
  }
}

// `sources` has just the facts that have a value.
pub spec fn are_sources(sources: [Source], original: Client, from: Rule, to: Rule) -> Bool {
  (every source in sources {
    any own in from.conditions { original.facts.has(own.id) and is_source(source, own, to) }
  })
    and every own in from.conditions {
      if original.facts.has(own.id) {
        any source in sources { is_source(source, own, to) }
      }
    }
}

// It's carried to a fact of the same name and unit, and to none only if there's no such fact.
pub spec fn is_source(source: Source, own: Condition, to: Rule) -> Bool {
  source.fact == own.fact and match source.carried_to {
    some(measure) => any target in to.conditions {
      are_alike(own, target) and measure.condition_id == target.id and measure.unit == target.unit
    }
    none => every target in to.conditions { not are_alike(own, target) }
  }
}

spec fn are_alike(own: Condition, target: Condition) -> Bool {
  unicode.name_key(own.fact) == unicode.name_key(target.fact) and own.unit == target.unit
}
