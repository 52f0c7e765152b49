// What claims mean by the changes that editing a test or a client may make. Nothing here runs.
import ../share/eligibility { Rule }
import ./state { Client, State }

// `now` is what's left of a client once their test's rule is edited. They keep their value and its
// limits for each condition that has kept its unit, and have neither for any other. The rest of
// them is as it was.
pub spec fn is_kept_through_edit(now: Client?, was: Client?, earlier: Rule, later: Rule) -> Bool {
  before = was else return now is none
  after = now else return false
  identical(after, Client { ..before, facts: after.facts, limits: after.limits })
    and every condition in later.conditions {
      (after.facts.get(condition.id), after.limits.get(condition.id))
        == if any it in earlier.conditions { it.id == condition.id and it.unit == condition.unit } {
          (before.facts.get(condition.id), before.limits.get(condition.id))
        } else {
          (none, none)
        }
    }
}

// No test, no attempt and no other client has changed.
pub spec fn changes_one_client(now: State, was: State, test_id: Text, id: Text) -> Bool {
  identical(now, State { ..was, clients: now.clients })
    and now.clients.differs_only_at(was.clients, (test_id, id))
}
