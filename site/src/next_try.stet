// The form for a junior's next try, of either kind.
import drafts
import editing { Draft }
import notices
import widgets/tabs
import ../../share/eligibility { Amount, Rule }
import ../../share/marks { MarkedAttempt }
import ../../src/practice
import ./lost_try { LostTryNotice, try_loss }
import ./reversal_fields { ReversalFields }
import ./ruling_fields { RulingFields }

type Approach = alter | rule_out

table approach_label(approach: Approach) -> Str {
  :alter    => "Alter the facts"
  :rule_out => "Nothing would change it"
}

// The approach is in the draft with the entries, so that they're kept and brought back together.
data UnsentTry { approach: Approach, altered: List<Amount>, ticks: List<Bool> }

// The numbers start from the last try that had any.
fn fresh_try(attempt: MarkedAttempt, approach: Approach) -> UnsentTry {
  altered = attempt.tries
      .filter_map(it => if it is :reversal(numbers, _) { numbers } else { none })
      .last()
    else attempt.facts
  UnsentTry { approach, altered, ticks: attempt.facts.map(_ => false) }
}

pub view NextTry(test_id: Str, client_id: Str, rule: Rule, attempt: MarkedAttempt) {
  live number = attempt.tries.size + 1
  live last_approach = if attempt.tries.last() is some(:ruling(_, _)) {
    Approach.rule_out
  } else {
    :alter
  }

  var draft =
    Draft<UnsentTry>.blank().preset((edit new) => new.set(fresh_try(attempt, @last_approach)))
  live approach = @draft.approach.value() else @last_approach
  live loss = try_loss("/practice/{test_id}/{client_id}", @number)

  fn send(unsent: UnsentTry) {
    match unsent.approach {
      :alter => await Server.practice.try_reversal(test_id, client_id, unsent.altered)
      :rule_out => await Server.practice.rule_out(test_id, client_id, unsent.ticks)
    }
  }

  // What wasn't sent is dropped, and so is any refusal of it.
  fn switch_to(other: Approach) {
    @draft.set(fresh_try(attempt, other))
    for refusal in notices.all {
      if refusal.form == "next-try" { refusal.choose(:dismiss) }
    }
  }

  if @loss.is_lost { <LostTryNotice/> }
  <tabs.Tabs
    id="approach"
    aria-label="Your next try"
    items={Approach.all}
    selected={@approach}
    on.select={if value != @approach { switch_to(value) }}
  >
    view label(item) { {approach_label(item)} }
  </tabs.Tabs>
  <tabs.Panel id="approach">
    <form
      id="next-try"
      edits={edit @draft}
      key={@number}
      on.submit={
        await send(form)
        form.reset()
      }
    >
      // The number keeps a draft from being put back once that try has been spent elsewhere.
      <drafts.Autosave name="try {@number}"/>
      match @approach {
        :alter => <ReversalFields altered={edit @draft.altered} rule={rule} attempt={attempt}/>
        :rule_out => <RulingFields ticks={edit @draft.ticks} rule={rule} attempt={attempt}/>
      }
    </form>
  </tabs.Panel>
}
