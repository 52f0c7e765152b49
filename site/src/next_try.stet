// The form for a junior's next try, of either kind.
import drafts
import editing { Draft }
import notices
import router
import widgets/tabs
import ../../share/eligibility { Amount, Rule }
import ../../share/marks { MarkedAttempt }
import ../../src/practice
import ./reversal_fields { ReversalFields }
import ./ruling_fields { RulingFields }

type Approach = alter | rule_out

table approach_label(approach: Approach) -> Str {
  :alter    => "Alter the facts"
  :rule_out => "Nothing would change it"
}

// The approach is in the draft with the entries, so that they're kept and brought back together.
data UnsentTry { approach: Approach, altered: List<Amount>, ticks: List<Bool> }

// The numbers start from the last try that had any.
fn fresh_try(attempt: MarkedAttempt, approach: Approach) -> UnsentTry {
  altered = attempt.tries
      .filter_map(it => if it is :reversal(numbers, _) { numbers } else { none })
      .last()
    else attempt.facts
  UnsentTry { approach, altered, ticks: attempt.facts.map(_ => false) }
}

pub view NextTry(test_id: Str, client_id: Str, rule: Rule, attempt: MarkedAttempt) {
  live number = attempt.tries.size + 1
  live last_approach = if attempt.tries.last() is some(:ruling(_, _)) {
    Approach.rule_out
  } else {
    :alter
  }

  var draft =
    Draft<UnsentTry>.blank().preset((edit new) => new.set(fresh_try(attempt, @last_approach)))
  live approach = @draft.approach.value() else @last_approach

  fn send(unsent: UnsentTry) {
    match unsent.approach {
      :alter => await Server.practice.try_reversal(test_id, client_id, unsent.altered)
      :rule_out => await Server.practice.rule_out(test_id, client_id, unsent.ticks)
    }
  }

  // What wasn't sent is dropped, and so is any refusal of it.
  fn switch_to(other: Approach) {
    @draft.set(fresh_try(attempt, other))
    for refusal in notices.all {
      if refusal.form == "next-try" { refusal.choose(:dismiss) }
    }
  }

  <LostTryNotice address="/practice/{test_id}/{client_id}" number={@number}/>
  <tabs.Tabs
    id="approach"
    aria-label="Your next try"
    items={Approach.all}
    selected={@approach}
    on.select={if value != @approach { switch_to(value) }}
  >
    view label(item) { {approach_label(item)} }
  </tabs.Tabs>
  <tabs.Panel id="approach">
    <form
      id="next-try"
      edits={edit @draft}
      key={@number}
      on.submit={
        await send(form)
        form.reset()
      }
    >
      // The number keeps a draft from being put back once that try has been spent elsewhere.
      <drafts.Autosave name="try {@number}"/>
      match @approach {
        :alter => <ReversalFields altered={edit @draft.altered} rule={rule} attempt={attempt}/>
        :rule_out => <RulingFields ticks={edit @draft.ticks} rule={rule} attempt={attempt}/>
      }
    </form>
  </tabs.Panel>
}

// A device that's full can't store a try, and may still have an earlier state of it. The address
// says so meanwhile, since that lasts through a reload, and none of the try is then brought back.
view LostTryNotice(address: Href, number: Int) {
  live kept = drafts.all.filter(it => it.path == address)
  live is_stored = @kept.all(it => it.is_stored)
  live is_marked = router.query("unstored") is not none
  var lost_number = if @is_marked and @is_stored { some(number) } else { none }

  task drop_earlier_state {
    if @lost_number is none { return }
    for earlier in @kept { drafts.discard(earlier) }
  }

  task mark_the_address {
    restart on @is_stored

    if not @is_stored {
      router.replace("{address}?unstored")
    } else if @is_marked {
      router.replace(address)
    }
  }

  if @lost_number == number {
    <p class="alert warning" role="alert">
      "This device couldn't keep your unsent try, so none of it has come back."
    </p>
  }
}
