// Says of each try whether it reversed the result, and whether it changed too much, or else
// whether it was right to rule the case out.
import ../../share/eligibility { Amount, Condition, Rule }
import ../../share/marks { Grade, Mark, MarkedAttempt, Move, Verdict }
import ../../share/wording
import ./number_line { NumberLine }

pub view MarkedTries(rule: Rule, attempt: MarkedAttempt) {
  for i, tried in attempt.tries key i {
    <details class="try" open={i == attempt.tries.size - 1}>
      <summary>
        "Try {i + 1} "
        match tried {
          :reversal(_, mark) => <GradeBadge grade={mark.grade}/>
          :ruling(_, verdict) => <VerdictBadge verdict={verdict}/>
        }
      </summary>
      match tried {
        :reversal(altered, mark) => <MarkedReversal
          rule={rule}
          attempt={attempt}
          altered={altered}
          mark={mark}
        />
        :ruling(ticks, verdict) => <MarkedRuling rule={rule} ticks={ticks} verdict={verdict}/>
      }
    </details>
  }
}

view MarkedReversal(rule: Rule, attempt: MarkedAttempt, altered: [Amount], mark: Mark) {
  <p class="explanation" role="status">{explanation(mark, attempt.qualifies)}</p>
  for at, move in mark.moves if move is not :kept key at {
    <MovedFact
      condition={rule.conditions[at]}
      from={attempt.facts[at]}
      to={altered[at]}
      move={move}
    />
  }
}

view MarkedRuling(rule: Rule, ticks: [Bool], verdict: Verdict) {
  <p class="explanation" role="status">{verdict_explanation(verdict)}</p>
  <div class="moved ticked">
    <p class="muted">"Ruled out, with these ticked as stuck:"</p>
    <ul>
      for at, condition in rule.conditions if ticks[at] { <li>{condition.fact}</li> }
    </ul>
  </div>
}

view GradeBadge(grade: Grade) {
  match grade {
    :full_credit => <span class="badge success">"Full credit"</span>
    :too_much => <span class="badge warning">"Changed too much"</span>
    :not_reversed => <span class="badge danger">"Not reversed"</span>
  }
}

view VerdictBadge(verdict: Verdict) {
  match verdict {
    :rightly_ruled_out => <span class="badge success">"Rightly ruled out"</span>
    :wrong_reason => <span class="badge warning">"Wrong reason"</span>
    :can_be_reversed => <span class="badge danger">"It can be reversed"</span>
  }
}

view MovedFact(condition: Condition, from: Amount, to: Amount, move: Move) {
  <div class="moved">
    <p class="row">
      <span>"{condition.fact} "</span>
      <span class="badge end" class.success={move is :exact} class.warning={move is not :exact}>
        {move_label(move)}
      </span>
    </p>
    <NumberLine condition={condition} from={from} to={to}/>
  </div>
}

table move_label(move: Move) -> Str {
  :kept         => "Unchanged"
  :exact        => "Just far enough"
  :too_far      => "Too far"
  :too_short    => "Not far enough"
  :wrong_way    => "Wrong way"
  :needless     => "Should have stayed"
  :out_of_reach => "Out of reach"
}

table verdict_explanation(verdict: Verdict) -> Str {
  :rightly_ruled_out => "No reversal fits the limits, and the ticks are exactly the stuck facts."
  :wrong_reason      => "No reversal fits the limits, but the ticks aren't exactly the stuck facts."
  :can_be_reversed   => "Some change within the limits would reverse the result."
}

fn explanation(mark: Mark, qualified: Bool) -> Text {
  if mark.grade is :not_reversed {
    hint = if mark.moves.all(move => move is :kept | :exact | :too_far) {
      " Another fact has to change too."
    } else {
      ""
    }

    return "On these facts the client still {wording.result(qualified)}.{hint}"
  }

  var text = "The reversal worked: the client now {wording.result(not qualified)}."
  if mark.grade is :full_credit {
    text += " No fewer facts would do, and none could move less."
  }

  if mark.changed > mark.fewest {
    text += " It changed {mark.changed} facts, where {mark.fewest} would do."
  }

  if mark.moves.has(:too_far) { text += " A nearer number would have worked." }
  text
}
