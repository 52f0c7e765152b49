// An attempt and its marks, as they're shown. src/marking.stet and src/attempts.stet work them out.
import ./eligibility { Amount }
import ./limits { Limits }

// `readings` says whether the junior thinks that each condition is met.
pub data Decision { readings: List<Bool>, qualifies: Bool }

pub type Grade = not_reversed | too_much | full_credit

// What a try did to one fact. Changing it is `needless` if it wasn't holding the result in place,
// or if the result was reversed without its crossing the threshold.
pub type Move = kept | exact | too_far | too_short | wrong_way | needless | out_of_reach

pub data Mark { grade: Grade, moves: List<Move>, changed: Int, fewest: Int }

pub type Verdict = can_be_reversed | wrong_reason | rightly_ruled_out

pub type MarkedTry =
  | reversal(altered: List<Amount>, mark: Mark)
  | ruling(ticks: List<Bool>, verdict: Verdict)

pub fn MarkedTry.solves(self) -> Bool {
  match self {
    :reversal(_, mark) => mark.grade is :full_credit
    :ruling(_, verdict) => verdict is :rightly_ruled_out
  }
}

pub type Standing = not_begun | under_way | full_credit | ruled_out | out_of_tries

pub fn Standing.is_solved(self) -> Bool { self is :full_credit | :ruled_out }

pub fn Standing.is_finished(self) -> Bool { @is_solved() or self is :out_of_tries }

// `facts` and `limits` are the client's, and `met` and `qualifies` are the right answers. A junior
// is sent this while they still have tries, so it mustn't say which facts are stuck.
pub data MarkedAttempt {
  facts: List<Amount>,
  limits: List<Limits>,
  decision: Decision,
  decided_at: Moment,
  met: List<Bool>,
  qualifies: Bool,
  tries: List<MarkedTry>,
  tries_left: Int,
  standing: Standing,
}

pub fn MarkedAttempt.is_decision_right(self) -> Bool { @decision.qualifies == @qualifies }
