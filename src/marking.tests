import ../share/marks { Mark }
import ./examples { accounts_test, presence_test }

// This takes 330 days abroad or more, an income of up to 130,000, and a US stay of under 31 days.
fn presence(facts: [Amount], altered: [Amount]) -> Mark {
  mark(presence_test().rule, facts, altered)
}

// This takes over 200 at the year's end, or over 300 at the peak.
fn accounts(facts: [Amount], altered: [Amount]) -> Mark {
  mark(accounts_test().rule, facts, altered)
}

test "any one fact can disqualify a client who meets all the conditions" {
  facts: List<Amount> = [340, 90_000, 10]
  expect presence(facts, [329, 90_000, 10]).grade is :full_credit
  expect presence(facts, [340, 130_001, 10]).grade is :full_credit
  expect presence(facts, [340, 90_000, 31]).grade is :full_credit
  expect presence(facts, [329, 130_001, 10])
    == Mark { grade: :too_much, moves: [:exact, :exact, :kept], changed: 2, fewest: 1 }
}

test "a client who misses two of `all` needs both changed, and no other" {
  facts: List<Amount> = [300, 90_000, 31]
  expect presence(facts, [330, 90_000, 30])
    == Mark { grade: :full_credit, moves: [:exact, :kept, :exact], changed: 2, fewest: 2 }
  expect presence(facts, [330, 90_000, 31]).grade is :not_reversed
  expect presence(facts, [330, 89_999, 30])
    == Mark { grade: :too_much, moves: [:exact, :needless, :exact], changed: 3, fewest: 2 }
  expect presence(facts, [330, 130_001, 30]).grade is :not_reversed
}

test "`any` is reversed by meeting one condition, or by missing each that was met" {
  expect accounts([200, 250], [201, 250]).grade is :full_credit
  expect accounts([250, 400], [200, 400]).grade is :not_reversed
  expect accounts([250, 400], [200, 300]).grade is :full_credit
  expect accounts([150, 400], [150, 300]).grade is :full_credit
}

test "a move is named by where it lands" {
  moves = [149, 150, 151, 200, 201, 202].map(to => accounts([150, 0], [to, 0]).moves[0])
  expect moves == [:wrong_way, :kept, :too_short, :too_short, :exact, :too_far]
  downward = [251, 201, 200, 199].map(to => accounts([250, 0], [to, 0]).moves[0])
  expect downward == [:wrong_way, :too_short, :exact, :too_far]
  expect accounts([150, 0], [202, 0]).grade is :too_much
}

test "the worked answer moves each fact that has to move" {
  expect best_reversals(presence_test().rule, [300, 90_000, 31]) == [[330, 90_000, 30]]
  expect best_reversals(accounts_test().rule, [5, 300]) == [[201, 300], [5, 301]]
}
