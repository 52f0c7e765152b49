// Draws a fact's move against its threshold, which is in the middle. Distances shrink toward the
// ends, so that being one off shows as plainly as being a million off.
import ../../share/eligibility { Amount, Condition }
import ../../share/wording

pub view NumberLine(condition: Condition, from: Amount, to: Amount) {
  live line = eligibility.dividing_line(condition.comparison, condition.threshold)
  live reach = max(distance(from, @line), distance(to, @line))
  live start = place(from, @line, @reach)
  live end = place(to, @line, @reach)
  live is_high_met = condition.is_met(eligibility.max_amount)

  <div class="number-line" dir="ltr">
    <div class="side" class.is-met={not @is_high_met}>{side_label(not @is_high_met)}</div>
    <div class="side high" class.is-met={@is_high_met}>{side_label(@is_high_met)}</div>
    <div
      class="path"
      style.left="{min(@start, @end)}%"
      style.width="{(@end - @start).abs()}%"
    ></div>
    <div class="point from" style.left="{@start}%">
      <span>"from {wording.amount(from, condition.unit)}"</span>
    </div>
    <div class="point to" style.left="{@end}%">
      <span>"to {wording.amount(to, condition.unit)}"</span>
    </div>
  </div>
}

fn side_label(is_met: Bool) -> Str {
  if is_met { "Met" } else { "Not met" }
}

// The whole numbers on either side of the line are both at 0.
fn distance(value: Int, line: Int) -> Int {
  if value < line { line - 1 - value } else { value - line }
}

// Returns a percentage of the drawing's width. `reach` is the greatest distance that's drawn.
fn place(value: Int, line: Int, reach: Int) -> Int {
  var offset = scaled(distance(value, line), reach)

  // Two large values can scale to the same place, so the nearer one is kept clear of the other.
  if distance(value, line) < reach { offset = min(offset, scaled(reach, reach) - 4) }
  if value < line { 50 - offset } else { 50 + offset }
}

fn scaled(gap: Int, reach: Int) -> Int {
  share = F64(gap + 1).ln() / F64(max(reach, 20) + 1).ln()
  2 + (share * 28.0).round().to_int_clamped(0, 28)
}

expect [300, 328, 329, 330, 331].map(value => place(value, 330, 29)) == [20, 42, 48, 52, 58]
expect [90_000, 96_500].map(value => place(value, 130_001, 40_000)) == [20, 24]
