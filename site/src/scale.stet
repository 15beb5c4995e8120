// An axis of seconds, for a chart.

// The axis runs from 0 to `span`.
pub data Scale { span: Int } where span >= 1

// A target or a deadline is left off a chart if it would squeeze the data into under half of it.
pub fn is_in_reach(goal: Int, longest: Int) -> Bool { goal <= 2 * longest }

// Leaves room for each target or deadline that's in reach.
pub fn Scale.fitting(longest: Int, goals: [Int]) -> Scale {
  goal = goals.filter(it => is_in_reach(it, longest)).max() else 0
  Scale { span: max(1, max(longest, goal)) }
}

pub fn Scale.percent(self, seconds: Int) -> F64 {
  (F64(seconds) * 10_000.0 / F64(@span)).round() / 100.0
}

// Up to seven round numbers to label.
pub fn Scale.ticks(self) -> List<Int> {
  round = [1, 2, 5, 10, 15, 30, 60, 120, 300, 600]
  every_nth = round.first_where(it => @span / it <= 6) else (@span / 3_600 + 1) * 600
  List.filled_by(@span / every_nth + 1, i => i * every_nth)
}

expect Scale.fitting(85, [90]).ticks() == [0, 15, 30, 45, 60, 75, 90]
expect Scale.fitting(40, [90]).span == 40
expect Scale.fitting(40, [50, 81, 80, 10]).span == 80
expect Scale.fitting(0, []).ticks() == [0, 1]
expect Scale.fitting(216_000, [180]).ticks().size <= 7
