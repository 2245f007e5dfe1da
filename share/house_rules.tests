// Returns the usual rules with these points. A deduction that's given none isn't allowed.
pub fn scoring(finished_line: Points?, small_gap: Points?, overlap: Points?) -> HouseRules {
  HouseRules {
    ..usual_rules,
    finished_line: setting_for(finished_line),
    small_gap: setting_for(small_gap),
    overlap: setting_for(overlap),
  }
}

fn setting_for(points: Points?) -> Setting {
  Setting { is_allowed: points is not none, points: points else 1 }
}

test "the easiest deduction is the allowed one with the fewest points" {
  expect scoring(9, 5, 1).easiest_first() == [:overlap, :small_gap, :finished_line]
  expect scoring(4, 4, 4).easiest_first() == [:finished_line, :small_gap, :overlap]
  expect scoring(2, none, 1).easiest_first() == [:overlap, :finished_line]
  expect scoring(none, none, none).easiest_first().is_empty()
}

test "each further star takes the same number of points, up to five" {
  expect [4, 59, 60, 239, 240, 9_000].map(score => Int(usual_rules.stars(score)))
    == [1, 1, 2, 4, 5, 5]
}

test "a deduction scores 1 to 99 points" {
  expect [0, 1, 99, 100].filter(points => Points.of(points) is not none) == [1, 99]
}
