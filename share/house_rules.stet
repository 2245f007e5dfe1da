// The editor's settings, which say what deductions are allowed and what each one scores.
import json { Json }
import ./deductions { Deduction }

pub const max_stars = 5

pub type Points = Int where 1 <= it <= 99, "Choose from 1 to 99 points."
pub type StarPoints = Int where 1 <= it <= 9_999, "Choose from 1 to 9,999 points."
pub type Stars = Int where 1 <= it <= max_stars

pub data Setting { is_allowed: Bool, points: Points }

pub data HouseRules {
  finished_line: Setting,
  small_gap: Setting,
  overlap: Setting,
  points_per_star: StarPoints,
}

// Everyone may read all of the rules, so the page is sent them as they're saved.
pub HouseRules is Json

// What a new desk starts with.
pub const usual_rules: HouseRules = HouseRules {
  finished_line: Setting { is_allowed: true, points: 1 },
  small_gap: Setting { is_allowed: true, points: 2 },
  overlap: Setting { is_allowed: true, points: 3 },
  points_per_star: 60,
}

pub fn HouseRules.setting(self, deduction: Deduction) -> Setting {
  match deduction {
    :finished_line => @finished_line
    :small_gap => @small_gap
    :overlap => @overlap
  }
}

pub fn HouseRules.allows(self, deduction: Deduction) -> Bool { @setting(deduction).is_allowed }
pub fn HouseRules.points(self, deduction: Deduction) -> Points { @setting(deduction).points }

pub fn HouseRules.easiest_first(self) -> List<Deduction> {
  claim every deduction: Deduction { result.has(deduction) == @allows(deduction) }
  claim every at, easier in result {
    every later in at + 1..result.size { @is_easier(easier, result[later]) }
  }

  Deduction.all.filter(deduction => @allows(deduction)).sorted_by(deduction => @points(deduction))
}

pub fn HouseRules.stars(self, score: Int) -> Stars {
  (1 + score / @points_per_star).clamp(1, max_stars)
}

// ## What the proofs go by

// Fewer points are easier. With equal points, it's a finished line, a small gap and then an
// overlap.
pub spec fn HouseRules.is_easier(self, deduction: Deduction, other: Deduction) -> Bool {
  if @points(deduction) != @points(other) { return @points(deduction) < @points(other) }
  (deduction, other) is (:finished_line, :small_gap | :overlap) | (:small_gap, :overlap)
}

// Other claims go by `allows` and `points`, so they'd all still hold if those read the wrong field.
pub proof fn each_deduction_has_its_own_setting(rules: HouseRules) {
  claim rules.allows(:finished_line) == rules.finished_line.is_allowed
  claim rules.points(:finished_line) == rules.finished_line.points
  claim rules.allows(:small_gap) == rules.small_gap.is_allowed
  claim rules.points(:small_gap) == rules.small_gap.points
  claim rules.allows(:overlap) == rules.overlap.is_allowed
  claim rules.points(:overlap) == rules.overlap.points
}
