// The editor's settings, which say what deductions are allowed and what each one scores.
import json { Json }
import ./deductions { Deduction }

pub const max_stars = 5

pub type Points = Int where 1 <= it <= 99, "Choose from 1 to 99 points."
pub type StarPoints = Int where 1 <= it <= 9_999, "Choose from 1 to 9,999 points."
pub type Stars = Int where 1 <= it <= max_stars

pub data Setting { is_allowed: Bool, points: Points }

pub data HouseRules {
  finished_line: Setting,
  small_gap: Setting,
  overlap: Setting,
  points_per_star: StarPoints,
}

// Everyone may read all of the rules, so the page is sent them as they're saved.
pub HouseRules is Json

// What a new desk starts with.
pub const usual_rules: HouseRules = HouseRules {
  finished_line: Setting { is_allowed: true, points: 1 },
  small_gap: Setting { is_allowed: true, points: 2 },
  overlap: Setting { is_allowed: true, points: 3 },
  points_per_star: 60,
}

pub fn HouseRules.setting(self, deduction: Deduction) -> Setting {
  match deduction {
    :finished_line => @finished_line
    :small_gap => @small_gap
    :overlap => @overlap
  }
}

pub fn HouseRules.allows(self, deduction: Deduction) -> Bool { @setting(deduction).is_allowed }
pub fn HouseRules.points(self, deduction: Deduction) -> Points { @setting(deduction).points }

pub fn HouseRules.easiest_first(self) -> List<Deduction> {
  claim every deduction: Deduction { result.has(deduction) == @allows(deduction) }
  claim every at, easier in result {
    every harder in result[at..] { @points(easier) <= @points(harder) }
  }

  Deduction.all.filter(deduction => @allows(deduction)).sorted_by(deduction => @points(deduction))
}

pub fn HouseRules.stars(self, score: Int) -> Stars {
  (1 + score / @points_per_star).clamp(1, max_stars)
}
