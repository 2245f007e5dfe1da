// The house rules, which everyone reads and editors set.
import calls { Edit }
import server/backend { Staff, User }
import ../share/house_rules { HouseRules }
import ./state { State }

export query rules(_: User, db: State) -> HouseRules { db.house_rules }

// allow(mass-assignment): An editor may set every one of the rules.
export mutation set_rules(_: Staff, edit db: State, change: Edit<HouseRules>) -> HouseRules {
  db.house_rules = change.over(db.house_rules)
  db.house_rules
}
