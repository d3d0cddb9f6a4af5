// A verdict of each kind, for tests that draw their strokes.
pub table Judged | verdict: Verdict {
  gin            | :named("gin")
  tan            | :named("tan")
  at_start       | :at_start("gin")
  uncertain      | :uncertain(["gin", "tan"])
  unmatched      | :unmatched
}

const best = Match { name: "pin", fit: 100, share: 100 }

expect judge([Match { name: "gin", fit: 79, share: 59 }, best]) == :named("pin")
expect judge([Match { name: "gin", fit: 80, share: 0 }, best]) == :uncertain(["pin", "gin"])
expect judge([Match { name: "gin", fit: 10, share: 60 }, best]) == :uncertain(["pin", "gin"])

const hidden = Match { name: "gin", fit: 10, share: 0, is_largest_without_rings: true }

expect judge([hidden, best]) == :uncertain(["pin", "gin"])

expect judge([best]).heard_at(1999us) == :at_start("pin")
expect judge([best]).heard_at(2ms) == :named("pin")
