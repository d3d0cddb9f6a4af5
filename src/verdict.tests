// A verdict of each kind, for tests that draw their strokes.
pub table Judged | verdict: Verdict {
  gin            | :named("gin")
  tan            | :named("tan")
  at_start       | :at_start("gin")
  uncertain      | :uncertain(["gin", "tan"])
  unmatched      | :unmatched
}
