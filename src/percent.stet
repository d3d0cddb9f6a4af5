// Whole percentages, as strengths and matches are given.

pub type Percent = Int where 0 <= it <= 100

pub fn of(part: F64, whole: F64) -> Percent {
  if part == 0.0 { return 0 }
  (100.0 * part / whole).round().to_int(0, 100) else panic("a part is between 0 and its whole")
}
