const test_reach = 60.0

fn test_bonus(item: Int, target: Int) -> F64 { F64((item + 2 * target) % 3) / 2.0 }

// Tries every pairing.
fn best_score(items: [F64], targets: [F64]) -> F64 {
  if items.is_empty() or targets.is_empty() { return 0.0 }
  (item, target) = (items.size - 1, targets.size - 1)
  unpaired = max(best_score(items[..item], targets), best_score(items, targets[..target]))
  closeness = 1.0 - (items[item] - targets[target]).abs() / test_reach
  if closeness <= 0.0 { return unpaired }
  max(unpaired, best_score(items[..item], targets[..target]) + closeness + test_bonus(item, target))
}

test "no pairing scores higher, and no pairs cross" (a: List<u8>, b: List<u8>) {
  items = a.first_items(5).sorted().map(n => F64(n))
  targets = b.first_items(5).sorted().map(n => F64(n))
  var score = 0.0, last_target = -1
  for item, paired in pair(items, targets, test_reach, test_bonus) {
    target = paired else continue
    distance = (items[item] - targets[target]).abs()
    expect target > last_target and distance < test_reach
    last_target = target
    score += 1.0 - distance / test_reach + test_bonus(item, target)
  }

  expect score.is_near(best_score(items, targets), 1e-9)
}
