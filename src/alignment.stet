// Pairs up two rising lists of positions, so that no two pairs cross.

// The last pair of a chain, with the whole chain's score. Link 0 is the empty chain.
type Link { item: Int, target: Int, score: F64, previous: Int }

fn better(links: [Link], a: Int, b: Int) -> Int {
  if links[b].score > links[a].score { b } else { a }
}

// Every target that's named exists, and no two items share one.
pub spec fn is_one_to_one(paired: [Int?], target_count: Int) -> Bool {
  every item in 0..paired.size {
    if paired[item] is some(target) {
      0 <= target < target_count and every other in 0..item { paired[other] != target }
    }
  }
}

// The chain that ends at `link` uses only targets before `end`.
spec fn ends_before(links: [Link], link: Int, end: Int) -> Bool {
  0 <= link < links.size and (link == 0 or 0 <= links[link].target < end)
}

spec fn chains_rise(links: [Link], target_count: Int) -> Bool {
  links.size > 0 and every link in 1..links.size {
    ends_before(links, link, target_count)
      and ends_before(links, links[link].previous, links[link].target)
  }
}

spec fn are_chain_ends(links: [Link], best_ending_at: [Int]) -> Bool {
  every target, link in best_ending_at { ends_before(links, link, target + 1) }
}

// Returns the target of each item, if it has one. A pair has to be less than `reach` apart, and
// scores from 0 to 1 for its closeness, plus its `bonus`. The pairing has the highest total score.
pub fn pair(items: [F64], targets: [F64], reach: F64, bonus: fn(Int, Int) -> F64) -> List<Int?> {
  claim result.size == items.size
  claim is_one_to_one(result, targets.size)

  var links: List<Link> = [Link { item: 0, target: 0, score: 0.0, previous: 0 }]
  var best_ending_at = List.filled(targets.size, 0)

  // Targets before `first` are out of reach from here on, and `settled` is their best chain.
  var first = 0, settled = 0, best = 0
  for item, position in items {
    invariant chains_rise(links, targets.size) and are_chain_ends(links, best_ending_at)
    invariant ends_before(links, settled, first) and ends_before(links, best, targets.size)

    while first < targets.size and position - targets[first] >= reach {
      settled = better(links, settled, best_ending_at[first])
      first += 1
    }

    var previous = settled
    for target in first..targets.size {
      invariant ends_before(links, previous, target)

      distance = (targets[target] - position).abs()
      if distance >= reach { break }
      score = links[previous].score + 1.0 - distance / reach + bonus(item, target)
      links.push(Link { item, target, score, previous })
      previous = better(links, previous, best_ending_at[target])
      best_ending_at[target] = better(links, best_ending_at[target], links.size - 1)
      best = better(links, best, links.size - 1)
    }
  }

  var paired = List.filled<Int?>(items.size, none)
  while best != 0 {
    invariant every one in paired {
      if one is some(target) { ends_before(links, best, target) }
    }

    paired[links[best].item] = links[best].target
    best = links[best].previous
  }

  paired
}
