// Decides whether a stroke can be given one name.
import ./percent { Percent }

// How well one type matches a stroke. `fit` and `share` are percentages of the best type's.
pub data Match {
  name: Text,
  fit: Percent,    // How closely this type alone explains the stroke.
  share: Percent,  // How much of this type there is when all the types are mixed.

  // In fast playing, a ring can hide the right type from both of those. So the types are also mixed
  // once the rings are subtracted, and this is true for the largest.
  is_largest_without_rings: Bool = false,
}

// Fits are about equal from this percentage on.
pub const close_fit = 80

// A hand and the stick that land together, with equal force, come out a little above this.
const close_share = 60

pub type Verdict =
  | named(Text)
  | at_start(Text)         // One type matches, but it may be the ring of an unrecorded stroke.
  | uncertain(List<Text>)  // These types match about equally. The closest fit is first.
  | unmatched              // No type explains the sound much better than no stroke at all does.

pub fn Verdict.names(self) -> List<Text> {
  match self {
    :named(name) | :at_start(name) => [name]
    :uncertain(names) => names
    :unmatched => []
  }
}

fn Match.is_contender(self) -> Bool {
  @fit >= close_fit or @share >= close_share or @is_largest_without_rings
}

pub fn judge(matches: [Match]) -> Verdict {
  // A stroke is uncertain exactly when two or more types are contenders: each comes close to the
  // best, or is the largest without the rings.
  spec close =
    matches.count(one => one.fit >= 80 or one.share >= 60 or one.is_largest_without_rings)
  claim (result is :uncertain(_)) == (close >= 2)
  claim (result is :named(_)) == (close == 1)

  // A name is never given outright while any other type fits as well, let alone better.
  claim if result is :named(name) {
    every one in matches {
      if one.fit == 100 { one.name == name }
    }
  }

  // Every name is one of hers, unchanged.
  claim every name in result.names() {
    any one in matches { one.name == name }
  }

  contenders = matches.filter(one => one.is_contender())
  match contenders {
    [] => :unmatched
    [only] => :named(only.name)
    else => :uncertain(contenders.sorted_by(one => -one.fit).map(one => one.name))
  }
}

// A recording that's cut partway through a ring can seem to open with a stroke.
const very_start = 2ms

// Returns the verdict on a sound that's this far into its recording.
pub fn Verdict.heard_at(self, time: Duration) -> Verdict {
  claim result.names() == @names()
  claim result == self or result is :at_start(_)
  claim if time >= 2ms or self is not :named(_) { result == self }

  if time < very_start and self is :named(name) { :at_start(name) } else { self }
}
