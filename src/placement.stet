// Works out which strokes of different repetitions are the same place in the phrase. Places come
// from her playing alone, and there's no grid.
import math
import ./alignment
import ./listing { Stroke }
import ./marks { Repetition, belongs_to }

// A stroke can be this far from its place, at its own repetition's tempo.
const reach = 80ms

// A stroke within the repetition at this index.
pub data Played { stroke: Stroke, index: Int, repetition: Repetition }

pub fn Played.after_mark(self) -> Duration { @stroke.time - @repetition.start }

// Returns how far through its repetition the stroke is, as a fraction.
pub fn Played.position(self) -> F64 {
  @after_mark().float_seconds() / @repetition.length().float_seconds()
}

pub proof fn no_stroke_is_in_two_repetitions(time: Duration, repetitions: [Repetition]) {
  require marks.share_no_stroke(repetitions)
  claim every later in 0..repetitions.size {
    every earlier in 0..later {
      not (belongs_to(time, repetitions[earlier]) and belongs_to(time, repetitions[later]))
    }
  }
}

pub proof fn no_stroke_is_lost_at_a_mark(time: Duration, first: Repetition, second: Repetition) {
  require marks.keeps_its_strokes(first, second.start)
  require first.end >= second.start, first.start <= time < second.end - second.handover
  claim belongs_to(time, first) or belongs_to(time, second)
}

pub fn played_in(strokes: [Stroke], index: Int, repetition: Repetition) -> List<Played> {
  claim every stroke: Stroke {
    result.count(one => one.stroke == stroke) == times_played(stroke, strokes, repetition)
  }

  inside = strokes.filter(stroke => belongs_to(stroke.time, repetition))
  inside.map(stroke => Played { stroke, index, repetition })
}

// One place in the phrase, with at most one stroke from each repetition.
pub type Place {
  pub readonly strokes: List<Played> = [],
  pub readonly name_counts: Map<Text, Int> = Map(),
  position_total: F64 = 0.0,
}
  // An uncertain stroke is never counted under a name.
  claim every name: Text {
    (@name_counts.get(name) else 0)
      == @strokes.count(played => played.stroke.verdict == :named(name))
  }

fn Place.add(edit self, take played: Played) {
  if played.stroke.verdict is :named(name) { @name_counts.increment(name) }
  @position_total += played.position()
  @strokes.push(played)
}

fn Place.mean(self, measure: fn(Played) -> F64) -> F64 {
  math.sum_of(@strokes, measure) / F64(@strokes.size)
}

pub fn Place.position(self) -> F64 { @position_total / F64(@strokes.size) }

pub fn Place.strength(self) -> F64 { @mean(played => F64(played.stroke.strength)) }

pub fn Place.seconds_after_mark(self) -> F64 {
  @mean(played => played.after_mark().float_seconds())
}

pub fn Place.uncertain_count(self) -> Int {
  @strokes.count(played => played.stroke.verdict is not :named(_))
}

// Returns how many seconds late each stroke is for this place, at its own repetition's tempo.
pub fn Place.lateness(self) -> List<F64> {
  @strokes.map(
    played => (played.position() - @position()) * played.repetition.length().float_seconds()
  )
}

// Returns the standard deviation of `lateness`, which a single stroke doesn't have.
pub fn Place.spread(self) -> F64? {
  if @strokes.size < 2 { return none }
  (math.sum_of(@lateness(), late => late * late) / F64(@strokes.size - 1)).sqrt()
}

// Returns the fraction of this place's strokes that have the same name as `stroke`.
fn Place.agreement(self, stroke: Stroke) -> F64 {
  :named(name) = stroke.verdict else return 0.0
  F64(@name_counts.get(name) else 0) / F64(@strokes.size)
}

// A stroke prefers a place that has its own name, and one that's usually played. Otherwise a stray
// stroke's place would gather the early or late half of its neighbor's strokes.
fn Place.pull(self, played: Played) -> F64 {
  @agreement(played.stroke) + F64(@strokes.size) / F64(played.index)
}

// Returns how many times a stroke is counted, in all of these places.
pub spec fn times_counted(stroke: Stroke, places: [Place]) -> Int {
  places.sum(place => place.strokes.count(played => played.stroke == stroke))
}

// Returns how many times a stroke was played within a repetition. The 60 ms is from README.md.
pub spec fn times_played(stroke: Stroke, strokes: [Stroke], repetition: Repetition) -> Int {
  strokes.count(
    one => one == stroke
      and repetition.start - 60ms <= one.time < repetition.end - repetition.handover
  )
}

// If the repetitions share no stroke, each is counted as often as it's listed if any of them holds
// it, and otherwise never.
pub proof fn each_stroke_is_counted_once(
  stroke: Stroke,
  strokes: [Stroke],
  repetitions: [Repetition],
) {
  require marks.share_no_stroke(repetitions)
  claim repetitions.sum(one => times_played(stroke, strokes, one))
    == if repetitions.any(one => belongs_to(stroke.time, one)) {
      strokes.count(one => one == stroke)
    } else {
      0
    }

  if repetitions.size > 0 {
    each_stroke_is_counted_once(stroke, strokes, repetitions[..repetitions.size - 1])
  }
}

pub spec fn total_counted(places: [Place]) -> Int { places.sum(place => place.strokes.size) }

pub spec fn total_played(strokes: [Stroke], repetitions: [Repetition]) -> Int {
  repetitions.sum(one => strokes.count(stroke => belongs_to(stroke.time, one)))
}

pub proof fn repetitions_share_out_the_strokes(strokes: [Stroke], repetitions: [Repetition]) {
  require marks.share_no_stroke(repetitions)
  claim total_played(strokes, repetitions)
    == strokes.count(stroke => repetitions.any(one => belongs_to(stroke.time, one)))

  if repetitions.size > 0 {
    repetitions_share_out_the_strokes(strokes, repetitions[..repetitions.size - 1])
  }
}

// No place has two strokes from one repetition, or any from the repetition at `end` or later.
spec fn has_one_from_each(place: Place, end: Int) -> Bool {
  every later in 0..place.strokes.size {
    place.strokes[later].index < end
      and every earlier in 0..later { place.strokes[earlier].index < place.strokes[later].index }
  }
}

// Adds each stroke to the place that it's paired with, or else to a new one.
fn add_all(edit places: List<Place>, played: [Played], paired: [Int?], index: Int) {
  require paired.size == played.size
  proved require alignment.is_one_to_one(paired, places.size)
  proved require every one in played { one.index == index }
  proved require every place in places { has_one_from_each(place, index) }
  claim every place in places { has_one_from_each(place, index + 1) }
  claim total_counted(places) == total_counted(old places) + played.size
  claim every stroke: Stroke {
    times_counted(stroke, places)
      == times_counted(stroke, old places) + played.count(one => one.stroke == stroke)
  }

  for item, target in paired {
    invariant every later in item..paired.size {
      if paired[later] is some(at) { has_one_from_each(places[at], index) }
    }

    invariant every stroke: Stroke {
      times_counted(stroke, places)
        == times_counted(stroke, old places) + played[..item].count(one => one.stroke == stroke)
    }

    if target is none { places.push(Place {}) }
    places[target else (places.size - 1)].add(played[item])
  }

  places.sort_by(place => place.position())
}

// Two places are really one if they're within reach on average, and she never played both.
fn Place.is_split_from(self, later: Place) -> Bool {
  length = @mean(played => played.repetition.length().float_seconds())
  (later.position() - @position()) * length < reach.float_seconds()
    and @strokes.all(ours => later.strokes.all(theirs => ours.index != theirs.index))
}

fn Place.absorb(edit self, other: Place) {
  for played in other.strokes { @add(played) }
  @strokes.sort_by(played => played.index)
}

// A stroke that's far from its place's first few strokes starts a second place. This rejoins them.
fn rejoined(places: [Place]) -> List<Place> {
  claim total_counted(result) == total_counted(places)
  claim every stroke: Stroke {
    times_counted(stroke, result) == times_counted(stroke, places)
  }

  claim every end: Int {
    if every place in places { has_one_from_each(place, end) } {
      every place in result { has_one_from_each(place, end) }
    }
  }

  var joined = List<Place>()
  for place in places {
    if edit joined.last() is some(last) and last.is_split_from(place) {
      last.absorb(place)
    } else {
      joined.push(place)
    }
  }

  joined
}

// Returns the places in order. The strokes have to be in order too.
pub fn find_places(strokes: [Stroke], repetitions: [Repetition]) -> List<Place> {
  // Each stroke of a repetition is counted once, unchanged, and nothing else is.
  claim total_counted(result) == total_played(strokes, repetitions)
  claim every stroke: Stroke {
    times_counted(stroke, result) == repetitions.sum(one => times_played(stroke, strokes, one))
  }

  // A place has at most one stroke from each repetition.
  claim every place in result { has_one_from_each(place, repetitions.size) }

  var places = List<Place>()
  for index, repetition in repetitions {
    played = played_in(strokes, index, repetition)
    paired = alignment.pair(
      played.map(one => one.position()),
      places.map(place => place.position()),
      reach.float_seconds() / repetition.length().float_seconds(),
      (item, target) => places[target].pull(played[item]),
    )

    add_all(edit places, played, paired, index)
  }

  rejoined(places)
}
