import ./drum { Hit, Touch }
import ./studio { Studio, whole_kit }

fn weigh_last(learned: Kit, hits: [Hit]) -> Evidence {
  // The last hit is drawn first, so that it comes out the same whatever precedes it.
  recorded = Studio {}.record(hits.reversed())
  analyzer = shape.analyzer_for(recorded, spectrum.band_count(recorded.rate))
  weigh(learned, analyzer, hits.map(hit => hit.time), hits.size - 1)
}

test "a stroke fits its own type best, whichever louder one rings under it" {
  learned = whole_kit(Touch.all)
  for ringing in Touch.all {
    for touch in Touch.all {
      hits = [Hit { time: 100ms, touch: ringing }, Hit { time: 193ms, touch, force: 0.5 }]
      expect weigh_last(learned, hits).by_type.find_min_by(one => one.misfit) == Int(touch)
    }
  }
}

test "a ring isn't counted in the next stroke's amplitude" {
  learned = whole_kit(Touch.all)
  tap = Hit { time: 170ms, touch: :stick, force: 0.2 }
  alone = weigh_last(learned, [tap]).by_type[Int(tap.touch)]
  over_ring = weigh_last(learned, [Hit { time: 100ms, touch: :bass }, tap]).by_type[Int(tap.touch)]
  expect 0.75 < over_ring.amplitude / alone.amplitude < 1.33
}
