import ./drum { Hit, Studio, Touch }

fn expect_found(studio: Studio, hits: [Hit]) {
  recorded = studio.record(hits)
  times = find(recorded).map(sample => recorded.time_of(sample))
  expect times.size == hits.size
  for i, hit in hits { expect (times[i] - hit.time).abs() <= 2ms }
}

test "each stroke of a free phrase is found once, within 2 ms" {
  seed = u64(each(0..20))
  expect_found(Studio { seed }, drum.free_phrase(seed, 12))
}

test "a soft stroke is found in a loud one's ring" {
  loud = Hit { time: 100ms, touch: each(Touch.all) }
  expect_found(Studio {}, [loud, Hit { time: 211ms, touch: each(Touch.all), force: 0.25 }])
}

test "a flam is two attacks" {
  hand = Hit { time: 100ms, touch: each(:bass, :tone, :slap) }
  expect_found(Studio {}, [hand, Hit { time: 130ms, touch: :stick }])
}

test "a stroke on the very first sample is found" {
  expect_found(Studio { hiss: each(0.0, 0.001) }, [Hit { time: 0s, touch: each(Touch.all) }])
}

test "silence and hiss hold no attacks" {
  expect_found(Studio { hiss: each(0.0, 0.0001, 0.1), rate: each(8000, 44_100) }, [])
  expect find(Sound { rate: 8000, samples: [] }) == []
}

test "a ring that's cut off isn't an attack" {
  var recorded = Studio {}.record([Hit { time: 100ms, touch: :bass }])
  recorded.samples.truncate(3000 + 7 * each(0..12))
  expect find(recorded).size == 1
}

test "a long stretch of hiss holds no attacks" {
  expect_found(Studio { hiss: 0.01, rate: 24_000 }, [Hit { time: 40s, touch: :slap }])
}
