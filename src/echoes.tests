import ./drum { Hit, Touch }
import ./studio { Studio }

fn echoes_of(recorded: Sound, hits: [Hit]) -> List<Echo> {
  measure(recorded, hits.map(hit => recorded.samples_in(hit.time)))
}

test "each wall's echo is measured" {
  hits = drum.free_phrase(1, 16)
  heard = drum.with_echoes(Studio {}.record(hits), 0.2)
  loud = echoes_of(heard, hits).filter(echo => echo.gain.abs() > 0.025)
  expect loud.map(echo => heard.time_of(echo.delay)) == [23ms, 41ms, 67ms, 131ms]
  for i, gain in [0.2, -0.14, 0.1, 0.05] { expect loud[i].gain.is_near(gain, 0.02) }
}

test "a few strokes in a dry room don't agree on an echo by chance" {
  seed = u64(each(0..8))
  hits = drum.free_phrase(seed, each(3, 5))
  expect echoes_of(Studio { seed }.record(hits), hits) == []
}

test "a loop that's made from one sample has no echo, even if it's accented" {
  sample = Studio { hiss: 0.0 }.record([Hit { time: 0s, touch: each(Touch.all) }])
  soft = each(1.0, 0.25)
  hits = List.filled_by(8, i => Hit { time: 125ms * i, touch: :tone })
  var looped = Studio {}.record([Hit { time: 1s, touch: :tone, force: 0.0 }])
  for i, hit in hits {
    (start, force) = (looped.samples_in(hit.time), if i % 2 == 0 { 1.0 } else { soft })
    for at, level in sample.samples { looped.samples[start + at] += F32(force) * level }
  }

  expect echoes_of(looped, hits) == []
}

test "canceling a room's echoes leaves the dry sound, turned down" {
  dry = Studio {}.record(drum.free_phrase(1, 2))
  echoes = [(23ms, 0.2), (41ms, -0.14), (67ms, 0.1), (131ms, 0.05)].map(((delay, gain)) => Echo {
    delay: dry.samples_in(delay),
    gain,
  })

  for at, sample in cancel(drum.with_echoes(dry, 0.2), echoes).samples {
    expect F64(sample).is_near(0.1 * dry.sample(at), 1e-6)
  }
}
