const parts: List<Column> = [[4.0, 1.0, 0.0, 0.0], [0.0, 2.0, 2.0, 0.0], [0.0, 0.0, 1.0, 5.0]]

test "a mixture of overlapping parts is taken apart" {
  mixture = mix(parts, [12.0, 4.0, 1.0, 0.0], rounds: 200)  // An absent part fades only slowly.
  for k, gain in [3.0, 0.5, 0.0] { expect mixture.gains[k].is_near(gain, 0.001) }
  expect mixture.misfit < 1e-6
}

test "two parts that are the same share the power" {
  gains = mix([parts[0], parts[0]], parts[0]).gains
  expect gains[0] == gains[1] and gains[0].is_near(0.5, 0.001)
}

test "a part is learned from loud and soft copies of it" {
  part = learn_part([[6.0, 3.0, 1.0, 0.0], [0.06, 0.03, 0.01, 0.0]])
  for cell, power in [0.6, 0.3, 0.1, 0.0] { expect part[cell].is_near(power, 0.001) }
}

fn powers(levels: [u8]) -> Column { levels.map(level => F64(level).powi(2)) }

test "gains are never negative, and a round never worsens the fit" (
  part_levels: [[u8; 6]; 3],
  levels: [u8; 5],
  rounds: u8,
) {
  drawn = part_levels.map(part => powers(part))
  column = powers(levels) + [1.0]
  mixture = mix(drawn, column, Int(rounds) + 1)
  expect mixture.gains.all(gain => gain >= 0.0 and gain.is_finite())
  expect mixture.misfit <= mix(drawn, column, rounds).misfit * (1.0 + 1e-9) + 1e-9
}
