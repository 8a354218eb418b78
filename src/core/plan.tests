import ./jars { minute }

const mixing_at_100 = Schedule(minute(0), minute(100))

fn window_around(minutes: Int, temperature: Temperature) -> Window {
  Window {
    earliest: minute(minutes - 10),
    likely: minute(minutes),
    latest: minute(minutes + 10),
    temperature,
    cycles: 1,
  }
}

// The degree to try for waiting, if the peak comes in time only at those temperatures.
fn degree_to_try(asked: Temperature, in_time: [Temperature]) -> Int? {
  option = option_for(:wait, mixing_at_100, asked, planned => {
    :expected(window_around(if in_time.has(planned) { 100 } else { 500 }, planned))
  })

  (option else panic("waiting is an option")).try_degrees
}

test "the degree to try is the nearest that fits, and the lower on a tie" {
  expect degree_to_try(24, [20, 22, 26]) == 22
  expect degree_to_try(24.1, [20, 22, 26]) == 26
  expect degree_to_try(24.5, [24, 25]) == 24
}

test "the degree to try is from 10 to 32, and only for an option that doesn't fit" {
  expect degree_to_try(24, [9, 10]) == 10 and degree_to_try(40, [32, 33]) == 32
  expect degree_to_try(24, [9, 33]) is none
  expect degree_to_try(24, [23, 24]) is none
}

test "a degree at which the jar couldn't be taken out isn't one to try" {
  option = option_for(:take_out, Schedule(minute(0), minute(5)), 24, planned => {
    :expected(window_around(if planned == 24 { 500 } else { 0 }, planned))
  })

  expect option is some(given) and not given.fits and given.try_degrees is none
}
