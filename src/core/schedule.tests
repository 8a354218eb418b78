import ./jars { minute }

const now = minute(0)

test "mixing is after now, and at most 14 days ahead" {
  expect Schedule(now, now + 1s).last == now + 1s
  expect Schedule(now, minute(20_160)).first == now
  expect Schedule(now, each(now - 1s, now, minute(20_160) + 1s)) fails :mixing_out_of_range
}

test "being free counts only from now until mixing" {
  schedule = Schedule(now, minute(60), free_from: minute(-10), free_until: minute(70))
  expect schedule.first == now and schedule.last == minute(60)
  expect Schedule(now, minute(60), free_until: now - 1s) fails :never_free
  expect Schedule(now, minute(60), free_from: minute(60) + 1s) fails :never_free
}

test "one moment to act is enough" {
  at = minute(each(0, 30, 60))
  schedule = Schedule(now, minute(60), free_from: at, free_until: at)
  expect schedule.first == at and schedule.last == at
}

test "a start ends at the mixing time, or else is the nearest free moment" {
  schedule = Schedule(now, minute(60), free_from: minute(10), free_until: minute(30))
  expect [55m, 40m, 5m].map(time => schedule.start_for(time)) == [10, 20, 30].map(minute)
}
