fn timeline(action: Action, minutes: [Size], served: Size) -> List<Step> {
  minutes.map(minute => Step { minute, action }) + [Step { minute: served, action: :serve }]
}

const top_up = Action.top_up(:boiling, 1_000)

test "a top-up and the sixth after it have to be an hour apart" {
  expect not has_too_many_top_ups(timeline(top_up, [30, 31, 32, 33, 34, 35, 90, 91], 120))
  expect has_too_many_top_ups(timeline(top_up, [30, 31, 32, 33, 34, 35, 89], 120))
  expect has_too_many_top_ups(timeline(top_up, [0, 55, 56, 57, 58, 59, 60, 61], 120))
}

test "the top-up at serving doesn't count, and nor does Mother's own water" {
  minutes: List<Size> = [0, 1, 2, 3, 4, 5, 6]
  expect has_too_many_top_ups(timeline(top_up, minutes, 7))
  expect not has_too_many_top_ups(timeline(top_up, minutes, 6))
  expect not has_too_many_top_ups(timeline(:pour(:boiling, 1_000), minutes, 7))
}
