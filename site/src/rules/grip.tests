test "the pointer takes what's under it, or close by, and nothing in the open sky" {
  load = Load()
  expect handle_at(load, [], Point { x: -4600, y: 300 }) == :lever(:drive)
  expect handle_at(load, [], Point { x: -4600, y: 2600 }) == :lever(:drive)
  expect handle_at(load, [], Point { x: -2800, y: 2700 }) == :lever(:boom)
  expect handle_at(load, [], Point { x: -300, y: 3050 }) == :lever(:stick)
  expect handle_at(load, [], Point { x: 600, y: 1800 }) == :lever(:bucket)
  expect handle_at(load, [], Point { x: 4000, y: 5000 }) is none
}

test "only the job's own tools can be picked up" {
  on_drill = Point { x: 7000, y: -1500 }
  expect handle_at(Load(), [:drill], on_drill) == :tool(:drill)
  expect handle_at(Load(), [:big_bucket], on_drill) is none
}

test "dragging the boom upward lifts it, whichever way the digger faces" {
  // The boom's pin is 2100 high, and 1050 ahead of the middle of the tracks.
  level = Pose { drive: 300, boom: 0, stick: -200, bucket: 0 }
  expect dragged_setting(level, :boom, Point { x: 6050, y: 2100 }, Point { x: 6050, y: 4100 })
    == 45 * 4
  expect dragged_setting(
    level.turned(),
    :boom,
    Point { x: -50, y: 2100 },
    Point { x: -50, y: 4100 },
  ) == 45 * 4
  expect dragged_setting(level.turned(), :boom, Point { x: -50, y: 2100 }, Point { x: -50, y: 100 })
    == -45 * 4
}
