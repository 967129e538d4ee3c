// Leaves gaps of 30 bytes at 10, 20 at 50 and 20 at 80, below a top of 110.
fn with_three_gaps() -> FreeSpace {
  var space = FreeSpace.new()
  for size in [10, 30, 10, 20, 10, 20, 10] { _ = space.reserve(size, :first) }
  for (start, size) in [(80, 20), (10, 30), (50, 20)] { space.release(Span { start, size }) }
  space
}

test "first fit takes the lowest gap, and best fit the lowest of the smallest" {
  var first = with_three_gaps(), best = with_three_gaps()
  for start in [10, 25, 50, 80, 110] { expect first.reserve(15, :first)?.start == start }
  for start in [50, 80, 10, 25, 110] { expect best.reserve(15, :best)?.start == start }
}

test "a released stretch joins the gaps on both sides" {
  var space = with_three_gaps()
  space.release(Span { start: 40, size: 10 })
  expect space.reserve(60, each(Fit.all))?.start == 10
}

test "the top comes down past a gap that it meets" {
  var space = with_three_gaps()
  space.release(Span { start: 100, size: 10 })
  expect space.reserve(1000, each(Fit.all))?.start == 80
}

test "the address space can be filled, and no more" {
  var space = FreeSpace.new()
  expect space.reserve(capacity - 1, :first)?.start == 0
  expect space.reserve(2, :first) is none
  expect space.reserve(1, :first)?.start == capacity - 1
}

test "a stretch that's to be released counts as room, with the free space on both sides" {
  var space = with_three_gaps()
  _ = space.reserve(capacity - 115, :first)
  for (start, size, room) in [
    (0, 10, 40),
    (40, 10, 60),
    (100, 10, 30),
    (110, capacity - 115, capacity - 110),
  ] {
    expect space.can_reserve_without(Span { start, size }, room)
    expect not space.can_reserve_without(Span { start, size }, room + 1)
  }
}
