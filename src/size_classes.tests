import ./model

test "a request gets the smallest class that holds it" {
  for asked in 0..=12_288 {
    expect class_size(asked) == model.classes.first_where(size => size >= asked)
  }
}

test "each class has its own slabs, and reuses its lowest free slot" {
  var classes = SizeClasses.new()
  for slot in [0, 16, 32, 48] { expect classes.reserve(16)?.start == slot }
  expect classes.reserve(32)?.start == 16_384

  for slot in [32, 0] { classes.release(Span { start: slot, size: 16 }) }
  expect classes.reserve(32)?.start == 16_416
  for slot in [0, 32, 64] { expect classes.reserve(16)?.start == slot }
}

test "a slab's leftover tail isn't used, and a full slab has room again after a free" {
  var classes = SizeClasses.new()
  for slot in [0, 3584, 7168, 10_752, 16_384] { expect classes.reserve(3584)?.start == slot }
  classes.release(Span { start: 7168, size: 3584 })
  expect classes.reserve(3584)?.start == 7168
}

test "one live slot pins a slab, and an empty slab's pages can be used for anything" {
  var classes = SizeClasses.new()
  expect classes.reserve(16)?.start == 0
  expect classes.reserve(8192)?.start == 16_384

  classes.release(Span { start: 0, size: 16 })
  expect classes.reserve(8192)?.start == 0
  expect classes.reserve(16)?.start == 24_576
}
