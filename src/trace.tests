expect parse("alloc 0x7f00A0 48") == :alloc(0x7f00a0, 48, "(none)")
expect parse(" \talloc  17\t0x10 ") == :alloc(17, 16, "(none)")
expect parse("free 0xffffffffffffffff") == :free(u64.max_value())
expect parse("checkpoint") == :checkpoint("")
expect parse("  checkpoint  after request #5 ") == :checkpoint("after request #5")
expect parse(each("", " \t", "# alloc 1 2", "  #note")) is none

expect parse(each("malloc 1 2", "checkpoints", "FREE 1")) fails :unknown_event
expect parse(each("alloc", "alloc 1")) fails :bad_alloc
expect parse(each("free", "free 1 2")) fails :bad_free
expect parse(each("free 0x", "free -1", "free +1", "free ff", "alloc 1 2k")) fails :bad_number
expect parse(each("free 18446744073709551616", "free 0x10000000000000000")) fails :bad_number
expect parse(concat(["checkpoint ", [0xff]])) fails :bad_label

// A site is the rest of the line, whatever that looks like.
expect parse("alloc 1 2 3") == :alloc(1, 2, "3")
expect parse("\talloc  1 \t1 \t f(int,  é&) # 1 \r") == :alloc(1, 1, "f(int,  é&) # 1")
expect parse("alloc 2 32 paralloc 3 1000000 load") == :alloc(2, 32, "paralloc 3 1000000 load")
expect parse("alloc 1 2 (nil)") == :alloc(1, 2, "(nil)")
expect parse(each("alloc 1 2 (none)", "alloc 1 2 \r")) == parse("alloc 1 2")
expect parse(concat([each("alloc 1 2 f", "alloc (nil) 2 f"), [0xff]])) fails :bad_site
expect parse(each("alloc (nil) 1 2", "alloc (nil) 64 f g")) is none

// A null pointer is spelled just so, is only an address, and excuses nothing else in its line.
expect parse(each("free (nil)", " free\t(nil)\r", "alloc (nil) 0", "alloc (nil) 0xff")) is none

expect parse(
  each("free nil", "free (NIL)", "free (null)", "free (nil", "free (nil)0")
) fails :bad_number

expect parse(each("alloc 1 (nil)", "alloc (nil) (nil)", "alloc (nil) -1")) fails :bad_number
expect parse("alloc (nil)") fails :bad_alloc
expect parse("free (nil) 1") fails :bad_free
expect parse(each("free 0", "free 0x0")) == :free(0)
expect parse("checkpoint (nil)") == :checkpoint("(nil)")

// A realloc's numbers and site are read as an alloc's are.
expect parse(each("realloc 0x10 32 0x40", " realloc\t16  0x20 64 \r"))
  == :realloc(16, 32, 64, "(none)")

expect parse("realloc 1 1 1  1 f(int,  é&) \r") == :realloc(1, 1, 1, "1 f(int,  é&)")
expect parse("realloc 0 0x0 0") == :realloc(0, 0, 0, "(none)")
expect parse(each("realloc", "realloc 1", "realloc 1 32", "realloc 1 (nil)")) fails :bad_realloc

expect parse(
  each("realloc x 2 3", "realloc 1 -2 3", "realloc 1 2 f", "realloc 1 2 (nil)")
) fails :bad_number

expect parse("realloc (nil) 2 0 f") == :alloc(2, 0, "f")
expect parse(each("realloc 1 (nil) 0", "realloc 1 (nil) 0x00 f")) == :free(1)
expect parse(each("realloc 1 (nil) 1", "realloc (nil) (nil) 0", "realloc (nil) (nil) 8 f")) is none

expect parse(
  each("realloc x (nil) 8", "realloc (nil) x 8", "realloc (nil) (nil) x")
) fails :bad_number

test "a realloc's site has to be UTF-8, whichever of its pointers are null" {
  line = "realloc {each("1", "(nil)")} {each("2", "(nil)")} {each(0, 8)} f"
  expect parse(concat([line, [0xff]])) fails :bad_site
}

test "any numbers read back, in either base" (address: u64, size: u64) {
  expect parse("alloc {address} {size}") == :alloc(address, size, "(none)")
  expect parse("alloc 0x{address.hex(1)} 0x{size.hex(1)}") == :alloc(address, size, "(none)")
  expect parse("realloc {address} 0x{(~address).hex(1)} {size}")
    == :realloc(address, ~address, size, "(none)")
}

test "a line with any byte in it is read or refused, and only a comment is skipped" {
  var line = copy each(
    " alloc 0x1f 20",
    "alloc 1 2 f g",
    "free 31",
    "realloc 1 2 3 f",
    " checkpoint a b",
  ).bytes
  at = each(0..line.size)
  for byte in 0..256 {
    line[at] = u8(byte)
    is_skipped = (parse(line) is none) catch _ { false }
    expect is_skipped == line.trim().starts_with("#")
  }
}
