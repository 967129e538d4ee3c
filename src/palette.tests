fn brightness(shade: Shade) -> Int { shade.bytes().sum(channel => Int(channel)) }

expect Shade.live(0, full).bytes() == [0x3f, 0x7d, 0xff]
expect Shade.live(max_age_step, full).bytes() == [0xff, 0x4f, 0x5e]

test "gaps are dark, and every live shade is bright and unlike the others" {
  expect brightness(:above_top) < brightness(:gap) < 110

  var seen = Set<[u8; 3]>()
  for age in 0..=max_age_step {
    for fill in 0..=full {
      expect brightness(:live(age, fill)) > 200
      expect seen.add(Shade.live(age, fill).bytes())
    }
  }
}

test "other sites are a plain gray, far from a gap and from every color of a marked site" {
  [red, green, blue] = Shade.other_site.bytes()
  expect red == green and green == blue
  expect brightness(:other_site) > 2 * brightness(:gap)

  for age in 0..=max_age_step {
    channels = Shade.live(age, full).bytes()
    expect brightness(:live(age, full)) > brightness(:other_site) + 100
    expect (channels.max() else 0) - (channels.min() else 0) > 80
  }
}

test "an older block is never given a younger color" {
  max_age = each(1, 7, 5000)
  expect age_step(0, max_age) == 0 and age_step(max_age, max_age) == max_age_step
  for age in 0..max_age { expect age_step(age, max_age) <= age_step(age + 1, max_age) }
}

expect age_step(0, 0) == 0
expect age_step(100, 900) == 21
