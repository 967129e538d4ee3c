// The colors of a picture.
import shading { Rgb, srgb }
import ./heap { Allocations }

pub const max_age_step = 63
pub const full = 3

// From the newest blocks to the oldest that a run has.
pub type AgeStep = Int where 0 <= it <= max_age_step

// How much of a pixel is live, in whole thirds.
pub type Fill = Int where 0 <= it <= full

// When a site is marked, a pixel whose live bytes are all from others is `other_site`.
pub type Shade = above_top | gap | live(AgeStep, Fill) | other_site

// The step is the square root of the age's share of the greatest, scaled up and rounded down.
pub spec fn is_step_of(step: AgeStep, age: Int, max_age: Int) -> Bool {
  if age == 0 { return step == 0 }
  step * step * max_age <= age * max_age_step * max_age_step < (step + 1) * (step + 1) * max_age
}

// Going by the square root tells young blocks apart, and doesn't lump the old ones together as a
// logarithm would.
pub fn age_step(age: Allocations, max_age: Allocations) -> AgeStep {
  require age <= max_age
  claim is_step_of(result, age, max_age)

  if age == 0 { 0 } else { (age * max_age_step * max_age_step / max_age).isqrt() }
}

// An older block never looks younger, and the oldest has the last color.
pub proof fn steps_follow_age(younger: Allocations, older: Allocations, max_age: Allocations) {
  require younger <= older <= max_age
  claim age_step(younger, max_age) <= age_step(older, max_age)
  claim max_age == 0 or age_step(max_age, max_age) == max_age_step
}

// From cold to hot, since it's the old blocks that pin a heap.
const ramp = [srgb(0x3f7dff), srgb(0x22d3d8), srgb(0x8be04e), srgb(0xffd23f), srgb(0xff4f5e)]

// A pixel that's mostly free is dimmer, but is never as dark as a gap.
const light_by_fill: [F32; 4] = [0.25, 0.42, 0.65, 1]

const above_top_color = srgb(0x050609)
const gap_color = srgb(0x1b1e2b)
const other_site_color = srgb(0x585858)

fn Shade.color(self) -> Rgb {
  match self {
    :above_top => above_top_color
    :gap => gap_color
    :live(age, fill) => age_color(age) * light_by_fill[fill]
    :other_site => other_site_color
  }
}

fn age_color(age: AgeStep) -> Rgb {
  along = age * (ramp.size - 1)
  (stop, past) = (along / max_age_step, along % max_age_step)
  if past == 0 { return ramp[stop] }
  ramp[stop].mix(ramp[stop + 1], F32(past) / F32(max_age_step))
}

// Red, green and blue, in sRGB.
pub fn Shade.bytes(self) -> [u8; 3] {
  [red, green, blue, _] = @color().opaque().to_packed().le_bytes()
  [red, green, blue]
}
