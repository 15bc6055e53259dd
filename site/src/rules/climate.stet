// How cold the world is, and where that makes snow lie or ice melt.
import shading { Vec2, clamp, smoothstep, vec2 }
import ./geography
import ./grid { Cell, meter }

// In a cycle, ice ages come and go. When it's still, no snow falls and no ice melts on land.
pub type Mode = cycle | cold | still | warm

// An ice age and the warm time after it. The cold is worst at `pole`, and reaches about `reach`
// cells from there.
data Age { cold_years: u16, warm_years: u16, pole: Vec2, reach: F32 }

// These come round in turn: one each in the west, the east, the north and the south.
const ages: [Age; 4] = [
  Age { cold_years: 14_000, warm_years: 17_000, pole: vec2(66, 28), reach: 92 },
  Age { cold_years: 13_000, warm_years: 13_000, pole: vec2(180, 30), reach: 110 },
  Age { cold_years: 13_000, warm_years: 17_000, pole: vec2(104, 10), reach: 128 },
  Age { cold_years: 12_000, warm_years: 14_000, pole: vec2(48, 66), reach: 85 },
]

// It takes this long to go from the warmest climate to the coldest, or back.
const turning_years: F32 = 1200

// No cell gets more snow than this in a step.
pub const heaviest_snow = 4200

// `chill` runs from 0.0 in the warmest times to 1.0 in an ice age. `phase` is the years since this
// age began.
pub type Climate {
  pub readonly mode: Mode = :cycle,
  pub readonly chill: F32 = 0.8,
  age: Int = 0,
  phase: Size = 0,
} where 0 <= age < ages.size
  claim 0 <= @chill <= 1

pub fn Climate.new() -> Climate { Climate {} }

// A cycle starts over with the cold.
pub fn Climate.choose(edit self, mode: Mode) {
  claim @mode == mode and @chill == old @chill

  if mode != @mode { (@mode, @phase) = (mode, 0) }
}

pub fn Climate.pass(edit self, years: Size) {
  claim @mode == old @mode
  claim if @mode == :still { @chill == old @chill }

  // The cold and the warmth both come on at every step, until they're complete.
  claim if years == 20 and @mode == :cold { @chill >= min(old @chill + 0.016, 1) }
  claim if years == 20 and @mode == :warm { @chill <= max(old @chill - 0.016, 0) }

  phase = if @mode == :cycle { @phase + years } else { @phase }
  if phase < ages[@age].cold_years + ages[@age].warm_years {
    @phase = phase
  } else {
    (@age, @phase) = ((@age + 1) % ages.size, 0)
  }

  goal: F32 = match @mode {
    :cycle => if @phase < ages[@age].cold_years { 1 } else { 0 }
    :cold => 1
    :still => return
    :warm => 0
  }

  most = F32(years) / turning_years
  @chill = clamp(goal, @chill - most, @chill + most)
}

// The height in meters above which snow lasts all year.
fn Climate.snow_line(self, cell: Cell) -> F32 {
  claim 3699 - @chill * 4100 <= result <= 6301 - @chill * 4100

  from_pole = (geography.middle_of(cell) - ages[@age].pole) * vec2(0.85, 1.1)
  3700 - @chill * 4100 + 2600 * smoothstep(0, ages[@age].reach, from_pole.length())
}

// How much ice a cell gains in a step, if its surface is at this height. It's negative for a loss.
pub fn Climate.snowfall(self, cell: Cell, surface: Int) -> Int {
  claim -30 * meter <= result <= heaviest_snow
  claim if @mode == :still { result == 0 }

  // Wherever the cold is centered, an ice age snows on high ground, and a warm time melts low ice.
  claim if @mode != :still and @chill >= 0.99 and surface >= 2400 * meter { result >= 2 * meter }
  claim if @mode != :still and @chill <= 0.01 and surface <= 3500 * meter { result <= -2 * meter }

  if @mode == :still { return 0 }
  above_line = F32(surface) / meter - @snow_line(cell)
  (clamp(above_line / 70, -30, 4.2) * meter).to_int_clamped()
}
