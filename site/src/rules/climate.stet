// How cold the world is, and where that makes snow lie or ice melt.
import shading { clamp, smoothstep, vec2 }
import ./geography
import ./grid { Cell, meter }

// In a cycle, ice ages come and go. When it's still, no snow falls and no ice melts on land.
pub type Mode = cycle | cold | still | warm

pub const cycle_years = 36_000
pub const cold_years = 14_000

// It takes this long to go from the warmest climate to the coldest, or back.
const turning_years: F32 = 1200

// `chill` runs from 0.0 in the warmest times to 1.0 in an ice age. `phase` is the years since this
// cycle began.
pub type Climate { pub readonly mode: Mode = :cycle, pub readonly chill: F32 = 0.8, phase: Int = 0 }

pub fn Climate.new() -> Climate { Climate {} }

// A cycle starts over with a new ice age.
pub fn Climate.choose(edit self, mode: Mode) {
  if mode != @mode { (@mode, @phase) = (mode, 0) }
}

pub fn Climate.pass(edit self, years: Size) {
  @phase = (@phase + years) % cycle_years
  goal: F32 = match @mode {
    :cycle => if @phase < cold_years { 1 } else { 0 }
    :cold => 1
    :still => @chill
    :warm => 0
  }

  most = F32(years) / turning_years
  @chill += clamp(goal - @chill, -most, most)
}

// The height in meters above which snow lasts all year. It's lowest in the northwest.
fn Climate.snow_line(self, cell: Cell) -> F32 {
  from_pole = (geography.middle_of(cell) - vec2(66, 28)) * vec2(0.85, 1.1)
  3700 - @chill * 4100 + 2600 * smoothstep(0, 92, from_pole.length())
}

// How much ice a cell gains in a step, if its surface is at this height. It's negative for a loss.
pub fn Climate.snowfall(self, cell: Cell, surface: Int) -> Int {
  if @mode == :still { return 0 }
  above_line = F32(surface) / meter - @snow_line(cell)
  (clamp(above_line / 70, -30, 4.2) * meter).to_int_clamped()
}
