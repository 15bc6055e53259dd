// How high the ground can be, how much ice and water there can be on it, and where the ocean is.
import ./grid { Cell, cell_count, meter }

// The ocean comes in at this cell, which is far out in deep water.
pub const inlet: Cell = 0

pub const thickest_ice = 4500 * meter

// The ground is never further than this from where the sea began. That limits how high a brim can
// be, and so the water's depth.
pub const ground_range = 5000 * meter
pub const highest_brim = ground_range + thickest_ice
pub const deepest_water = ground_range + highest_brim

// There's more than the map could ever hold as ice and as water, so the ocean never runs dry.
pub const water_supply = 2 * cell_count * deepest_water

pub type Height = i32 where -ground_range <= it <= ground_range
pub type Heights = List<Height> where it.size == cell_count
pub type Depth = i32 where 0 <= it <= deepest_water
pub type Depths = List<Depth> where it.size == cell_count
