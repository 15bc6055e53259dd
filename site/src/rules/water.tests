import ./earth
import ./grid { cell_at }

const ocean = cell_at(10, 50)
const sill = cell_at(101, 50)
const basin = cell_at(110, 50)
const plain = cell_at(200, 50)

// From west to east there's deep ocean, a sill of this height, a basin below the sea and a plain.
fn coast(sill_meters: Int) -> Heights {
  List.filled_by(
    cell_count,
    cell => i32(
      meter * match grid.column(cell) {
        0..=99 => -2000
        100..=102 if 1 <= grid.row(cell) < grid.height - 1 => sill_meters
        103..=115 => -60
        else => 300
      }
    ),
  )
}

fn settle_fully(edit water: Water, ground: Heights) {
  for _ in 0..20 { water.settle(ground) }
}

fn cover_plain(edit water: Water, meters: Size) {
  for cell in 0..cell_count {
    if 120 <= grid.column(cell) < 220 and 8 <= grid.row(cell) < 104 {
      water.freeze(cell, meters * meter)
    }
  }
}

test "a basin below the sea stays dry behind a sill, and floods when the sill sinks" {
  var water = Water(coast(5))
  settle_fully(edit water, coast(5))
  expect water.level == 0 and water.depth[ocean] == 2000 * meter and water.depth[basin] == 0

  settle_fully(edit water, coast(-10))
  expect water.ocean.reaches(basin) and water.depth[basin] == 60 * meter + water.level
  expect -5 * meter < water.level < -2 * meter
}

test "ice lowers the sea by its volume over the ocean's area, and melting brings it back" {
  var water = Water(coast(5))
  cover_plain(edit water, 378)
  settle_fully(edit water, coast(5))

  // The ice is on 100 by 96 cells. The sea is on 100 by 112, and on 224 by 112 beyond the map.
  expect (water.level + 100 * meter).abs() <= 2

  for cell in 0..cell_count { water.melt(cell, thickest_ice) }
  settle_fully(edit water, coast(5))

  // The basin has filled on the way, and keeps 65 m on each of its 13 by 112 cells from the sea.
  expect water.depth[basin] == 65 * meter and water.ice.all(ice => ice == 0)
  expect (water.level + 65 * meter * 13 / (100 + 224)).abs() <= 2
}

test "a falling sea strands a lake, which dries up" {
  var water = Water(coast(-10))
  cover_plain(edit water, 100)
  settle_fully(edit water, coast(-10))
  expect water.depth[sill] == 0 and water.depth[basin] > 0 and not water.ocean.reaches(basin)

  sea_depth = water.depth[ocean]
  for _ in 0..300 { water.evaporate() }
  expect water.depth[basin] == 0 and water.depth[ocean] == sea_depth
}

test "a wall of ice keeps the sea out" {
  var water = Water(coast(5))
  for y in 0..grid.height { water.freeze(cell_at(101, y), 100 * meter) }
  settle_fully(edit water, coast(-10))
  expect water.depth[cell_at(100, 50)] > 0 and water.depth[basin] == 0
}

test "the ocean stops giving at its lowest level" {
  var water = Water(coast(5))
  for _ in 0..30 {
    cover_plain(edit water, 50)
    water.settle(coast(5))
  }

  settle_fully(edit water, coast(5))
  expect (water.level - lowest_level).abs() < meter
}

test "the sea stops at the end of its range, and comes back from there" {
  var water = Water(coast(5))
  (meters, limit) = each((-5000, -400), (1000, 400))
  settle_fully(edit water, List.filled(cell_count, i32(meters * meter)))
  expect water.level == limit * meter

  settle_fully(edit water, coast(5))
  expect water.level.abs() < 20 * meter
}

test "a cell holds no more ice than the limit, and gives no more than it has" {
  var water = Water(coast(5))
  water.freeze(plain, 9000 * meter)
  water.freeze(plain + 1, 7)
  water.slide(plain + 1, plain, 5)
  water.slide(plain + 1, plain + 2, 9)
  expect water.ice[plain..plain + 3] == [thickest_ice, 0, 7]
}

// ## Lakes

// Going inland there's deep ocean, a strip of ground at each of these heights, and high land.
fn strips(meters: [Int]) -> Heights {
  List.filled_by(cell_count, cell => {
    (x, y) = (grid.column(cell), grid.row(cell))
    is_strip = 100 <= x < 100 + meters.size and 1 <= y < grid.height - 1
    i32(meter * if x < 100 { -2000 } else if is_strip { meters[x - 100] } else { 300 })
  })
}

fn depths_on_strips(water: Water, count: Size) -> List<F64> {
  List.filled_by(count, k => F64(water.depth[cell_at(100 + k, 50)]) / F64(meter))
}

// Takes the sea down to about -100 m, with no time passing.
fn draw_down(edit water: Water, ground: Heights, stages: Size) {
  for _ in 0..stages {
    cover_plain(edit water, 380 / stages)
    water.settle(ground)
  }

  settle_fully(edit water, ground)
  expect (water.level + 100 * meter).abs() < 2 * meter
}

test "a falling sea leaves each basin full to its brim, in one go or a meter at a time" {
  ground = strips([-30, -40, -80, -10, -60])
  var water = Water(ground)
  draw_down(edit water, ground, each(1, 95))
  expect depths_on_strips(water, 5) == [0.0, 10.0, 50.0, 0.0, 50.0]
}

test "lakes above the sea dry by 10 m in 1,000 years, and the ocean gets their water" {
  ground = strips([-30, -40, -80, -10, -60])
  var water = Water(ground)
  draw_down(edit water, ground, 1)
  level_before = water.level
  for _ in 0..1000 / earth.years_per_step {
    water.evaporate()
    water.settle(ground)
  }

  expect depths_on_strips(water, 5) == [0.0, 0.0, 40.0, 0.0, 40.0]
  expect water.level > level_before
}

test "a dam of ice holds a lake above the sea, and it spills to the sill when the dam melts" {
  ground = strips([-50, -60])
  var water = Water(ground)
  for y in 0..grid.height { water.freeze(cell_at(100, y), 100 * meter) }
  water.settle(ground)
  draw_down(edit water, ground, 1)
  expect depths_on_strips(water, 2) == [0.0, 60.0]

  for y in 0..grid.height { water.melt(cell_at(100, y), thickest_ice) }
  water.settle(ground)
  expect depths_on_strips(water, 2) == [0.0, 10.0] and water.level < -90 * meter
}

test "water that ice lifts out of a lake fills the basin behind it, and levels after a thaw" {
  ground = strips([-10, -60, -60, -60, -60])
  var water = Water(ground)
  draw_down(edit water, ground, 1)
  for y in 1..grid.height - 1 {
    water.freeze(cell_at(101, y), 20 * meter)
    water.freeze(cell_at(102, y), 70 * meter)
  }

  water.settle(ground)
  expect depths_on_strips(water, 5) == [0.0, 30.0, 0.0, 70.0, 70.0]

  for cell in 0..cell_count {
    if grid.column(cell) < 120 { water.melt(cell, thickest_ice) }
  }

  water.settle(ground)
  expect depths_on_strips(water, 5) == [0.0, 50.0, 50.0, 50.0, 50.0]
}

test "a tilted lake lies level, and spills only what its basin has no room for" {
  ground = strips([-10, -60, -60])
  var water = Water(ground)
  draw_down(edit water, ground, 1)
  water.settle(strips([-15, -70, -55]))
  expect depths_on_strips(water, 3) == [0.0, 55.0, 40.0]
}

// Whether these cells have these meters of water, each to within 10 cm, and just that much in all.
fn have_depths(water: Water, cells: [Cell], meters: [Int]) -> Bool {
  cells.sum(cell => Int(water.depth[cell])) == meters.sum() * meter
    and every k, cell in cells { (water.depth[cell] - meters[k] * meter).abs() <= meter / 10 }
}

// Takes water from the ocean, and stands it on a cell.
fn pour(edit water: Water, cell: Cell, amount: Size) {
  water.depth[cell] += i32(amount)
  water.offshore -= amount
}

test "a ridge parts two lakes in one basin, and only what overtops it crosses" {
  row = List.filled_by(5, k => cell_at(110 + k, 50))
  var ground = strips(List.filled(20, 110))
  for k, meters in [10, 10, 40, 10, 10] { ground[row[k]] = i32(meters * meter) }
  var water = Water(ground)
  for cell in row[..2] { pour(edit water, cell, 20 * meter) }
  water.settle(ground)
  expect have_depths(water, row, [20, 20, 0, 0, 0])

  water.freeze(row[0], 30 * meter)
  water.settle(ground)
  expect have_depths(water, row, [0, 30, 0, 5, 5])

  water.melt(row[0], 30 * meter)
  water.settle(ground)
  expect have_depths(water, row, [30, 30, 0, 5, 5])
}

// ## Running water

// One row of cells at these heights, with the sea at its east end and walls on its other sides.
fn valley(meters: [Int]) -> Heights {
  var ground: Heights = List.filled_by(cell_count, cell => {
    is_wall = 99 <= grid.column(cell) < 100 + meters.size and 49 <= grid.row(cell) <= 51
    i32(meter * if is_wall { 300 } else { -2000 })
  })

  for k, height in meters { ground[valley_cell(k)] = i32(height * meter) }
  ground
}

fn valley_cell(k: Int) -> Cell { cell_at(100 + k, 50) }

fn valley_holds(water: Water, meters: [Int]) -> Bool {
  have_depths(water, List.filled_by(meters.size, valley_cell), meters)
}

// All the water in the sea and beyond the map, as a depth on one cell.
fn in_ocean(water: Water) -> Int {
  sea = List.filled_by(cell_count, cell => if water.ocean.reaches(cell) {
    water.depth[cell]
  } else {
    0
  })

  water.offshore + sea.sum(depth => Int(depth))
}

// Melts this much of a cell's ice, and says how many meters the ocean has gained.
fn thaw(edit water: Water, ground: Heights, k: Int, meters: Size) -> F64 {
  ocean_before = in_ocean(water)
  water.melt(valley_cell(k), meters * meter)
  water.settle(ground)
  F64(in_ocean(water) - ocean_before) / F64(meter)
}

// The valley's cells have this much ice on them.
fn iced(ground: Heights, meters: [Size]) -> Water {
  var water = Water(ground)
  for k, thickness in meters { water.freeze(valley_cell(k), thickness * meter) }
  water.settle(ground)
  water
}

test "meltwater fills each basin to its brim before any goes on to the sea" {
  ground = valley([100, 20, 50, 10, 30])
  var water = iced(ground, [60])
  expect thaw(edit water, ground, 0, 20) == 0.0 and valley_holds(water, [0, 20, 0, 0, 0])
  expect thaw(edit water, ground, 0, 20) == 0.0 and valley_holds(water, [0, 30, 0, 10, 0])
  expect thaw(edit water, ground, 0, 20) == 10.0 and valley_holds(water, [0, 30, 0, 20, 0])
}

// Each of the valley's rivers, as the cell that it leaves, the one that it enters, and its meters.
fn rivers_in(water: Water) -> List<(Int, Int, F32)> {
  water.rivers.map(reach => (reach.from - valley_cell(0), reach.to - valley_cell(0), reach.meters))
}

test "a river leads through lakes to the sea, leaves its cells dry, and is gone once it stops" {
  ground = valley([100, 20, 50, 10, 30])
  var water = iced(ground, [60])
  _ = thaw(edit water, ground, 0, 20)
  expect rivers_in(water) == [(0, 1, 20)]
  _ = thaw(edit water, ground, 0, 40)
  expect rivers_in(water) == [(0, 1, 40), (2, 3, 30), (4, 5, 10)] and water.is_dry(valley_cell(2))
  water.settle(ground)
  expect rivers_in(water) == []
}

test "a river grows as others join it, and crosses level ground" {
  ground = valley([90, 80, 40, 40, 40, 30])
  var water = Water(ground)
  for k in [0, 1, 3] { pour(edit water, valley_cell(k), meter) }
  water.settle(ground)
  expect rivers_in(water) == [(0, 1, 1), (1, 2, 2), (2, 3, 2), (3, 4, 3), (4, 5, 3), (5, 6, 3)]
}

test "meltwater takes the steepest way down, and not the way to the lowest place" {
  ground = valley([10, 80, 60, 20, 70])
  var water = iced(ground, [0, 0, 30])
  expect thaw(edit water, ground, 2, 30) == 0.0 and valley_holds(water, [0, 0, 0, 30, 0])
}

test "a dam of ice holds meltwater back, and lets it go when it melts" {
  ground = valley([100, 20, 20, 30, 10])
  var water = iced(ground, [50, 0, 0, 60])
  expect thaw(edit water, ground, 0, 50) == 0.0 and valley_holds(water, [0, 25, 25, 0, 0])
  expect thaw(edit water, ground, 3, 60) == 90.0 and valley_holds(water, [0, 10, 10, 0, 0])
}

test "ice that melts at sea joins the ocean" {
  ground = valley([100, -50])
  var water = iced(ground, [0, 30])
  expect thaw(edit water, ground, 1, 30) == 30.0 and water.inflow == 0
}

test "water that ice lifts above the brim stays in a basin that has room for it" {
  ground = valley([10, 10, 10, 50])
  var water = Water(ground)
  for k in 0..3 { pour(edit water, valley_cell(k), 20 * meter) }
  water.settle(ground)
  water.freeze(valley_cell(0), 30 * meter)
  ocean_before = in_ocean(water)
  water.settle(ground)
  expect valley_holds(water, [0, 30, 30, 0]) and in_ocean(water) == ocean_before
}

test "the sea rises at once by what runs into it, and comes over a low shore" {
  ground = valley([100, -20, 1])
  var water = Water(ground)

  // The ocean is set to be at rest once it has lent this water.
  for x in 99..103 {
    for y in [49, 51] { pour(edit water, cell_at(x, y), 10_000 * meter) }
  }

  water.offshore_at_rest = water.offshore
  water.settle(ground)
  expect water.inflow == 80_000 * meter and water.level == 80_000 * meter / (2 * cell_count)
  expect water.ocean.reaches(valley_cell(1))
}

test "not even a millimeter stays on level ground that has a way down" {
  ground = valley([40, 40, 40, 10, 30, 30])
  var water = Water(ground)
  pour(edit water, valley_cell(each(0, 3, 4)), 1)
  pour(edit water, valley_cell(3), 20 * meter)
  water.settle(ground)
  expect valley_holds(water, [0, 0, 0, 20, 0, 0])
}

// ## Lakes, against a slow model

// A plot of 5 by 5 cells has the ocean along its western side, and high land on the others.
const plot_width = 5
const plot_size = plot_width * plot_width

type Square = Int where 0 <= it < plot_size

// With so few heights, many are tied.
type Tens = Int where 0 <= it <= 9
type Event = freeze(Square, Tens) | melt(Square) | move(Square, Tens) | ebb(Tens) | rise | dry

fn cell_of(square: Square) -> Cell { cell_at(100 + square % plot_width, 50 + square / plot_width) }

fn height_of(tens: Tens) -> i32 { i32((10 - 10 * tens) * meter) }

fn are_beside(a: Square, b: Square) -> Bool {
  (a % plot_width - b % plot_width).abs() + (a / plot_width - b / plot_width).abs() == 1
}

// Finds each square's brim the slow way, by lowering them all until none can go lower.
fn slow_brims(tops: [Int]) -> List<Int> {
  var brims = List.filled(plot_size, 9999 * meter)
  for _ in 0..plot_size {
    for a in 0..plot_size {
      if a % plot_width == 0 { brims[a] = tops[a] }
      for b in 0..plot_size {
        if are_beside(a, b) { brims[a] = min(brims[a], max(brims[b], tops[a])) }
      }
    }
  }

  brims
}

// The squares that can be reached from this one, if `can_pass` allows each step.
fn reached_from(start: Square, can_pass: fn(Square, Square) -> Bool) -> List<Square> {
  var found: List<Square> = [start], next = 0
  while next < found.size {
    for square in 0..plot_size {
      if are_beside(found[next], square)
          and can_pass(found[next], square)
          and not found.has(square) {
        found.push(square)
      }
    }

    next += 1
  }

  found
}

// Where water could run either way, either is right. So this checks where the water that the
// squares `had` has come to rest, and doesn't work it out. Water that `drains` from a square is
// gone.
fn expect_rest(tops: [Int], drains: [Bool], had: [Int], depths: [Int]) {
  for start in 0..plot_size {
    // Water that can't get over the ground around it is still there.
    downstream = reached_from(start, (from, to) => tops[to] <= tops[from] + depths[from])
    if not downstream.any(square => drains[square]) {
      expect downstream.sum(square => depths[square]) >= downstream.sum(square => had[square])
    }

    // None has come from lower down.
    upstream = reached_from(start, (to, from) => tops[to] <= tops[from] + depths[from])
    expect upstream.sum(square => depths[square]) <= upstream.sum(square => had[square])
    if depths[start] == 0 { continue }

    lake_and_shore = reached_from(start, (from, _) => depths[from] > 0)
    for square in lake_and_shore {
      expect tops[square] + depths[square] >= tops[start] + depths[start] - meter / 10
    }
  }
}

// Puts some of the plain's ice straight back in the ocean, so that none runs through the plot.
fn uncover_plain(edit water: Water, meters: Size) {
  for cell in 0..cell_count {
    if grid.column(cell) < 120 { continue }
    amount = min(Int(water.ice[cell]), meters * meter)
    water.ice[cell] -= i32(amount)
    water.offshore += amount
  }
}

test "lakes agree with a slow model" (plot: [Tens; 25], events: [Event; 12]) {
  set_time_limit(240s)
  var ground = strips([])
  for square, tens in plot { ground[cell_of(square)] = height_of(tens) }
  var water = Water(ground)
  var depths = List.filled_by(plot_size, square => Int(water.depth[cell_of(square)]))
  var is_sea = depths.map(depth => depth > 0)
  for event in events {
    match event {
      :freeze(square, tens) => water.freeze(cell_of(square), tens * 10 * meter)
      :melt(square) => {
        if not is_sea[square] { depths[square] += water.ice[cell_of(square)] }
        water.melt(cell_of(square), thickest_ice)
      }
      :move(square, tens) => ground[cell_of(square)] = height_of(tens)
      :ebb(tens) => cover_plain(edit water, tens * 30)
      :rise => uncover_plain(edit water, 150)
      :dry => water.evaporate()
    }

    water.settle(ground)
    tops = List.filled_by(plot_size, k => Int(ground[cell_of(k)]) + water.ice[cell_of(k)])
    brims = slow_brims(tops)
    settled = List.filled_by(plot_size, square => Int(water.depth[cell_of(square)]))
    var on_land = List.filled(plot_size, 0)
    for square, brim in brims {
      if event == :dry and not is_sea[square] { depths[square] = max(depths[square] - 200, 0) }
      is_sea[square] = brim < water.level
      if is_sea[square] {
        expect settled[square] == water.level - tops[square]
      } else {
        expect settled[square] <= brim - tops[square]
        on_land[square] = settled[square]
      }
    }

    drains = List.filled_by(plot_size, square => is_sea[square] or square % plot_width == 0)
    expect_rest(tops, drains, depths, on_land)
    depths = settled
  }
}

test "water that's stood anywhere in a rough basin comes to rest" (plot: [(Tens, Tens); 25]) {
  set_time_limit(240s)
  var ground = strips([])
  for y in 0..grid.height { ground[cell_at(99, y)] = 300 * meter }
  for square, (tens, _) in plot { ground[cell_of(square)] = height_of(tens) }
  var water = Water(ground)
  poured = plot.map(((_, amount)) => Int(amount) * 2345)
  for square, amount in poured { pour(edit water, cell_of(square), amount) }
  water.settle(ground)
  tops = List.filled_by(plot_size, square => Int(ground[cell_of(square)]))
  settled = List.filled_by(plot_size, square => Int(water.depth[cell_of(square)]))
  expect_rest(tops, [false; plot_size], poured, settled)
}

// Where no two squares are as high, the rules say just how much each basin gets. Its water is
// counted on the first of its squares.
type Catchment { tops: List<Int>, brims: List<Int>, held: List<Int> }

fn Catchment.is_in_basin(self, square: Square) -> Bool { @tops[square] < @brims[square] }

fn Catchment.basin(self, square: Square) -> List<Square> {
  reached_from(square, (_, to) => @is_in_basin(to)).sorted()
}

fn Catchment.room(self, square: Square) -> Int {
  basin_squares = @basin(square)
  basin_squares.sum(other => @brims[other] - @tops[other]) - @held[basin_squares[0]]
}

fn Catchment.run(edit self, start: Square, take amount: Int) {
  var here = start
  while here % plot_width != 0 {
    if @is_in_basin(here) {
      taken = min(amount, @room(here))
      @held[@basin(here)[0]] += taken
      amount -= taken
      if amount == 0 { return }
      here = @tops.find(@brims[here]) else panic("a brim is as high as its outlet")
    } else {
      // It doesn't run back into a basin that's spilling over this square.
      here = List
          .filled_by(plot_size, square => square)
          .filter(to => are_beside(here, to) and @tops[to] < @tops[here])
          .filter(to => @brims[to] < @tops[here] or @room(to) > 0)
          .min_by(to => @tops[to])
        else panic("it has no way down")
    }
  }
}

test "each basin gets just what runs down into it, until it's full" (plot: [(Tens, Tens); 25]) {
  set_time_limit(240s)
  var ground = strips([])
  tops = List.filled_by(plot_size, square => (plot[square].0 + 1) * 10 * meter + square * 7 % 25)
  for square, top in tops { ground[cell_of(square)] = i32(top) }
  var water = Water(ground)
  var model = Catchment { brims: slow_brims(tops), tops, held: List.filled(plot_size, 0) }
  for square, (_, amount) in plot {
    pour(edit water, cell_of(square), amount * amount * 345)
    model.run(square, amount * amount * 345)
  }

  water.settle(ground)

  // No river stops short of a lake or the sea, and those that reach the sea carry all that it got.
  expect water.rivers.all(
    reach => water.depth[reach.to] > 0 or water.rivers.any(next => next.from == reach.to)
  )
  var to_sea: F32 = 0
  for reach in water.rivers {
    if water.ocean.reaches(reach.to) { to_sea += reach.meters }
  }

  expect (to_sea - F32(water.inflow) / meter).abs() < 0.01

  for square in 0..plot_size {
    squares = if model.is_in_basin(square) { model.basin(square) } else { [square] }
    expect squares.sum(other => Int(water.depth[cell_of(other)])) == model.held[squares[0]]
  }
}
