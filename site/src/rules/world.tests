import ./figures { Figures }
import ./fixtures { advance_to, hold_brush, usual_pins }
import ./grid { cell_at, meter }

const hollow = cell_at(70, 42)

test "the world follows the climate that's chosen, and the past stays as it was" {
  var world = World(usual_pins)
  first_ice = world.survey_at(900).ice.sum(depth => Int(depth))
  expect world.now.year == 1000 and world.now.chill == 1 and first_ice > 0

  world.choose(:warm)
  world.advance(100)
  expect world.now.year == 3000 and world.now.chill == 0 and world.now.ice.all(depth => depth == 0)

  // This year has just been surveyed, and a dab changes only the present.
  _ = world.paint(Dab { middle: hollow, radius: 8, depth: 100 * meter })
  expect world.survey_at(none).cover(hollow) == :ice
    and world.survey_at(3000).cover(hollow) == :land
  expect world.survey_at(1199).ice.sum(depth => Int(depth)) == first_ice
}

test "a route crosses a river, and each survey keeps the rivers of its own year" {
  var world = World(usual_pins)
  past_rivers = world.survey_at(900).rivers
  bank = cell_at(104, 61)
  _ = world.paint(Dab { middle: bank, radius: 1, depth: meter })
  _ = world.paint(Dab { middle: bank, radius: 1, depth: -meter })
  expect world.now.rivers.any(reach => reach.from == bank and reach.meters == 1)
  expect world.now.route(usual_pins.a, bank) is not none
  expect past_rivers.size > 100 and world.survey_at(900).rivers == past_rivers
}

test "a bridge on the timeline is broken where ice blocked it between two surveys" {
  bank = cell_at(104, 61)
  var world = World(Pins { ..usual_pins, b: bank })
  _ = world.paint(Dab { middle: bank, radius: 4, depth: 100 * meter })
  world.advance(5)
  expect world.now.year == 1100 and world.now.route(usual_pins.a, bank) is none

  _ = world.paint(Dab { middle: bank, radius: 8, depth: -200 * meter })
  world.advance(20)
  expect world.history.bridges().map(span => (span.first, span.last)) == [(0, 900), (1200, 1500)]
}

test "left alone, the first bridge from A to B lasts from 6,600 to 15,300" {
  set_time_limit(120s)
  var world = World(usual_pins)
  world.advance(800)
  [bridge] = world.history.bridges() else panic("there isn't just one bridge")
  expect (bridge.first - 6600).abs() <= 300 and (bridge.last - 15_300).abs() <= 300

  expect world.history.floods().all(flood => flood.year >= 14_000)

  // The thaw has let the sea into The Hollow, and has filled the Salt Pan.
  expect world.now.year == 17_000 and world.now.cover(hollow) == :sea
  expect is_lake(world.now, cell_at(50, 80), 100, 200)
}

fn is_lake(survey: Survey, cell: Cell, least_meters: Int, most_meters: Int) -> Bool {
  depth = Int(survey.depth[cell]) * 250
  survey.cover(cell) == :lake and least_meters * meter < depth < most_meters * meter
}

test "ice that melts on Westmark floods its own hollow" {
  set_time_limit(120s)
  var world = World(usual_pins)
  world.choose(:still)
  for _ in 0..50 {
    _ = world.paint(Dab { middle: cell_at(72, 66), radius: 16, depth: 52 * meter })
    world.advance(1)
  }

  advance_to(edit world, 8000)
  world.choose(:warm)
  advance_to(edit world, 9600)
  expect is_lake(world.now, cell_at(70, 54), 90, 150)
}

test "left alone, the third ice age dams a great lake in The Hollow, which bursts" {
  set_time_limit(600s)
  var world = World(usual_pins)
  advance_to(edit world, 68_000)
  expect is_lake(world.now, hollow, 150, 250) and Figures.of(world.now).lakes > 20_000

  advance_to(edit world, 73_000)
  expect Figures.of(world.now).lakes < 3000
  expect world.history.floods().any(flood => 70_200 <= flood.year <= 71_700)

  then = world.survey_at(68_000)
  expect is_lake(then, hollow, 150, 250) and Figures.of(then).lakes > 20_000
  expect then.rivers.any(reach => then.cover(reach.to) == :lake)
    and world.now.rivers.size < then.rivers.size
}

// The age of the bridge in a past year, or in the present.
fn age_in(world: World, year: Int?) -> Size { world.history.bridge_age(world.survey_at(year)) }

fn bars(world: World) -> List<(Size, Size)> {
  world.history.bridges().map(span => (span.first, span.last))
}

test "left alone, each bridge is as old as its own bar, or as much of that as is still kept" {
  set_time_limit(600s)
  var world = World(usual_pins)
  for (year, age) in [(6580, 0), (6660, 0), (6700, 100), (11_000, 4400), (11_080, 4400)] {
    advance_to(edit world, year)
    expect world.now.route(usual_pins.a, usual_pins.b) is not none
    expect age_in(world, none) == age
    expect bars(world).map(bar => bar.0) == if year < 6600 { [] } else { [6600] }
  }

  advance_to(edit world, 20_000)
  expect [none, 9000, 15_300, 6600].map(year => age_in(world, year)) == [0, 2400, 8700, 0]

  advance_to(edit world, 39_000)
  expect bars(world) == [(6600, 15_300), (37_800, 39_000)] and age_in(world, none) == 1200

  advance_to(edit world, 68_200)
  expect world.history.records[0].survey.year == 8100 and bars(world)[0] == (8100, 15_300)
  expect age_in(world, none) == 1000 and age_in(world, 12_000) == 3900
}

const dome = cell_at(68, 41)

// The widest brush has been held on The Hollow for two seconds, in year 1,200.
fn world_with_dome() -> World {
  var world = World(usual_pins)
  advance_to(edit world, 1200)
  world.choose(:still)
  hold_brush(edit world, dome, 32, 2)
  world
}

test "a small pond leaves an ice sheet as it would have been" {
  set_time_limit(240s)
  var untouched = world_with_dome()
  advance_to(edit untouched, 4200)
  start = untouched
  advance_to(edit untouched, 10_200)
  ice = Figures.of(untouched.now).ice
  expect 950_000 < ice < 1_050_000

  // A click of the narrowest brush melts 208 m, and a quarter of a second melts 650.
  for meters in [208, 650] {
    var world = copy start
    _ = world.paint(Dab { middle: dome, radius: 4, depth: -meters * meter })
    expect world.now.cover(dome) == :lake
    advance_to(edit world, 10_200)
    expect (Figures.of(world.now).ice - ice).abs() < ice / 100
    if meters == 208 {
      expect world.earth.water.ice[dome] > 2500 * meter and world.history.floods() == []
    }
  }
}

test "ice under more water than itself breaks up, and a warm climate bursts that lake" {
  set_time_limit(120s)
  var world = world_with_dome()
  hold_brush(edit world, dome, 16, 1, melts: true)
  expect 0 < world.earth.water.ice[dome] * 2 < world.earth.water.depth[dome]

  var still = copy world
  advance_to(edit still, 1500)
  expect still.earth.water.ice[dome] == 0

  world.choose(:warm)
  advance_to(edit world, 2700)
  expect world.history.floods().size > 0
}
