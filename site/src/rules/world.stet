// Everything that goes on in the world, with no page and no drawing.
import ./climate { Climate, Mode }
import ./crossing { Pins }
import ./earth { Dab, Earth, years_per_step }
import ./geography
import ./grid { Cell }
import ./history { History, unsearched, years_apart }
import ./rim
import ./survey { Survey, is_survey_of }

// `now` is a survey of the earth as it is.
pub type World {
  pub readonly earth: Earth,
  pub readonly climate: Climate,
  pub readonly now: Survey,
  pub readonly history: History,
}
  claim rim.is_deep(@earth.bedrock)
  claim is_survey_of(@now, @earth) and identical(@now.chill, @climate.chill)
  claim is_surveyed(@history, @earth.year)
  // The past never changes, whatever is painted and however much time passes.
  claim every method { has_same_past(old @history, @history) }

// There's a survey for every 300th year, from the latest back to year 0 or through 60,000 years.
spec fn is_surveyed(past: History, year: Int) -> Bool {
  latest = year - year % 300
  first = max(latest - 60_000, 0)
  year % years_per_step == 0
    and past.records.size == (latest - first) / 300 + 1
    and every k, record in past.records { record.survey.year == first + 300 * k }
}

spec fn has_same_past(before: History, after: History) -> Bool {
  every earlier in before.records {
    every later in after.records {
      if later.survey.year == earlier.survey.year { identical(later.survey, earlier.survey) }
    }
  }
}

// Whatever has been painted, and however much time has passed, the whole rim is ocean.
pub proof fn rim_is_ocean(world: World) {
  claim rim.is_ocean(world.earth)

  rim.deep_rim_is_ocean(world.earth)
}

// The first ice age has just begun, so that there's something to watch.
pub fn World.new(pins: Pins<Cell>) -> World {
  claim result.history.pins == pins

  (earth, climate) = (Earth(geography.bedrock()), Climate())
  var world = World { now: Survey.of(earth, climate.chill), earth, climate, history: History(pins) }

  world.history.keep(world.now)
  world.advance(50)
  world
}

pub fn World.advance(edit self, steps: Size) {
  claim @earth.year == old @earth.year + steps * years_per_step
  claim @history.pins == old @history.pins
  claim unsearched(@history) <= unsearched(old @history)

  // A new survey is of the earth as it was in that year.
  claim if steps > 0 and @earth.year % years_apart == 0 {
    @history.records.last() is some(latest) and is_survey_of(latest.survey, @earth)
  }

  for _ in 0..steps {
    @climate.pass(years_per_step)
    @earth.step(@climate)
    if @earth.year % years_apart == 0 { @history.keep(Survey.of(@earth, @climate.chill)) }
  }

  @now = Survey.of(@earth, @climate.chill)
}

pub fn World.choose(edit self, mode: Mode) {
  claim @climate.mode == mode and identical(@earth, old @earth)

  @climate.choose(mode)
}

// Returns how much water it took from the ocean, which is negative if it gave some back.
pub fn World.paint(edit self, dab: Dab) -> Int {
  claim earth.is_painted(old @earth, @earth, dab) and identical(@history, old @history)
  claim result == earth.taken_by_dab(old @earth, @earth)

  taken = @earth.paint(dab)
  @now = Survey.of(@earth, @climate.chill)
  taken
}

// Asks when these pins were joined. The history answers a little more at each call.
pub fn World.study(edit self, pins: Pins<Cell>) {
  claim @history.pins == pins and identical(@earth, old @earth)

  // Each call searches 16 more of the 201 surveys, so 13 calls always reach the oldest.
  spec is_same = pins == old @history.pins
  claim unsearched(@history) <= max((if is_same { unsearched(old @history) } else { 201 }) - 16, 0)

  @history.move_pins(pins)
  @history.search(16)
}

// The survey of a past year, or of the present if there's no year or it has been forgotten.
pub fn World.survey_at(self, year: Int?) -> read Survey {
  claim if year is some(past) and past >= @history.records[0].survey.year {
    history.is_latest(@history, result, past)
  } else {
    identical(result, @now)
  }

  if year is some(past) and @history.survey_at(past) is some(survey) { return survey }
  @now
}
