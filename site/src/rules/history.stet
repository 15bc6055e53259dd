// Surveys of the past, and whether the pins were joined by land in each.
import ./crossing { Pins }
import ./figures { Figures, Past }
import ./floods { Flood }
import ./grid { Cell }
import ./paths { Search, are_joined }
import ./survey { Survey }

pub const years_apart = 300
pub const years_kept = 60_000

// `is_joined` is none until the survey has been searched for a route between the pins.
// After that, `has_lasted` says whether one had stayed dry ever since the survey before. `flood` is
// the flood that was news then.
pub type Record {
  pub readonly survey: Survey,
  pub readonly figures: Figures,
  pub readonly flood: Flood?,
  pub readonly is_joined: Bool? = none,
  has_lasted: Bool = false,
}

pub type History { pub readonly records: List<Record> = [], pub readonly pins: Pins<Cell> }
  claim every later in 0..@records.size {
    every earlier in 0..later { @records[earlier].survey.year < @records[later].survey.year }
  }
  // No answer is wrong, or left over from where the pins stood before.
  claim every record in @records {
    if record.is_joined is some(answer) {
      answer == are_joined(record.survey.dry_land(), @pins.a, @pins.b)
    }
  }
  claim every k in 1..@records.size {
    if @records[k].is_joined == true { @records[k].has_lasted == has_lasting_path(self, k) }
  }
  claim every record in @records { record.figures == Figures.of(record.survey) }
  claim every k in 1..@records.size {
    @records[k].flood == @records[k - 1].flood_by(@records[k].survey)
  }

// The flood that's news at a survey, if this is the last record before it.
fn Record.flood_by(self, survey: Survey) -> Flood? { floods.latest(@survey, @flood, survey) }

// Whether one path between the pins stayed dry from the survey before this one until this one.
spec fn has_lasting_path(history: History, k: Int) -> Bool {
  land = history.records[k].survey.dry_since(history.records[k - 1].survey.year)
  are_joined(land, history.pins.a, history.pins.b)
}

pub fn History.new(pins: Pins<Cell>) -> History { History { pins } }

pub spec fn has_same_surveys(before: History, after: History) -> Bool {
  after.records.size == before.records.size
    and every k, record in before.records { identical(after.records[k].survey, record.survey) }
}

// How many surveys have yet to be searched for a route between the pins.
pub spec fn unsearched(history: History) -> Int {
  history.records.count(record => record.is_joined is none)
}

// Adds a survey, unless it's no later than the last, and forgets the oldest if there are too many.
pub fn History.keep(edit self, take survey: Survey) {
  spec before = old @records
  claim @pins == old @pins
  claim if before.last() is some(last) and last.survey.year >= survey.year {
    identical(@records, before)
  } else {
    kept = if before.size > 200 { before[1..] } else { before[..] }
    @records.size == kept.size + 1
      and identical(@records[..kept.size], kept)
      and identical(@records[kept.size].survey, survey)
      and @records[kept.size].is_joined is not none
  }

  if @records.last() is some(last) and last.survey.year >= survey.year { return }
  flood = if @records.last() is some(last) { last.flood_by(survey) } else { none }
  if @records.size > years_kept / years_apart { _ = @records.remove(0) }
  @records.push(Record { figures: Figures.of(survey), flood, survey })
  @search_record(@records.size - 1)
}

fn History.search_record(edit self, k: Size) {
  require k < @records.size

  survey = @records[k].survey
  is_joined = survey.route(@pins.a, @pins.b) is not none
  has_lasted = is_joined
    and k > 0
    and Search(survey.dry_since(@records[k - 1].survey.year), @pins.b).reaches(@pins.a)
  (@records[k].is_joined, @records[k].has_lasted) = (is_joined, has_lasted)
}

pub fn History.move_pins(edit self, pins: Pins<Cell>) {
  claim @pins == pins and has_same_surveys(old self, self)
  claim if pins == old @pins { identical(self, old self) }

  if pins == @pins { return }
  for k in 0..@records.size { @records[k].is_joined = none }
  @pins = pins
}

// Searching all of history would stall the page, so each call does at most this many surveys,
// starting from the latest.
pub fn History.search(edit self, most: Size) {
  claim @pins == old @pins and has_same_surveys(old self, self)
  claim unsearched(self) == max(unsearched(old self) - most, 0)

  for _ in 0..most {
    k = @records.find_last_where(record => record.is_joined is none) else return
    @search_record(k)
  }
}

// allow(slow-guard): It goes through the same short list anyway.
pub fn History.figures(self) -> Past { @records.map(record => record.figures) }

pub spec fn is_latest(history: History, survey: Survey, year: Int) -> Bool {
  survey.year <= year
    and (any record in history.records { identical(record.survey, survey) })
    and every record in history.records { not (survey.year < record.survey.year <= year) }
}

// The last survey that's no later than this year.
pub fn History.survey_at(self, year: Int) -> read Survey? {
  claim (result is none) == every record in @records { record.survey.year > year }
  claim if result is some(found) { is_latest(self, found, year) }

  (try @records.last_where(record => record.survey.year <= year)).survey
}

// The flood that's news in a survey, whether that's of the present or is one of these.
pub fn History.flood_in(self, survey: Survey) -> Flood? {
  (try @records.last_where(record => record.survey.year <= survey.year)).flood_by(survey)
}

// The floods that were still so at a survey, oldest first.
pub fn History.floods(self) -> List<Flood> {
  claim every flood in result {
    any record in @records { record.flood == flood and record.survey.year == flood.year }
  }

  claim every record in @records {
    if record.flood is some(flood) and flood.year == record.survey.year { result.has(flood) }
  }

  @records.filter_map(record => if record.flood?.year == record.survey.year {
    record.flood
  } else {
    none
  })
}

// The years of the first and last surveys in a run.
pub data Span { first: Size, last: Size }

pub spec fn is_spanned(spans: [Span], year: Int) -> Bool {
  any k in 0..spans.size { spans[k].first <= year <= spans[k].last }
}

spec fn has_year(history: History, year: Int) -> Bool {
  any record in history.records { record.survey.year == year }
}

// The times when the pins are known to have been joined, oldest first.
pub fn History.bridges(self) -> List<Span> {
  // A bridge is reported only if there was a dry path at every survey in it.
  claim every span in result {
    every record in @records {
      if span.first <= record.survey.year <= span.last {
        are_joined(record.survey.dry_land(), @pins.a, @pins.b)
      }
    }
  }

  // Nor does it run from one survey to the next, unless a path stayed dry all the while.
  claim every span in result {
    every k in 1..@records.size {
      if span.first < @records[k].survey.year <= span.last { has_lasting_path(self, k) }
    }
  }

  // Each survey in which a path has been found is part of a bridge.
  claim every record in @records {
    if record.is_joined == true { is_spanned(result, record.survey.year) }
  }

  // A bridge runs from one survey to another, and isn't broken where a path stayed dry.
  claim every span in result {
    span.first <= span.last and has_year(self, span.first) and has_year(self, span.last)
  }

  claim every k in 1..@records.size {
    (earlier, later) = (@records[k - 1], @records[k])
    if earlier.is_joined == true and later.is_joined == true and has_lasting_path(self, k) {
      any span in result {
        span.first <= earlier.survey.year and later.survey.year <= span.last
      }
    }
  }

  // No two bridges share a year.
  claim every later in 0..result.size {
    every earlier in 0..later { result[earlier].last < result[later].first }
  }

  var spans = List<Span>()
  for k, record in @records {
    invariant every span in spans { span.first <= span.last }
    invariant if k > 0 and @records[k - 1].is_joined == true {
      spans.last() is some(last) and last.last == @records[k - 1].survey.year
    }

    if record.is_joined != true { continue }
    year = record.survey.year
    if k > 0
        and record.has_lasted
        and spans.last() is some(last)
        and last.last == @records[k - 1].survey.year {
      spans[spans.size - 1].last = year
    } else {
      spans.push(Span { first: year, last: year })
    }
  }

  spans
}

// Whether a bridge on the timeline is the one that stands in a survey. It has to take in the last
// record by then, and one path has to have stayed dry ever since.
spec fn is_standing(history: History, span: Span, survey: Survey) -> Bool {
  any record in history.records {
    year = record.survey.year
    is_latest(history, record.survey, survey.year)
      and span.first <= year <= span.last
      and are_joined(survey.dry_since(year), history.pins.a, history.pins.b)
  }
}

// How many years the bridge in a survey has stood, whether that's of the present or is one of
// these. It's rounded down to hundreds, and is 0 if there's no bridge or it isn't on the timeline.
pub fn History.bridge_age(self, survey: Survey) -> Size {
  claim result % 100 == 0
  claim result == 0 or any span in @bridges() {
    is_standing(self, span, survey) and 0 <= survey.year - span.first - result < 100
  }

  claim every span in @bridges() {
    if is_standing(self, span, survey) { survey.year - span.first < result + 100 }
  }

  // It's never too great. In all of those years, a path stayed dry from each survey to the next.
  claim if result > 0 {
    are_joined(survey.dry_land(), @pins.a, @pins.b)
      and @records[0].survey.year <= survey.year - result
      and every k in 1..@records.size {
        if survey.year - result < @records[k].survey.year <= survey.year {
          has_lasting_path(self, k)
        }
      }
  }

  year = @survey_at(survey.year)?.year else return 0
  span = @bridges().first_where(span => span.first <= year <= span.last) else return 0
  if not Search(survey.dry_since(year), @pins.b).reaches(@pins.a) { return 0 }
  (survey.year - span.first) / 100 * 100
}
