// Says whether the pins are joined, and shows when they were.
import ../draw/shorelines
import ../rules/crossing { Crossing }
import ../rules/figures { Figures }
import ../rules/grid
import ../rules/history
import ../rules/narration
import ../rules/survey { Cover }
import ./controls
import ./session

table cover_name(cover: Cover) -> Str {
  :land => "grass"
  :ice  => "the ice"
  :sea  => "the sea"
  :lake => "a lake"
}

fn joined_words(kilometers: Int, age: Size) -> Text {
  words = "A and B are joined by land, {kilometers.with_commas()} km apart on foot"
  if age == 0 {
    words
  } else {
    "{words}, and have been for at least {age.with_commas()} years"
  }
}

fn verdict(crossing: Crossing, age: Size) -> Text {
  match crossing {
    :joined(_) => joined_words(crossing.kilometers(), age)
    :covered(pin, by) => "{pin.letter} is under {cover_name(by)}"
    :parted => "There's no dry path from A to B"
  }
}

// No walk is longer than one through every cell.
const longest_verdict = joined_words(grid.cell_count * grid.cell_km, history.years_kept)

// The years at the two ends of the timeline, which has room for the present after the last survey.
live first_year: Size = session.past.first()?.year else 0
live latest_year: Size = session.past.last()?.year else 0
live last_year = max(@latest_year + history.years_apart, @first_year + 18_000)
live shown_year = controls.past_year else @latest_year

// The slider's stop for the present is the first after all the surveys that are in the past.
live present_stop = @latest_year
  + if session.present_year > @latest_year { history.years_apart } else { 0 }

fn go_to(year: Int) {
  controls.look_back(if year < session.present_year { year } else { none })
}

fn slide_to(position: Str) {
  if position.to_int() is some(year) { go_to(year) }
}

fn percent_along(year: Int) -> F64 {
  (F64(year) - F64(@first_year)) * 100.0 / (F64(@last_year) - F64(@first_year))
}

pub view Timeline() {
  <section class="timeline" aria-label="Timeline">
    <header>
      <div class="line" data-longest={longest_verdict}>
        <p id="verdict" class.joined={session.crossing is :joined(_)}>
          {verdict(session.crossing, session.bridge_age)}
        </p>
      </div>
      <div class="legend">
        <div class="keys">
          <span class="key sea">"Sea level"</span>
          <span class="key hollow">"Hollow"</span>
          <span class="key flood">"Flood"</span>
          <span class="key bridge">"A and B joined"</span>
        </div>
        if controls.past_year is not none {
          <button class="primary small" on.click={controls.look_back(none)}>
            "Back to the present"
          </button>
        }
      </div>
    </header>
    <div class="track">
      <Curves/>
      if controls.shows_shorelines { <Shores/> }
      <Bridges/>
      <Years/>
      <div class="cursor" style.left="{percent_along(@shown_year)}%"></div>
      <input
        type="range"
        aria-label="Year to look back at"
        data-tip="Drag to look back in time"
        min={@first_year}
        max={@last_year}
        step={history.years_apart}
        value="{controls.past_year else @present_stop}"
        aria-valuetext={if controls.past_year is none { some("The present") } else { none }}
        on.input={slide_to(value)}
      />
      <Floods/>
    </div>
  </section>
}

// Each curve has a scale of its own, so that the hollow can be seen to lag behind the sea.
view Curves() {
  live sea = points(sea_height)
  live hollow = points(hollow_height)

  <svg viewBox="0 0 100 100" preserveAspectRatio="none" aria-hidden="true">
    <polygon class="sea" points="0,100 {@sea} {percent_along(@latest_year)},100"/>
    <polyline class="sea" points={@sea}/>
    <polyline class="hollow" points={@hollow}/>
  </svg>
}

// These are percentages down from the top of the chart.
fn sea_height(figures: Figures) -> F64 { 12.0 - F64(figures.sea_level) * 0.38 }
fn hollow_height(figures: Figures) -> F64 { 12.0 - F64(figures.hollow) * 0.075 }

fn points(height: fn(Figures) -> F64) -> Text {
  session.past
    .map(figures => "{percent_along(figures.year).to_fixed(2)},{height(figures).to_fixed(1)}")
    .join(" ")
}

// Each shoreline on the map has a dot of its color on the curve of the sea.
view Shores() {
  <div class="shores" aria-hidden="true">
    for figures in session.past key figures.year {
      if not shorelines.is_shown(figures.year, session.figures.year) { continue }
      color = shorelines.color_of(figures.year)
      <span
        style.left="{percent_along(figures.year)}%"
        style.top="{sea_height(figures)}%"
        style.background-color="rgb({color >> 16} {(color >> 8) & 255} {color & 255})"
      ></span>
    }
  </div>
}

view Bridges() {
  <ul class="bridges" aria-label="When A and B were joined by land">
    for span in session.bridges key span.first {
      <li
        style.left="{percent_along(span.first)}%"
        style.width="{percent_along(span.last) - percent_along(span.first)}%"
      >
        <span>"{span.first.with_commas()} to {span.last.with_commas()}"</span>
      </li>
    }
  </ul>
}

// The marks lie over the slider, so a press on one has to look back as the slider would have.
view Floods() {
  for flood in session.floods key flood.year {
    words = "A flood of {narration.in_hundreds(flood.volume)} in year {flood.year.with_commas()}"
    <button
      class="mark"
      aria-label={words}
      data-tip={words}
      style.left="{percent_along(flood.year)}%"
      on.click={go_to(flood.year)}
    ></button>
  }
}

type Gap = Int where 5000 <= it <= 10_000

view Years() {
  live gap: Gap = if @last_year > @first_year + 30_000 { 10_000 } else { 5000 }

  <div class="years" aria-hidden="true">
    for k in @first_year.ceil_div(@gap)..=@last_year / @gap {
      <span style.left="{percent_along(k * @gap)}%">{(k * @gap).with_commas()}</span>
    }
  </div>
}
