// What the viewer has chosen, and the controls that choose it.
import icons { Icon }
import widgets/shortcuts
import widgets/toasts
import ../rules/climate { Mode }

pub table Tool | label: Str {
  freeze       | "Add ice"
  melt         | "Melt"
}

pub table Pace | label: Str | steps_per_second: F64 {
  paused       | "Pause"    | 0.0
  steady       | "Play"     | 25.0
  fast         | "Fast"     | 75.0
}

pub type Radius = Int where 4 <= it <= 32

pub var tool = Tool.freeze
pub var radius: Radius = 16
pub var mode = Mode.cycle
pub var pace = Pace.steady
pub var shows_shorelines = true
pub var shows_rock = false

// While the viewer looks at a past year, time waits.
pub var past_year: Int? = none

pub fn look_back(year: Int?) { @past_year = year }

pub live steps_per_second = if @past_year is none { @pace.steps_per_second } else { 0.0 }

fn set_pace(chosen: Pace) {
  @pace = chosen
  if chosen != :paused { @past_year = none }
}

// The cycle would soon bury or melt whatever is painted, so it gives way to the viewer.
pub fn take_over() {
  if @mode != :cycle { return }
  @mode = :still
  toasts.show("The climate is holding still for you. Choose Warm to melt the ice.")
}

// The world is made afresh each time that this changes.
pub var worlds_begun = 1

pub fn start_over() {
  @worlds_begun += 1
  @mode = :cycle
  set_pace(:steady)
}

pub table Order | label: Text           | keys: shortcuts.Keys {
  add_ice       | "Add ice"             | "i"
  melt          | "Melt"                | "m"
  cycle         | "Cycle the climate"   | "c"
  warm          | "Warm the climate"    | "w"
  pause         | "Pause or play"       | "p"
  hurry         | "Go fast or steadily" | "f"
  shorelines    | "Show old shorelines" | "s"
  deep_rock     | "Show the deep rock"  | "r"
}

pub fn obey(order: Order) {
  match order {
    :add_ice => @tool = :freeze
    :melt => @tool = :melt
    :cycle => @mode = :cycle
    :warm => @mode = :warm
    :pause => set_pace(if @steps_per_second == 0.0 { :steady } else { :paused })
    :hurry => set_pace(if @pace == :fast { :steady } else { :fast })
    :shorelines => @shows_shorelines = not @shows_shorelines
    :deep_rock => @shows_rock = not @shows_rock
  }
}

table mode_label(choice: Mode) -> Str {
  :cycle => "Cycle"
  :cold  => "Cold"
  :still => "Still"
  :warm  => "Warm"
}

table mode_tip(choice: Mode) -> Str {
  :cycle => "Ice ages come and go"
  :cold  => "Snow keeps falling"
  :still => "No snow falls, and only ice that floats melts"
  :warm  => "All the ice melts"
}

pub view Controls() {
  <fieldset>
    <legend>"Drag on the map to"</legend>
    <div class="segmented">
      for choice in Tool.all {
        <button aria-pressed={@tool == choice} on.click={@tool = choice}>
          <Icon name={if choice == :freeze { icons.snowflake } else { icons.flame }}/>
          {choice.label}
        </button>
      }
    </div>
    <label class="slider">
      "Brush" <input type="range" min="4" max="32" value={edit @radius}/>
    </label>
  </fieldset>
  <fieldset>
    <legend>"Climate"</legend>
    <div class="segmented">
      for choice in Mode.all {
        <button
          aria-pressed={@mode == choice}
          data-tip={mode_tip(choice)}
          on.click={@mode = choice}
        >
          {mode_label(choice)}
        </button>
      }
    </div>
  </fieldset>
  <fieldset>
    <legend>"Time"</legend>
    <div class="segmented">
      for choice in Pace.all {
        <button aria-pressed={@pace == choice} on.click={set_pace(choice)}>
          <Icon
            name={match choice {
              :paused => icons.pause
              :steady => icons.play
              :fast => icons.fast_forward
            }}
          />
          {choice.label}
        </button>
      }
    </div>
  </fieldset>
  <fieldset>
    <legend>"Show"</legend>
    <label>
      <input type="checkbox" role="switch" checked={edit @shows_shorelines}/>"Old shorelines"
    </label>
    <label><input type="checkbox" role="switch" checked={edit @shows_rock}/>"Deep rock"</label>
  </fieldset>
}
