// The names that are lettered on the map.
import ./chart { percent_across, percent_down }

// A name's place is in cells.
table Place | title: Str    | x: F32 | y: F32 | is_water: Bool {
  westmark  | "Westmark"    | 58     | 66     | false
  hollow    | "The Hollow"  | 68     | 41     | false
  salt_pan  | "Salt Pan"    | 51     | 81     | false
  eastmark  | "Eastmark"    | 180    | 49     | false
  auk_bank  | "Auk Bank"    | 141    | 35     | true
  strait    | "Tern Strait" | 144    | 67     | true
  seal_isle | "Seal Isle"   | 120    | 96     | false
  middle    | "Midholm"     | 149    | 100    | false
  far       | "Farholm"     | 174    | 104    | false
  lonely    | "Lonely Rock" | 208    | 106    | false
}

pub view Names() {
  for place in Place.all {
    <span
      class="name"
      class.water={place.is_water}
      style.left="{percent_across(place.x)}%"
      style.top="{percent_down(place.y)}%"
    >
      {place.title}
    </span>
  }
}
