# The Land Springs Back

A map of two lands and some islands, drawn in the browser by WebGPU. Ice is made of water from the
ocean, so as it grows the sea falls and land bridges come up. Its weight squeezes soft rock aside,
which sinks a hollow and lifts a bulge around it. When the ice melts, its water runs down in rivers
and gathers in lakes, which can burst. They or the sea flood the hollow, and the land takes
thousands of years to rise out of it, leaving a ring of old shorelines.

    stet run     # serves it at http://127.0.0.1:8080
    stet prove   # proves the claims
    stet test    # runs the tests, of which those of the page need Chromium

Left alone, it goes through four different ice ages in about four minutes. You can also:

- **Drag on the map** to pile up ice or to melt it, or turn the whole climate cold or warm.
- **Drag the pins A and B** anywhere. The timeline shows when they were joined by land in the last
  60,000 years, and a herd of mammoths crosses between them when it can.
- **Drag along the timeline** to see the map as it was. Each of its dots has the color of that
  year's shoreline. A press on the map then only returns to the present, and the next one paints.
  Point at a flood's mark for its year and size, or press it to look back at it.
- **Use the keyboard:** Tab to the map or a pin, move with the arrows, and hold Space to paint.
- **Watch the rock creep,** in the slice under the map, or all over it with *Deep rock*.

## Looking back

- The slider reaches every kept survey that's earlier than the present, by pointer or keys. Going
  past the last of them returns to the present.
- A flood's mark looks back at its own year, if that's earlier than the present. A survey that's of
  this very step can't be looked back at until time has moved on.

## A bridge's age

- While A and B are joined, the line above the timeline says for how long. That's from the year in
  which this bridge starts on the timeline to the year on show, rounded down to hundreds, and is for
  the places that are chosen now.
- It gives no age if that comes to 0, or if this bridge isn't on the timeline yet. One that has been
  cut since the last survey, and has opened again, is a new bridge.
- The line may wrap, but the map and the timeline stay where they are as it changes.

## The herd

- While the pins stay put and joined, a mammoth that has set out goes on to the other pin, unless
  it's lost. The herd sets out at most once in 13,000 years, and waits for any that's still
  crossing, but not for one that ice or water has shut in.
- A mammoth on its way finds a way round the ice and lakes, wherever it has a dry path, even if that
  takes it far from the route. It keeps a cell back from their edges where there's room.
- One that's more than 22 cells from the route is lost if it isn't on its way, or has no dry path.
  Moving a pin, or parting the two, calls off every journey, and the herd then starts afresh.

## Running water

- Ice that melts anywhere but at sea becomes water on its own cell. Within that step or dab it runs
  the steepest way down, from side to side of cells, over the ground and any ice, to the sea or a
  basin. So does water that ice, a tilt, a falling sea or a lowered dam leaves outside a basin.
- A basin spills only once it's full to its brim. The rest leaves at its lowest outlet and runs on,
  filling any basin that it meets. What a lake holds is kept from the sea, and weighs on the rock.
- Rivers show where water ran in the last step or dab, and are wider where more ran. They leave
  their cells dry, so they break no route or bridge, and drown no mammoth. On ice, only the few
  largest are drawn.
- Take the cells that were lake at the last survey, and have since lost over 20 m of water each. If
  they've lost 2,000 km³ or more in all, that's a flood, and the headline says so. If it's still so
  at the next survey, the timeline marks that year, and the headline stays until 600 years later or
  a newer flood. **A lake that fills and empties between two surveys is missed.**
- *Lakes* is the water in them in the year on show. It and a flood's size are rounded down to
  hundreds of km³.

## Its rules

These are proved, for any land that starts within 2,500 m of the sea's level, and whatever is
painted on it. A cell is 15 km square, a step is 20 years, and a dab is one frame's touch of the
brush. A survey is a record of the whole map at one moment, and the page always shows one.

The proofs stop short of the page. That it asks the rules about the right year and places, and how
it words and draws their answers, are only tested.

### The rock

- **The deep rock is constant.** No hollow is deeper than 2,500 m, and no bulge higher than 1,000 m.
- **The ground moves just as far as the rock under it.** A cell's height is its height at rest, plus
  a weighted mean of how far the four nearest blocks of rock have moved, to within 2 mm. How the
  rock flows under a load is only tested.

### The sea and the lakes

- **Ice plus all other water is constant,** to the millimeter, and neither is ever negative. That
  includes the sea, the lakes, and an open ocean beyond the map's edge.
- **The sea's level follows the open ocean's,** which starts at 0, and rises or falls with the water
  that the ocean holds. Each dab closes half the gap between the two, to the millimeter, and so does
  each step, to within 10 cm. The sea stops at 400 m up or down. Where it comes to rest is only
  tested.
- **The sea moves only by water that the ocean really gains or loses.** In each step and dab, the
  rivers bring the ocean just what the land has lost, to the millimeter. That's the land's water and
  meltwater, less what dried and what stays in its lakes. If they raise the sea over a basin in that
  step or dab, the basin's share isn't proved exactly, but only to obey the rules for lakes below.
- **A cell is sea exactly when a path of low cells joins it to the ocean.** It's low if its ground,
  with any ice on it, is below the sea's level.
- **On this map, the whole rim is always ocean,** with no ice on it. The code lets the ocean in at
  the northwest corner, and the sea and the brims come out as if it came in all round.
- **No lake stands above its brim.** A cell's brim is the lowest height at which water could run
  from it to the ocean, from side to side of cells, over the ground and any ice on it.
- **A lake is level after every step and dab.** Lake cells that are joined side to side share one
  surface, to within 10 cm. No cell beside them, with any ice on it, is more than 10 cm below that.
- **Ice that melts anywhere but at sea becomes water on its own cell,** and none is left waiting to
  run off after a step or a dab.
- **Water never runs uphill.** Take any part of the land. If the ground and ice along its edge end
  up higher than all the land, ice and lakes just outside, it has gained no water but what melted on
  it.
- **A basin that isn't full loses water only by drying.** A basin is the cells, joined side to side,
  whose ground and ice lie below their brim. Each lake cell gives up 10 m in 1,000 years, or all
  that it has. The basin keeps the rest, and all that melted in it, to the millimeter.
- **Only what overtops a ridge crosses it.** If the cells around any part of the land end up higher
  than its surface beside them, that part has lost no water but by drying.
- **A river goes from side to side of cells, never uphill, and leaves no water on them.** That water
  takes the steepest way, so that each basin gets just its own share, is tested against a slow
  model. That a survey's rivers have all that ran, and how much, is only tested too, and so is which
  of them are drawn on ice.

### The ice

- **A dab adds or melts just its own shape of ice:** its full depth in the middle, less with the
  square of the distance, and none beyond its ring. It adds less only where a cell can hold no more,
  or when the ocean can't pay for it all. It moves no rock, and takes no time.
- **The weather gives each cell just the snow or thaw that the climate says,** up to what it can
  hold. But ice that floats breaks up instead, in every climate. That's ice at sea, or in a lake
  whose cell has at least as much water as ice. Nothing else in a step changes the total of ice,
  which is proved while the open ocean is less than 215 m down.
- **Under Still, the weather takes no ice from land or from a lake, unless it floats.** The ice can
  still flow, but the step ends with no less in all than rested on the ground before it.
- **When the ocean runs short, every cell gets the same fraction of its due,** to the millimeter,
  from a dab or from the snow. No less ice melts.
- **Cold cools the climate, Warm warms it, and Still brings no snow or thaw.** In the full cold of
  an ice age, snow is due on all land above 2,400 m, and in full warmth, ice on land melts wherever
  its top is below 3,500 m. On this map only ice stands as high as 2,400 m, so it's only tested that
  snow ever falls on bare ground. So is where the snow line lies, and that the climate moves on with
  each step.

### The surveys and the bridges

- **The survey of the present matches the earth.** It has the earth's year, sea level and rock, its
  heights and depths to a quarter of a meter, and just which cells are sea, lake, ice or dry land.
  It has the earth's rivers too. The figures for the sea, the hollow and the bulge are the survey's,
  in whole meters, and the one for the lakes is their exact water, rounded down to whole km³.
- **Given two surveys, a flood is found exactly by the rule in *Running water*.** It stays news for
  less than 600 years, or until a newer one, and the timeline marks just those that were found at a
  survey. That the right two surveys are compared, for a mark or the headline, is only tested.
- **The past never changes.** There's a survey for every 300th year of the last 60,000, taken from
  the earth as it was then, and no dab or step alters one. Looking back at a year that's still kept
  gives the last survey that's no later.
- **Two places are reported as joined exactly when a continuous dry path exists,** and the route
  that's found is such a path. Dry means with no water and no ice at all, and cells that only touch
  at a corner aren't joined.
- **A bridge on the timeline had a dry path all the while,** between the places that are chosen now.
  Every survey with a dry path gets a bar, within 13 frames of a pin's moving. Two in a row share a
  bar exactly when one path stayed dry between them. That goes by a count of how long each cell has
  been dry, which is proved right at every step and dab.
- **A bridge's age is counted from the start of its own bar,** and rounded down to hundreds. There's
  an age only if a bar includes the last survey up to the year on show, and one path has stayed dry
  since that survey.
- **The age is never too great.** The places are joined in the year on show, and in all the years
  that the age counts, a path stayed dry from each survey to the next.
- **A mammoth never moves onto a cell that isn't dry, or walks to one that no dry path leads to.**
  The sea or the ice can still come to it. One that's caught, or is left far from the route, fades
  out of sight and is lost. The proof doesn't cover that fading, or say that a mammoth ever gets
  across.
- **A lost mammoth turns up only by the pin that it last reached on foot,** which is A at first,
  wherever that pin now is. It's out of sight until that pin is on dry land, and is then back within
  a dry walk of 30 cells. Its pin changes only when it walks to within such a walk of the other.
  That it also takes the new pin whenever it does arrive is only tested.
- **While the pins stay put and joined, a mammoth stays bound for the pin that it set out for,**
  until it's within a dry walk of 30 cells of that pin, or is lost. That it sets out, and that its
  steps lead there, are only tested.

### Overflow

No whole number in this project's code overflows, no index is out of range, and no whole number is
divided by zero. That's proved of the rules, the page and the shaders, but not of Stet's libraries.
Five things are checked as it runs instead:

- The count of years, which would last over a million years of play.
- The count of times that you've started over.
- That the shaders' buffers and textures are the size of the map.
- That a river which crosses level water is traced only through that water's own cells.
- That the way which is found for a mammoth has no gap.

### What's only tested

- How the world moves: that a load makes a hollow and a bulge, that the hollow floods and recovers,
  how far the sea falls, how ice flows, how plants grow back, and that the four ice ages come round.
- That running water always comes to rest, which it does in a basin as large as the map.
- Where the great lakes form and when they burst, and that the one in *Things to try* does.
- That the heaviest ice stays well inside the limits on the hollow, the bulge and the sea.
- That a route has the fewest steps from side to side of cells, which may not be the shortest walk.
- The route's length, and the figure for the ice.
- That the herd crosses and comes back, round whatever is in its way, with none stuck or lost.
- That the page hands the rules the right dab and climate, and fills in the bars on every frame. The
  keys do what the pointer does, a second finger does nothing, and the brush paints only on the map,
  and only while that shows the present. Looking back ends a stroke.
- That the slider reaches every kept survey, and that a mark looks back at its own year.
- That the map and the timeline stay put as the line changes, in windows from 320 to 1,600 px wide.
- The headline, the words for what's under the brush, and that the world outlasts a lost GPU.
- All that the page shows. Tests with a GPU look in the picture for ice, land, sea, lakes, floes,
  rivers, shorelines, the route, mammoths, the brush's wisps and the deep rock, and read the page's
  text. That the names are clear, and that wide rivers look like water, were only judged by eye.
  They check that the sea's fall changes nothing in how the map and the slice draw a lake, and that
  ice under a lake is drawn as floating only where it does.
  They draw in software, so nobody has measured its frame rate on a real GPU.

## Choices that the brief left open

- The past is surveyed every 300 years, so the timeline can miss a shorter bridge, and up to 300
  years at each end of a longer one. It also shows a gap where the way across changed between two
  surveys, so that no one path lasted. The line above it that says whether A and B are joined now is
  always up to date. Showing every bridge would take keeping the dry land of every step.
- A bridge's age goes by its bar. So it starts again where the bar has a gap, grows as the bar fills
  in after a pin moves, and leaves out the years that the timeline has forgotten.
- The line always has room for its longest words. In a narrow window it has a row to itself, under
  the timeline's keys or *Back to the present*.
- Cold is centered on one part of the map, which is that of the current ice age, and it melts ice
  that's far from there. Only Still keeps painted ice everywhere on land.
- Going back to Cycle starts its age over with the cold, and so calls off a thaw.
- A world isn't saved, so reloading the page loses it, and *Start over* doesn't ask first.
- Ice blocks a walker, since a glacier isn't a land bridge. It's measured by the water that it
  holds. Where it floats it breaks up in any climate, and no snow settles there or on open water.
  Other ice under a lake gets the snow or thaw of ice on land, and its cell is still lake. The
  map shows that water without floes, and the slice shows it on top of the ice, thick enough to see.
  Both go by the survey, so they can mistake ice that's within a quarter of a meter of floating.
- Sea that gets cut off stays as a lake, and slowly dries. It can stand above the sea, and is sea
  again once that comes over its rim. What any lake loses by drying goes straight to the ocean, and
  new ice is made only from the ocean.
- Water runs down the steepest way, and can lie in a closed hollow of the ice. The pointer gives one
  depth for the water and the ice, and says how much of it is ice if that's 1 m or more. It goes by
  the survey, which rounds up to a quarter of a meter, and says "less than 1 m" in place of 0.
- Steepest goes by the ground and ice, even under a lake. Water on a full lake's outlet doesn't run
  back into that lake, and takes the steepest of the other ways.
- A flood goes by the surveys' depths, so "over 20 m" is right to a quarter of a meter. It counts
  water and not ice, so ice that pushes a lake aside can make one. A marked flood leaves the
  headline in the 600th year after its mark.
- While the brush is down, the rivers are its last dab's. *Deep rock* leaves them out. Wisps go from
  melting ice to the sea only while water is getting there.
- The few largest rivers on ice are the six that carry most where they leave it, or end in a lake on
  it. Each is drawn without its side streams, from where it grows larger than the seventh. So a
  smooth dome, whose rivers are all alike, shows next to none.
- The ocean gives no more water for ice once it's about 220 m down. A cell holds up to 4,500 m of
  ice, and less within 12 cells of the rim.
- The limits on the hollow, the bulge and the sea are there to keep the rim under water and a
  survey's heights in 16 bits. The heaviest ice that's been tried goes about halfway to them.
- A mammoth has reached a pin when it steps into the ground where it grazes, 9 to 14 cells around
  it, with a short dry walk to that pin and no shorter one to the other. So a pin that's just across
  a channel hasn't been reached.
- A shoreline is kept every 1,800 years, and fades after about 20,000.
- The rock flows between blocks of 4 by 4 cells, and none leaves the map. It's a toy, with about the
  right densities and times, and its bulge is higher than the real Earth's.

## The code

It's all in site/src.

- **rules/** is the world, with no page in it, and its quantities are whole millimeters. Start with
  earth.stet, which ties mantle.stet to water.stet. paths.stet has the one flood that both the sea
  and the routes use, with its proof, and lakes.stet runs the rest of the water downhill, by the
  rules in basins.stet. rivers.stet keeps its tracks, and floods.stet notices a burst. rim.stet is
  the proof that the rim is ocean. herd.stet moves the mammoths, by the ways that ways.stet finds.
- **draw/** has the shaders, which draw any survey, present or past. Start with painter.stet.
- **page/** has the controls and the timeline, and session.stet runs each frame.

The page uses Stet's look, icons, dialog, toasts, tooltips and shortcuts. It leaves out
extra/zoomable and extra/gestures, because a drag on the map paints and the whole map is always in
view. It leaves out extra/panes, because the map has a fixed shape and a phone stacks the parts.
