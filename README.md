# The Land Springs Back

This web page shows how land sinks under an ice sheet, and goes on rising for thousands of years
after the ice has gone. You paint ice onto a map, and its water comes out of the sea, which falls
and uncovers land bridges. Soft rock far below creeps away from the load, and comes back when you
melt it. It's a toy, with about the right densities and times, though its bulge is higher than the
real Earth's.

## Try it

You need Stet, and a browser that has WebGPU. Run this in the project's folder, and open
http://127.0.0.1:8080.

    stet run

1. **Pile up ice.** Press *Pause* straight away, and slide *Brush* to its widest. Hold the pointer
   down on The Hollow for two seconds. A white dome grows, the sea falls by 100 m or so, and a
   dotted route joins the pins A and B. The climate changes to *Still*, which keeps your ice.
2. **Let the land sink.** Press *Play*, and wait until year 10,000, which takes under 20 seconds.
   In the slice below the map, the ground sags and the orange rock creeps aside. *Deepest hollow*
   passes −500 m, and a bulge rises around it.
3. **Melt the ice.** Press *Warm*. By year 14,000 the ice has gone, the bridge has drowned, and the
   sea has come into The Hollow.
4. **Watch the land spring back.** By year 30,000 the middle of The Hollow is dry again, and colored
   lines mark its old shores.

Left alone, the world goes through four different ice ages in about four minutes. You can also:

- **Drag on the map** to add ice or to melt it, or turn the whole climate cold or warm.
- **Drag the pins** anywhere. The line above the timeline says whether they're joined by land, and
  a herd of mammoths crosses between them when it can.
- **Drag along the timeline** to see the map as it was. Its bars show when the pins were joined,
  and each of its dots has the color of that year's shoreline.
- **Use the keyboard.** Tab to the map or a pin, move with the arrows, and hold Space to paint.
- **Turn on *Deep rock*** to watch the rock creep all over the map.

## Words that the rules use

- A **cell** is a square of the map, 15 km wide. Cells are joined only by their sides, and never by
  a corner. A cell is **dry** if it has no water and no ice at all.
- A **step** moves the world on by 20 years.
- A **dab** is one frame's touch of the brush.
- A **survey** is a record of the whole map at one moment. The page always shows one, whether of the
  present or of the past. A **kept** survey is one that the timeline holds.
- The **open ocean** is the water beyond the map's edge.
- A cell's **brim** is the lowest height at which water could run from it to the ocean, over the
  ground and any ice. A **basin** is a group of joined cells whose ground and ice lie below their
  brim.

## What is proved, and what is only tested

    stet prove   # proves the claims
    stet test    # runs the tests, of which those of the page need Chromium

The proofs cover the world's bookkeeping: that no water or rock is made or lost, where the sea and
the lakes lie, and which bridges are reported. They hold for any land that starts within 2,500 m of
the sea's level, whatever is painted on it. How the world moves, such as how fast the land sinks, is
only tested. So is the page: that it asks the rules about the right year, pins, dab and climate, and
how it words and draws their answers.

Each subject below gives its rules once. A rule is proved only if it's in a list that says so.

### The rock

The rock flows between blocks of 4 by 4 cells, and none leaves the map.

These rules are proved:

- **The deep rock is constant.** No hollow is deeper than 2,500 m, and no bulge higher than 1,000 m.
- **The ground moves just as far as the rock under it.** A cell's height is its height at rest, plus
  a weighted mean of how far the four nearest blocks have moved, to within 2 mm.

It's only tested that a load of ice or water makes a hollow and a bulge, and that the hollow floods
and recovers. So is how plants grow back on it.

### The sea

These rules are proved:

- **Ice plus all other water is constant,** to the millimeter, and neither is ever negative. That
  includes the sea, the lakes and the open ocean. Ice is measured by the water that it holds.
- **A cell is sea exactly when a path of low cells joins it to the ocean.** It's low if its ground,
  with any ice on it, is below the sea's level.
- **On this map, the whole rim is always ocean,** with no ice on it. The code lets the ocean in at
  the northwest corner, and the sea and the brims come out as if it came in all round.
- **The sea's level follows the open ocean's,** which starts at 0, and rises or falls with the water
  that the ocean holds. Each dab closes half the gap between the two, to the millimeter, and so does
  each step, to within 10 cm. The sea stops at 400 m up or down.
- **The sea moves only by water that the ocean really gains or loses.** In each step and dab, the
  rivers bring the ocean just what the land has lost, to the millimeter. That's the land's water and
  meltwater, less what dried and what stays in its lakes. If they raise the sea over a basin in that
  step or dab, the basin's share isn't proved exactly, but only to obey the rules for lakes.

How far the sea falls, and where it comes to rest, are only tested. The limits on the hollow, the
bulge and the sea keep the rim under water, and a survey's heights in 16 bits. The heaviest ice
that's been tested goes about halfway to them.

### Lakes and rivers

Sea that gets cut off stays as a lake. It can stand above the sea, and is sea again once that comes
over its rim. A lake can also lie in a closed hollow of the ice. What a lake holds is kept from the
sea, and what it loses by drying goes straight to the ocean.

These rules are proved:

- **Ice that melts anywhere but at sea becomes water on its own cell,** and none is left waiting to
  run off after a step or a dab.
- **No lake stands above its brim.**
- **A lake is level after every step and dab.** Joined lake cells share one surface, to within
  10 cm. No cell beside them, with any ice on it, is more than 10 cm below that.
- **Water never runs uphill.** Take any part of the land. If the ground and ice along its edge end
  up higher than all the land, ice and lakes just outside, it has gained no water but what melted on
  it.
- **A basin that isn't full loses water only by drying.** Each lake cell gives up 10 m in 1,000
  years, or all that it has. The basin keeps the rest, and all that melted in it, to the millimeter.
- **Only what overtops a ridge crosses it.** If the cells around any part of the land end up higher
  than its surface beside them, that part has lost no water but by drying.
- **A river goes from cell to joined cell, never uphill, and leaves no water on them.** So it breaks
  no route or bridge, and drowns no mammoth.

These are only tested:

- Meltwater runs the steepest way down, over the ground and any ice, to the sea or a basin. So does
  water that ice, a tilt, a falling sea or a lowered dam leaves outside a basin. Steepest goes by
  the ground and ice, even under a lake. A slow model checks that each basin gets just its share.
- A full basin spills at its lowest outlet. That water doesn't run back into it, but takes the
  steepest of the other ways, and fills any basin that it meets.
- Running water always comes to rest, which it does in a basin as large as the map.
- Rivers show all the water that ran in the last step or dab, and are wider where more ran.
- On ice, only the six rivers that carry most where they leave it, or end in a lake on it, are
  drawn. Each is drawn without its side streams, from where it grows larger than the seventh. So a
  smooth dome, whose rivers are all alike, shows next to none.

While the brush is down, the rivers are its last dab's. *Deep rock* leaves the rivers out.

### Ice and the climate

Ice **floats** if it's at sea, or in a lake whose cell has at least as much water as ice. Other ice
under a lake rests on the ground, and its cell is still lake. New ice is made only from the ocean,
which gives no more once it's about 220 m down. A cell holds up to 4,500 m of ice, and less within
12 cells of the rim.

These rules are proved:

- **A dab adds or melts just its own shape of ice.** That's its full depth in the middle, less with
  the square of the distance, and none beyond its ring. It adds less only where a cell can hold no
  more, or when the ocean can't pay for it all. It moves no rock, and takes no time.
- **Ice that floats breaks up in every climate,** and no snow settles on it or on open water.
- **All other cells get just the snow or thaw that the climate says,** up to what they can hold.
  Nothing else in a step changes the total of ice, which is proved while the open ocean is less than
  215 m down.
- **When the ocean runs short, every cell gets the same fraction of its due,** to the millimeter,
  from a dab or from the snow. No less ice melts.
- **Still brings no snow or thaw,** so it takes no ice that rests on the ground. That ice can flow,
  but a step ends with no less in all than rested on the ground before it.
- **Cold cools the climate, and Warm warms it.** In the full cold of an ice age, snow is due on all
  land above 2,400 m. In full warmth, ice on land melts wherever its top is below 3,500 m.

These are only tested:

- Snow falls on bare ground, above a snow line. The proof doesn't cover that, since on this map only
  ice stands as high as 2,400 m.
- Ice flows downhill, and a heap of it slumps into a dome.
- The climate moves on with each step, and under Cycle the four ice ages come round. Going back to
  Cycle starts its age over with the cold, and so calls off a thaw.
- Cold is centered where the current ice age is, and melts ice that's far from there. Only Still
  keeps painted ice everywhere on land.
- Only ice that floats is drawn as floes. The slice shows a lake on top of any other ice, thick
  enough to see. Both go by the survey, so they can mistake ice that's within a quarter of a meter
  of floating.

### Surveys, and looking back

These rules are proved:

- **The survey of the present matches the earth.** It has the earth's year, sea level, rock and
  rivers, its heights and depths to a quarter of a meter, and just which cells are sea, lake, ice or
  dry land.
- **The figures are the survey's.** Those for the sea, the hollow and the bulge are in whole meters,
  and the one for the lakes is their exact water, rounded down to whole km³.
- **The past never changes.** There's a survey for every 300th year of the last 60,000, taken from
  the earth as it was then, and no dab or step alters one. Looking back at a year that's still kept
  gives the last survey that's no later.

These are only tested:

- The slider reaches every kept survey that's earlier than the present, by pointer or keys, and
  going past the last of them returns to the present. A survey of this very step can't be looked
  back at until time has moved on.
- Looking back ends a stroke of the brush. A press on the map then only returns to the present, and
  the next one paints.
- The page gives the figures of the year on show, including the one for the ice. It rounds *Lakes*
  down to hundreds of km³.

A shoreline is kept every 1,800 years, and fades after about 20,000.

### Floods

Take the cells that were lake at the last kept survey, and have since lost over 20 m of water each.
If they've lost 2,000 km³ or more in all, that's a **flood**. It goes by the surveys' depths, so
"over 20 m" is right to a quarter of a meter. It counts water and not ice, so ice that pushes a lake
aside can make one. A lake that fills and empties between two kept surveys is missed.

These rules are proved:

- **Given two surveys, a flood is found exactly by that rule.**
- **A flood stays news for less than 600 years,** or until a newer one.
- **The timeline marks just those floods that were found at a kept survey.**

These are only tested:

- The right two surveys are compared. So the headline tells of a flood at once, and if it's still
  one at the next kept survey, it gets a mark and is news from that year.
- Pointing at a mark gives the flood's year, and its size is rounded down to hundreds of km³.
  Pressing the mark looks back at that year, if it's earlier than the present.
- The great lakes form and burst where and when the tests say, and so does the one in the page's
  *Things to try*.

### Land bridges

These rules are proved:

- **The pins are reported as joined exactly when a continuous dry path exists,** and the route
  that's found is such a path. So ice blocks the way, since a glacier isn't a land bridge.
- **A bar on the timeline had a dry path all the while,** between the pins as they are now. Every
  kept survey with a dry path gets a bar, within 13 frames of a pin's moving. Two in a row share a
  bar exactly when one path stayed dry between them. That goes by a count of how long each cell has
  been dry, which is proved right at every step and dab.
- **A bridge's age runs from the start of its own bar to the year on show,** rounded down to
  hundreds. There's an age only if a bar includes the last kept survey up to that year, and one path
  has stayed dry since that survey.
- **The age is never too great.** The pins are joined in the year on show, and in all the years that
  the age counts, a path stayed dry from each survey to the next.

So the timeline can miss a bridge that lasts under 300 years, and up to 300 years at each end of a
longer one. Showing them all would take keeping the dry land of every step. A bar also has a gap
where the way across changed, or was cut and opened again, and the age starts over there. The age
grows as the bar fills in after a pin moves, and leaves out the years that have been forgotten.

These are only tested:

- The line always says whether the pins are joined in the year on show. It gives the route's length,
  and the bridge's age unless that's 0. The page fills in the bars on every frame.
- The route has the fewest moves from cell to joined cell, which may not be the shortest walk.

### The herd

A mammoth's own pin is the one that it last reached on foot, which is A at first. It reaches a pin
by walking into the ground where it grazes, 9 to 14 cells around it, with a short dry walk to that
pin and no shorter one to the other. So a pin that's just across a channel hasn't been reached. The
herd sets out at most once in 13,000 years, and keeps a cell back from ice and water on its way,
where there's room.

These rules are proved:

- **A mammoth never moves onto a cell that isn't dry, or walks to one that no dry path leads to.**
- **Its pin changes only when it walks to within a dry walk of 30 cells of the other.**
- **While the pins stay put and joined, it stays bound for the pin that it set out for,** until it's
  within such a walk of that pin, or is lost.
- **A lost mammoth turns up only by its own pin,** wherever that now is. It's out of sight until
  that pin is on dry land, and is then back within such a walk of it.

These are only tested:

- The herd sets out, gets across and comes back, and each mammoth takes the new pin as it arrives.
  The herd waits for any that's still crossing, but not for one that ice or water has shut in.
- A mammoth on its way goes round the ice and lakes wherever it has a dry path, even far from the
  route.
- A mammoth fades out of sight and is lost if water or ice comes to it. So does one that's more than
  22 cells from the route, if it isn't on its way or has no dry path.
- Moving a pin, or parting the two, calls off every journey, and the herd then starts afresh.

### The page

A world isn't saved, so reloading the page loses it, and *Start over* doesn't ask first. In a
narrow window the line has a row to itself, under the timeline's keys or *Back to the present*.
Wisps go from melting ice to the sea only while water is getting there.

These are only tested:

- The brush paints only on the map. The keys do what the pointer does, and a second finger does
  nothing.
- The pointer gives one depth for a cell's water and ice, and says how much of it is ice if that's
  1 m or more. It goes by the survey, which rounds up to a quarter of a meter, and says "less than
  1 m" in place of 0.
- The headline says what's happening, and the world outlasts a lost GPU.
- The line may wrap, but it always has room for its longest words, so the map and the timeline stay
  put in windows from 320 to 1,600 px wide.
- The pictures show ice, land, sea, lakes, floes, rivers, shorelines, the route, mammoths, the
  brush's wisps and the deep rock. The sea's fall changes nothing in how a lake is drawn.

That the names are clear, and that wide rivers look like water, were only judged by eye. The tests
draw in software, so nobody has measured the frame rate on a real GPU.

### Overflow

It's proved that no whole number overflows, no index is out of range, and no whole number is divided
by zero. That covers the rules, the page and the shaders, but not Stet's libraries. Five things are
checked as the page runs instead:

- The count of years doesn't overflow, which would take over a million years of play.
- The count of times that you've started over doesn't overflow.
- The shaders' buffers and textures are the size of the map.
- A river that crosses level water is traced only through that water's own cells.
- The way that's found for a mammoth has no gap.

## The code

It's all in site/src, and a module's own tests are beside it.

- **rules/** is the world, with no page in it, and its quantities are whole millimeters. Start with
  earth.stet, which ties mantle.stet to water.stet. What's promised of the water is in
  water/promises.stet, and why that's true is in water/lemmas.stet. paths.stet has the one search
  that finds both the sea and the routes, and rim.stet proves that the rim is ocean. lakes.stet runs
  water downhill, by the rules in basins.stet. rivers.stet keeps its tracks, and floods.stet notices
  a flood. herd.stet moves the mammoths, by the ways that ways.stet finds. The helpers that these
  modules' tests share are in fixtures.tests.
- **draw/** has the shaders, which draw any survey. Start with painter.stet.
- **page/** has the controls and the timeline, and session.stet runs each frame.
- **app.tests** and **page_tests/** test the page in a browser, with the helpers in viewer.tests.

The page uses Stet's look, icons, dialog, toasts, tooltips and shortcuts. It leaves out
extra/zoomable and extra/gestures, because a drag on the map paints and the whole map is always in
view. It leaves out extra/panes, because the map has a fixed shape and a phone stacks the parts.
