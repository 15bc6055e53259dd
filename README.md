# The Land Springs Back

A map of two lands and some islands, drawn in the browser by WebGPU. Ice is made of water from the
ocean, so as it grows the sea falls and land bridges come up. Its weight squeezes soft rock aside,
which sinks a hollow and lifts a bulge around it. When the ice melts, the sea floods the hollow, and
the land takes thousands of years to rise out of it, leaving a ring of old shorelines.

    stet run     # serves it at http://127.0.0.1:8080
    stet prove   # proves the claims
    stet test    # runs the tests, of which those of the page need Chromium

Left alone, it goes through four different ice ages in about four minutes. You can also:

- **Drag on the map** to pile up ice or to melt it, or turn the whole climate cold or warm.
- **Drag the pins A and B** anywhere. The timeline shows when they were joined by land in the last
  60,000 years, and a herd of mammoths crosses between them when it can.
- **Drag along the timeline** to see the map as it was. Each of its dots has the color of that
  year's shoreline.
- **Watch the rock creep,** in the slice under the map, or all over it with *Deep rock*.

## Its rules

These are proved, for any land and anything that's painted on it. That no number overflows isn't
proved, and is checked as it runs.

- **Ice plus seawater is constant,** to the millimeter, and neither is ever negative. Seawater
  includes lakes, and an open ocean beyond the map's edge.
- **The deep rock is constant,** and its thickness is never negative.
- **A cell is sea exactly when a path of low cells joins it to the ocean.** It's low if its ground,
  with any ice on it, is below the sea's level. The ocean comes in at the northwest corner. Neither
  time nor the brush ever adds water to a cell that isn't joined to it.
- **No lake stands above its brim.** A cell's brim is the lowest height at which water could run
  from it to the ocean, from side to side of cells, over the ground and any ice on it.
- **A lake loses water only by drying, or by spilling over its brim.** If a cell that's cut off
  loses more than could have dried in the time that's passed, it's left full to its brim, whatever
  the sea's level. So when the sea leaves a cell, the water that's below the brim stays.
- **Two places are reported as joined exactly when a continuous dry path exists,** and the route
  that's found is such a path. Dry means with no water and no ice at all, and cells that only touch
  at a corner aren't joined.
- **A bridge on the timeline had a dry path at every survey in it,** between the places that are
  chosen now. Each survey in which a path has been found is in a bridge.

These are only tested.

- How the world moves: that a load makes a hollow and a bulge, that the hollow floods and recovers,
  how far the sea falls, how ice flows, that lakes dry by 10 m in 1,000 years, and that the whole
  rim of the map counts as the ocean.
- That the history is surveyed, and is searched again to its start after a pin moves.
- That the mammoths keep to dry land.
- All that the page shows. Tests with a GPU look in the picture for ice, land, sea, lakes, floes,
  shorelines, the route, mammoths, the brush's wisps and the deep rock, and read the page's text.
  They check that the sea's fall changes nothing in how the map and the slice draw a lake.
  They draw in software, so nobody has measured its frame rate on a real GPU.

## Choices that the brief left open

- The past is surveyed every 300 years, so the timeline can miss a shorter bridge, or a shorter gap
  in one. The line above it that says whether A and B are joined now is always up to date.
- Ice blocks a walker, since a glacier isn't a land bridge. It's measured by the water that it
  holds. It floats wherever its cell has water, at sea or in a lake, and there it breaks up in any
  climate, and no snow settles.
- Sea that gets cut off stays as a lake, and slowly dries. It can stand above the sea, and is sea
  again once that comes over its rim. What it loses goes straight to the ocean, and fills no basin
  on the way. A basin that's never been joined to the ocean stays dry, however low it is.
- A lake's surface can be uneven, because a cell that's cut off never gains water, even from the
  rest of its lake. Each cell's water rides up and down on its ground and ice. So a lake tilts with
  the land, and ice that's piled in it and then melted leaves a dip, or a dry hole.
- The ocean gives no more water for ice once it's about 220 m down.
- A shoreline is kept every 1,800 years, and fades after about 20,000.
- The rock flows between blocks of 4 by 4 cells, and none leaves the map. It's a toy, with about the
  right densities and times, and its bulge is higher than the real Earth's.

## The code

It's all in site/src.

- **rules/** is the world, with no page in it, and its quantities are whole millimeters. Start with
  earth.stet, which ties mantle.stet to water.stet. paths.stet has the one flood that both the sea
  and the routes use, with its proof, and brims.stet finds how high each lake can stand.
- **draw/** has the shaders, which draw any survey, present or past. Start with painter.stet.
- **page/** has the controls and the timeline, and session.stet runs each frame.

The page uses Stet's look, icons, dialog, toasts, tooltips and shortcuts. It leaves out
extra/zoomable and extra/gestures, because a drag on the map paints and the whole map is always in
view. It leaves out extra/panes, because the map has a fixed shape and a phone stacks the parts.
