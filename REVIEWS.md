# Reviews

## 2027-01-09, at 6ca3c88

I found three bugs, all small, and none in the water, the rock or the bridges. Places are a column
and a row. Each case starts from a new world, and was seen on the page unless it says otherwise.

### What I tried

- **The proved rules, against checks of my own.** 16 random worlds ran for about 60,000 years each,
  with strokes of every width and changes of climate, which came to 98,000 steps and dabs. After
  each, water and rock were constant, the sea was just the low cells joined to the ocean, lakes were
  level, and "joined" matched a separate search. No bar or age took in a moment with no dry path.
  The slowest step or dab took 6 ms in a native build.
- **The world's rules in longer runs:** 120,000 years left alone, the tallest ice under Warm, the
  walk to Farholm, flooding the Salt Pan, and the herd between thousands of pairs of pins.
- **The page in Chromium:** looking back by slider, key and mark, starting over twice while looking
  back, both pins on one cell and in the corners, ice on the bridge that's melted again while
  paused, windows down to 900 by 200, a reload, and random presses. I had no real GPU.

### Bugs

1. **The newest survey can't be looked back at, so a new flood's mark does nothing.**
   - Input: leave the world alone, and pause in year 15,800, as the headline tells of a flood. Press
     its mark, "A flood of 5,000 km³ in year 15,600", or drag the timeline to 15,600.
   - Right answer: the map and the figures of 15,600. README.md says of a mark, "press it to look
     back at it", and that looking back at a year gives the last survey that's no later.
   - What it did: it stayed in 15,800, with no *Back to the present*. Dragging to 15,300 works, and
     so does the same mark in 17,500.
2. **A mammoth gets stuck on its way, though there's a dry path.**
   - Input: pause in year 1,200, and drag B to Lonely Rock, at 208,97, which keeps the herd at A. Run
     at Fast to 10,200, pause, choose Still, drag B to 22,55, and choose Play.
   - Right answer: the whole herd walks to B. README.md says that it "crosses between them when it
     can", and A and B are joined all the while.
   - What it did: one mammoth stood at about 43,67, beside the route, from year 18,200 to 22,700 at
     least. Another was held at the edge of the ice, near 87,66, while the rest grazed at B. On the
     rules alone, in that world, 15 of 300 places for B left a mammoth standing for 10 seconds or
     more. With no ice, under Warm, none of 300 did.
3. **Thin ice is called 0 m thick.**
   - Input: pause in year 1,200, point at 91,33, and then drag B there.
   - Right answer: "less than 1 m thick", or the like, as it says of shallow water. The cell has
     ice, and that's what blocks the way.
   - What it did: "Ice, 0 m thick.", while the line says "B is under the ice". On the rules, 26 cells
     read that way in that year.

### For the owner to decide

README.md allows each of these, so I haven't counted them as bugs.

1. **Should one small pond destroy an ice sheet?** Pause in 1,200, hold the widest brush on 68,41
   for two seconds, and play to 4,200, with the climate Still. Click there once with the narrowest
   Melt brush. That leaves 112 m of water on 2,605 m of ice, all of which now counts as floating. By
   10,200 a lake has eaten the middle of the sheet. There's 320,000 km³ of ice and the sea is at
   −32 m, where without the click there's 1,001,000 km³ and it's at −94 m. Nothing warns of it, and
   it can't be undone. I'd settle this one first.
2. **Should adding ice be told as a burst?** Pause in 10,200, and hold Add ice on the gulf's lake, at
   94,76, for half a second with a brush of 8. The headline says "A lake has burst, and let go
   2,200 km³", and once time runs, the timeline gets a mark. No dam gave way.
3. **Should the distance on foot be the shortest walk?** The route has the fewest steps from side to
   side of cells, so it takes doglegs. On the rules, in year 10,200, it's 1,370 km from 138,37 to
   146,90. A dry walk by 115,68, 114,72, 115,76 and 143,90 is 1,220 km. The figure was 10 to 15% too
   long for 13 of 3,600 pairs of places.
4. **Should the timeline show a bridge that comes and goes between two surveys?** On the rules, left
   alone for four ice ages, 16 of 1,022 bridges from A to 400 places did. With B at 73,64, the one
   from 1,220 to 1,460 takes in no survey, so it can get no bar and no age.
5. **Should a world be saved?** A reload loses all that was painted and the whole timeline. So does
   one press of *Start over*, which is beside *Keys* and doesn't ask.

## 2027-01-09, a second look, at 8791c4f

I found one more bug, a small one, in the herd. No code has changed since the review above, so its
bugs and questions still stand. Each case here was seen on the built page in Chromium, drawn in
software.

### What I tried

- **Chromium's own input events:** three mouse buttons, two at once, letting go off the map, Tab in
  a stroke, Space with the mouse, and shortcuts from the slider, a switch or no focus. No brush or
  pin was left held. On a phone, I tapped and dragged the timeline and its marks, and painted.
- **Long runs.** On the rules, a million years left alone came round to the same figures every four
  ice ages, and under Warm the sea and the land went back to 0. On the page, 180,000 years and then
  20 presses of *Start over* leaked no memory, and no buffers or textures.
- **The largest input:** a wall of ice round the whole map, and all the ice that the ocean can give
  in one heap, under Cold for 40,000 years and then Warm. With the wall, no frame took 40 ms, not
  counting the drawing.
- **The first thing to try,** from eight years between 1,000 and 25,000, melting for three lengths
  of time. Each of the 24 made a lake, and then a marked flood.
- The headline through four ice ages, the slice, changes of climate, and the herd on long routes.

### Bugs

1. **On a long route, the herd turns back before it gets there.**
   - Input: drag A to 188,14 and B to 18,50, and press *Start over*. Pause in year 1,200, hold the
     widest brush on 60,35 for four seconds, and choose Play.
   - Right answer: the herd walks on to B. README.md says that it "crosses between them when it
     can". A and B are joined from then to 27,000 at least, about 3,300 km apart on foot.
   - What it did: in 14,200, only the leader was near B, and most of the herd was south of the ice,
     two thirds of the way there. Then they all turned round, and by 27,000 were back at A. They
     were walking freely, so this isn't the stuck mammoth above. On the rules, with the same ice and
     B at 36,92, which is 2,600 km, two of the seven never got to B in 65,000 years. With B at
     Farholm, which is 2,500 km, all seven did.

### For the owner to decide

Each of these looks deliberate or is allowed, so I haven't counted them as bugs.

1. **Should Cold melt the ice that you've painted?** Pause in 1,200, hold the usual brush on
   Eastmark, at 180,45, for a second, and choose Cold and Play. All 1,350 m of ice there is gone by
   2,600, which is only 400 years later than under Warm. Still keeps it. Cold's tip says "Snow keeps
   falling", and nothing says that the cold covers only part of the map. It can't be undone.
2. **Should going back to Cycle call off a thaw?** Pause in 15,000, choose Still and then Cycle, and
   play. In 22,000 there's 1,279,000 km³ of ice and the sea is at −126 m. Without those two presses
   there's no ice, and it's at +3 m. A press on the map turns Cycle to Still, so whoever paints and
   goes back to Cycle starts the cold over. A test asks for this, but README.md doesn't mention it.
3. **Should the slice show ice that has water on it?** Pause in 10,200, drag A to 60,35 and B to
   120,35, and hold the usual Melt brush on 66,35 for a fifth of a second. The pointer says "A lake,
   1,522 m deep, 1,498 m of it ice", and the map shows floes. The slice shows a shaft of clear water
   right through the sheet to the ground, with no ice in it.
4. **Should the middle button paint?** One click of it on the map adds 100 m of ice or more, and
   stops the cycle. *Keys* names only the right button.
