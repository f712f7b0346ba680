# Notes

## Open questions
None.

## Rules that must always hold
1. With no crouching, the swing is never shown gaining height.
2. A pixel is only painted as growing if a swing pumped at that tempo and depth really would grow,
   and only as not growing if it wouldn't.
3. A pixel that's too close to the boundary to call has a color that no other pixel has.
4. Each reported crouch is an actual pixel of its region, and none in that region is shallower.
5. Every region in the picture is reported, once.
6. An advised crouch doubles the swing within its printed time, for every listed rope, at every
   mapped tempo of its band.
7. No dependable pixel of its tongue is shallower, and "none" means that there is none.
8. Asking for advice never changes the map or the gentlest crouches.
9. With `--paper`, wherever the map says that the swing doesn't grow, it's pure white, in both
   pictures.
10. `--paper` never changes the report, and without it both pictures are byte for byte what they
    were before it was added, apart from rule 14's line and the room for it.
11. A map is made only from a shape that stands at some point.
12. No value on the command line is dropped for a later one.
13. A run that succeeds leaves its report and each picture whole, and a refused run changes no
    existing file.
14. A poster that advises a crouch says when its time holds.

## Other rules
- The rope reaches the standing rider's center of mass, and a crouch makes it longer.
- A shape with no point at level 0 is bad input, even if it never moves. Its other mistakes are found
  first.
- Friction is a drag in proportion to speed, given per second.
- A region is one tongue: all the growing pixels at which the swing makes the same number of passes
  per crouch. Its islands and specks count as one region, with one reported crouch.
- A pixel is too close to call if its center and corners disagree, or if rounding could change the
  answer. So a reported crouch is deeper than its tongue's exact tip, and much deeper if it's thin.
- A tongue that's thinner than half a pixel can slip between a pixel's center and corners. That pixel
  is painted as not growing, which is true of its own tempo and depth.
- One crouch is a few moves. A shape that multiplies the swing by billions in one cycle, as 22
  well-timed bobs of a rope's length do, is painted as too close to call.
- A pixel with no crouching is painted as not growing, even where a tongue's tip touches it.
- A tongue with only too-close pixels has no region, and isn't reported.
- The allowance for rounding grows with the square of the test motions' size, and of how far
  crouching against the swing shrinks them. So a shape that multiplies the swing by many millions
  within one cycle, or pumps it far up and back down, can be left as too close to call.
- Of a tongue's equally shallow pixels, the one that gains most is reported.
- A reported crouch at the map's slowest or fastest tempo is marked, as its tongue may go on past it.
- Tempos are whole thousandths of a crouch a minute, and depths are whole micrometers. In a very
  narrow range, neighboring pixels can share one.
- Gain is the factor on the swing's angle, and not on its height or energy.
- The tongues' hues repeat after five.
- On a crowded poster, a ring goes without its number if there's no clear place for it.
- A picture replaces an existing file, but not the shape's file, even one given by `< file`, or the
  same run's other picture. Such a run is refused before it changes any existing file. If both
  pictures name one new file, it's left holding the poster.
- A picture that leads to where the report goes is bad input, found just after the shape is read.
  `/dev/null` keeps nothing, so it can take the report and a picture.

### Advice
- `--double-in` is a whole number of seconds from 1 to 3600. `--slip` is 0 to 25 percent, with at most
  one decimal place. `--riders` is one to four ropes, each within `--rope`'s limits and no shorter
  than the map's deepest crouch. Anything else, or either of those two without `--double-in`, even
  `--slip 0`, is bad input that names the option and saves nothing.
- A slip goes by its value, as a tempo does, so `2.50` is taken as 2.5.
- Each rider has a map of their own rope, with the main map's shape, friction, tempos and depths.
  Only `--rope` sets the default ranges and is painted.
- A growing pixel's doubling time is 60 / tempo × ln 2 / ln gain seconds.
- A pixel's band is the pixels of its row from the fastest mapped tempo at or below its own less the
  slip, to the slowest at or above its own plus the slip. Where several columns share one of those
  tempos, the band has them all, even with no slip.
- A pixel is dependable if the map has both those tempos, and its whole band, on every rope's map, is
  growing, in its tongue, and doubles in time. Its time is the longest of those doubling times.
- Each tongue's shallowest dependable pixel is advised. Ties go to the least time, before rounding,
  then the leftmost, then the lowest. The time is printed rounded up to a tenth.
- Advice is marked as at the side of the map just when its band has the slowest or fastest tempo.
- The poster draws each advised band as a bar, with its tempo marked, and repeats the report's advice
  below the cards. A ring's number keeps clear of the bars, so it may move or be left out. The PPM
  shows no advice.
- If any crouch is advised, both posters end with this line, which the report doesn't have: "The
  times hold once the swing is in step with the crouching. A start that's out of step can take much
  longer."
- If no pixel of the main map grows, nothing is added to the report or the poster.

### Paper
- `--paper` applies to every picture that the run saves. With neither `--svg` nor `--ppm`, it's bad
  input that names `--paper`. That's found after any other bad option, and before the shape is read.
  Giving it twice is harmless.
- Growing pixels have the screen's colors. The poster has the screen's layout and words, scaled to fit
  the width of a sheet. A very tall one runs on to the next sheet, and the break can cut a line.
- Too close to call is a middle gray, in both pictures and in the key.
- The poster's page is pure white, and its words, axes, frame and drawing of one crouch are dark.
- A ring is dark, and not in its tongue's hue. Numbers and bars keep their colors, in a dark outline.
