# Notes

## Open questions
None.

## Rules that must always hold
1. With no crouching, the swing is never shown gaining height.
2. A pixel is only painted as growing if a swing pumped at that tempo and depth really would grow,
   and only as not growing if it wouldn't.
3. A pixel that's too close to the boundary to call has a color that no other pixel has.
4. Every region in the picture is reported once, by one of its own pixels, and none in that region
   is shallower.
5. An advised crouch doubles the swing within its printed time, for every listed rope, at every
   mapped tempo of its band.
6. No dependable pixel of its tongue is shallower, and "none" means that there is none.
7. A poster that advises a crouch says when its time holds.
8. Asking for advice never changes the map or the gentlest crouches.
9. `--paper` never changes the report. With it, wherever the map says that the swing doesn't grow,
   it's pure white, in both pictures.
10. A map is made only from a shape that stands at some point.
11. No value on the command line is dropped for a later one.
12. A run that succeeds leaves its report and each picture whole, and a refused run changes no
    existing file.

## Other rules
These are the ones that neither SPEC.md nor README.md gives.

### The map and the report
- A crouch makes the rope longer, and friction is a drag in proportion to speed.
- Gain is the factor on the swing's angle, and not on its height or energy.
- A region is all the growing pixels of one tongue, with its islands and specks. So a tongue whose
  pixels are all too close to call isn't reported.
- Of a tongue's equally shallow pixels, the one that gains most is reported.
- Where a tongue slips between a pixel's center and its corners, that pixel is painted as not
  growing, which is true of its own tempo and depth.
- One crouch is a few moves. The allowance for rounding grows with the square of the test motions'
  size, and of how far crouching against the swing shrinks them. So a shape that multiplies the swing
  by many millions in one cycle, or pumps it far up and back down, can be left as too close to call,
  as 22 well-timed bobs of a rope's length are.
- Tempos are whole thousandths of a crouch a minute, and depths are whole micrometers. In a very
  narrow range, neighboring pixels can share one.

### Advice
- A growing pixel's doubling time is 60 / tempo × ln 2 / ln gain seconds.
- A slip goes by its value, as a tempo does, so `2.50` is taken as 2.5.
- Where several columns share the tempo at a band's end, the band has them all, even with no slip.
- Among equally shallow dependable pixels, ties go to the least time, before rounding, then the
  leftmost, then the lowest.
- Only `--rope` sets the default ranges, whatever the riders' ropes are.
- If no pixel of the main map grows, nothing is added to the report or the poster.

### The poster
- The tongues' hues repeat after five.
- A ring's number keeps clear of the bars and the other numbers. So it may move, and it's left out if
  there's no clear place for it.
- Its advice comes below its cards. The line on when the times hold, which the report doesn't have,
  reads: "The times hold once the swing is in step with the crouching. A start that's out of step can
  take much longer."
- On paper, the axes, the frame and the drawing of one crouch are dark, and the numbers and bars keep
  their colors. A ring that lies on a bar can run together with the bar's outline.
- On a poster for paper that takes several sheets, a break can cut a line.
- The busiest posters need a browser. One of 17 MB is too much for librsvg's default limits.

### Bad input and files
- A bad request for advice, or `--paper` with no picture, names its option and saves nothing. Even
  `--slip 0` needs `--double-in`. Giving `--paper` twice is harmless.
- Mistakes are found in this order: any other bad option, `--paper` with no picture, the shape's
  mistakes, a picture that leads to the report, and one that would overwrite something else.
- Having no point at level 0 is the last of a shape's mistakes to be found. It's one even if the
  shape never moves.
- A picture replaces an existing file, unless that's the shape's, the report's or the other
  picture's. If both pictures name one new file, the run is refused, and the file is left holding the
  poster.
- `/dev/null` keeps nothing, so it can take the report and a picture.
