# Notes

## Open questions
- **Is the rope measured to the seat, or to the rider?** The spec gives no rider's height, so the rope
  is taken to reach the standing rider's center of mass, and a crouch makes it longer.
- **What is the friction?** It's taken to be a drag in proportion to speed, given per second.
- **What is one region?** It's taken to be one tongue: all the growing pixels at which the swing makes
  the same number of passes per crouch. Some shapes pinch a tongue into islands, and a thin tongue
  can break into specks. Those count as one region, with one reported crouch. The alternative is a
  crouch for each island.
- **How close is too close to call?** It's taken to mean that a pixel's center and corners disagree,
  or that rounding could change the answer. So a reported crouch is deeper than the exact tip of its
  tongue, and much deeper if the tongue is thin. For shapes/square.txt with rope 2.5 and friction
  0.002, tongue 2 is reported at 0.219 m, and zooming in finds 0.135 m. The alternative is to call
  each pixel by its center alone, which gives gentler crouches and almost no white.
- **Should a tongue that's thinner than half a pixel always show?** It can slip between a pixel's
  center and corners, so its white tail is dashed. Such a pixel is painted as not growing, which is
  true of its own tempo and depth. On the default map of that shape and rope, it happens to about 140
  pixels with no friction, and 1 with friction 0.02. The alternative is to search inside pixels.
- **May one crouch be dozens of bobs?** It's taken to be a few moves. If a shape multiplies the swing
  by billions in one cycle, as 22 well-timed bobs of a rope's length do, the allowance for rounding
  paints it as too close to call, though it plainly grows. Calling it would need a tighter allowance.

## Rules that must always hold
1. With no crouching, the swing is never shown gaining height.
2. A pixel is only painted as growing if a swing pumped at that tempo and depth really would grow,
   and only as not growing if it wouldn't.
3. A pixel that's too close to the boundary to call has a color that no other pixel has.
4. Each reported crouch is an actual pixel of its region, and none in that region is shallower.
5. Every region in the picture is reported, once.

## Other rules
- A pixel with no crouching is painted as not growing, even where a tongue's tip touches it.
- A tongue with only too-close pixels has no region, and isn't reported.
- The allowance for rounding grows with the square of the test motions' size, and of how far
  crouching against the swing shrinks them. So a shape that multiplies the swing by many millions
  within one cycle, or pumps it far up and back down, can be left as too close to call.
- Of a tongue's equally shallow pixels, the one that gains most is reported.
- A reported crouch at the map's slowest or fastest tempo is marked, as its tongue may go on past it.
- Tempos are whole thousandths of a crouch a minute, and depths are whole micrometers. In a very
  narrow range, neighboring pixels can share one.
- Gain is the factor on the swing's angle, and not on its height or energy.
- The tongues' hues repeat after five.
- On a crowded poster, a ring goes without its number if there's no clear place for it.
- A picture replaces an existing file, but not the shape's file, even one given by `< file`, or the
  same run's other picture. Such a run is refused before it changes any existing file. If both
  pictures name one new file, it's left holding the poster.
