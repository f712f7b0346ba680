# Reviews

## 2027-01-07, after advice and `--paper`
No bug found.

### What was tried
- 6,922 random maps of up to 70 by 25 pixels, against a separate integrator and a search of every
  pixel. They had ropes from 0.1 to 100 m, instant moves, shared tempos, slips and up to four riders.
  Every verdict, gentlest pixel and line of advice agreed (1,321 advised crouches). Each poster had
  its PPM's pixels, advice never changed the map, and `--paper` changed only the colors.
- Posters in Chromium, mostly for paper: crowded, very narrow and 4000 by 4000.
- Bad, repeated and reordered options. Shapes that were cut short, doubled, in other encodings or
  with extreme numbers, and the program's own output as a shape.
- Saving through links, over the shape, to a missing folder and to a full disk.
- The ends of the ranges. The longest run was 4000 by 4000 with four riders: 36 s and 1.7 GB.
- Ropes and tempos between those that the advice checks. None was slower than the printed time.

### For the owner to decide
Here, "the example" is `shapes/rise-quickly.txt --rope 2.5 --friction 0.02`.

1. **Should the poster say that its time needs a start that's in step?** The example with
   `--double-in 20 --slip 2 --riders 2.4,2.6` advises 36.745 a minute at 0.306 m, in 20.0 s. In a
   simulation of a visitor who follows that exactly, from any point of the swing, 28% of starts
   take over 20 s, and a tenth take 32 s or more. On the 2.4 m rope and 2% slow, it's 38% and 53 s.
   README.md gives this limit, but a handout doesn't.
2. **Should the poster for paper fit a sheet?** Printed to PDF with Chromium's defaults (Letter,
   upright), it's clipped at 1112 of its 1170 units. That loses the key's last shade and the end of
   the drawing of one crouch, but none of the map. This was read from the PDF, and not from a print.
   The ticket says that the poster keeps its size.
3. **Should a second `--riders` be refused, or added?** The example with `--double-in 20 --slip 2
   --riders 2.4 --riders 2.6` drops 2.4, and advises 36.592 a minute at 0.259 m. On the 2.4 m rope
   and 2% slow, that swing dies away. Only the heading's list of ropes shows that one is missing.
4. **On paper, should a ring stand out from a bar?** In the example with `--double-in 600 --paper`,
   tongue 1's ring lies on its bar. The ring and the bar's outline have the same color, so they run
   together. On the screen the ring is orange, and easy to see.
5. **Is it all right that a piped shape isn't protected?** `cat shape | tmp/main - --rope 2.5
   --friction 0.02 --svg shape` replaces the shape with the poster, with no warning. It's refused if
   the shape is named or given by `<`, but a pipe doesn't say which file it came from.

Three gaps that the owner has already settled are still as NOTES.md says:
- A thin tongue's crouch is much deeper than its tip. For `shapes/square.txt --rope 2.5 --friction
  0.002`, tongue 2 is at 0.219 m, and at 0.135 m when zoomed in.
- A wide map can lose a tongue. The example with `--slowest 1 --fastest 100` has no tongue 4.
- 22 well-timed bobs of a rope's length are painted as too close to call.

## 2027-01-07, a second look at the same code
No bug found. This looked where the review above didn't.

### What was tried
- 300 random shapes, each written in other ways: starting at another point, with clock times and
  other units, with doubled lines, with 16 times the points, and with nearly instant moves. The 156
  with no friction were also run backward. Every report and PPM stayed the same, byte for byte. A
  shape that's repeated 2, 3 or 5 times in its file had only tongues that are multiples of that.
- Noisy recordings of up to 1,000 points, and tempos down to 0.1. For 883 reported crouches, up to
  tongue 1733, a separate integrator gave the same gain and counted the same number of passes.
- A known answer: a sine crouch has no tongue 2, even with no friction, and none is reported.
- 79 tongues that `--fastest` cut off well before their tips. Each was marked as at the side.
- 200 runs that were sent a signal to stop, and 100 races of four runs for the same files. Every
  picture was whole, though the poster and the PPM could be left from different runs.
- A shape that's replaced during the run, that arrives slowly, or that comes through a named pipe.
  Saving to hard links, pipes, standard output, a private file and odd names.
- Posters with up to 107 tongues, in Chromium, and loading them with librsvg.

### For the owner to decide
6. **Should a shape that never reaches level 0 get a warning?** The example's crouch, written as
   meters from the pivot (levels 2.5, 2.8, 2.8, 2.5, 2.5), gives tongue 1 at 0.375 m, where the
   example gives 0.035 m. Written as heights above the seat (1, 0.7, 0.7, 1, 1), it gives 0.120 m.
   Both lose tongues 2 to 4. README.md says "Level 0 is standing", so these answers follow the rule,
   but it also says "Any units will do". Only the poster's drawing shows the mistake.
7. **Should a picture be refused if it goes where the report does?** The example with `--svg
   /dev/stdout > map.svg` puts the report after the poster, so librsvg refuses the file. With `--svg
   out > out`, the report is lost. Both exit 0. `--svg -` is refused.
8. **Is a long recording quick enough?** On four cores, the default map of a sine crouch takes 3 s
   with 200 points, 24 s with 1,600 and 175 s with 16,000. All three report the same crouch.
   README.md says only that many points take longer, and nothing is printed in the meantime.
9. **Does the busiest poster have to open outside a browser?** `shapes/square.txt --rope 2.5
   --friction 0 --slowest 0.3 --fastest 2 --width 4000 --height 4000` makes one of 17 MB. It's
   well-formed and Chromium shows it, but librsvg, at its default limits, gives "Premature end of
   data". The example at 4000 by 4000 loads.

## 2027-01-07, the owner's answers
Points 1, 2, 3, 6 and 7 were faults, and are mended. Points 4, 5, 8 and 9 stay as built.
