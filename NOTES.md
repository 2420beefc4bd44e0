# Notes

## Open questions
There are none.

## Rules that must always hold
1. The tour and every run leave from the depot and end there, and each lane begins where the last one ended.
2. The plow never drives against a lane's direction, on a closed road, or on a lane that's too far.
3. Every reachable lane that isn't too far is plowed exactly once in the tour, and with a limit, exactly once
   across the runs. That's on its first pass, and any later pass is marked as a repeat.
4. No lane is dropped silently: an open lane that isn't plowed is listed once, and has no way there and back
   or is too far. The reason that it's given is true.
5. No shorter tour would plow the same lanes.
6. Plowed and repeated lengths add up to the total: in the tour, in each run, and across the runs.
7. The screen and the printed directions describe that same tour or those same runs, with the roads that are
   closed now and the limit that's set now.
8. The counts and the trips are that tour's own: a lane has one repeat in it for each trip that uses it.
9. Closing or reopening a road affects all of its lanes, and changes nothing else on the map, nor the limit.
   Changing the limit changes nothing on the map, nor any closing.
10. No run is longer than the limit, and every run plows something.
11. A lane is too far just if the shortest drive to it, its length and the shortest drive home, on open roads,
    add up to more than the limit. A lane with no way there or back keeps that reason.
12. The tour is cut, in its order, into parts that begin and end with a step that it plows. A run is a shortest
    drive to its part, the part, and a shortest drive home. Of the cuttings that fit the limit, the one that's
    taken has the least total length, and then the fewest runs. Cuttings are compared before the runs with nothing
    to plow are dropped.
13. Every step is in exactly one row of the sheet, in order, and no row spans two runs. Joining steps into rows
    changes neither the tour, the runs nor any of their totals.
14. Each row's words alone, without its step numbers or lengths, lead along just its steps, for a driver who at a
    fork takes the lane directly to the named junction, and ends the row on first reaching that junction.
15. An arrow in the picture belongs to the line that shows there, and points its way.

## Other rules that a user would notice
- A lane is reachable if the plow can drive to it from the depot, and also get back from it.
- A road is one stretch of a street: every lane with that street's name between the same two junctions, in
  both directions. Closing it leaves the rest of the street open.
- So two ways of one street between the same junctions, such as the halves of a ring, are one road. They close
  together, and going from one to the other is "Turn around", even if the ring is one-way.
- The plow can turn around at any junction, at no cost. The tour avoids some U-turns, but needn't have the fewest.
- Printing writes a text file, or standard output. The program reaches no printer.
- Lengths and limits are whole metres from 1 to 2,147,483,647, and positions are whole numbers in any one unit.
- Names are matched exactly, and can't have commas or control characters. A map's lines can be in any order.
- A line ends with LF, CR LF or CR, in any mix.
- A map with a mistake is refused, with the line of one mistake and exit code 1.
- Two lanes may join the same junctions, and a lane may end where it begins. Each is plowed.
- The directions number the lanes of a street that have the same start and end, in the map's order, as in
  "Main St (lane 2 of 2) to Mill". That includes the two ways round a `road` that ends where it begins.
- A step that says "Go straight on" the same street joins the row above it, even at the depot, unless it has a lane
  number, just one of the two is a repeat, either is at a fork, or it ends where an earlier step of that row ended.
  Every other step begins a row. A row's lane number is its first step's.
- A step is at a fork if an open lane of the same street leaves the same junction, ends somewhere other than the step
  does, and would be given the same turn, whatever its lane number. On the first step of a tour or run, any direction
  counts. So does a lane that can't be plowed, or that ends where it begins.
- Each table's Step column is as wide as its own widest entry, and at least four.
- If no lane has a way there and back, the tour is empty and the plow stays at the depot.
- Turns are judged from straight lines between junctions. A bend of up to about 27 degrees is "straight".
- Closed roads are listed apart from the lanes with no way there and back.
- Closings, and a limit that's set by `l`, last until the program ends. The map file is never changed.
- A bad `limit` line is refused even if `--limit` overrides it.
- `l` starts with an empty answer, and ignores spaces around one. A limit is typed without commas.
- A new limit goes back to the overview of the stage that's open, but in the list of roads the selection stays.
- The notice after a closing or a new limit compares the repeated length of the totals line, which is the runs'
  if there's a limit. Its "lanes cut off" include those that are too far.
- An extra trip keeps to the lanes that remain, even where one that's too far would be a shortcut.
- A repeat before a run's part is put down to the way out, and one after it to the way home. Inside the part,
  it's a balancing trip if the tour repeats that step too, and otherwise it was cleared ahead of its turn.
- Runs are numbered after those with nothing to plow are dropped.
- `p` replaces its file without asking, but refuses to replace the map.
- `q` warns of an out-of-date sheet only if `p` has saved since the program started. A failed save doesn't count, and
  the file isn't read again. Ctrl-C and signals never warn.
- After that warning, any key but `q` acts as usual, and a later `q` checks afresh. A click isn't a key.
- A search ignores case, and whether an accent is a character of its own. It counts i, I, İ and ı as one letter.
- Space goes from the list of roads straight to the next stage.
- The Why panel grows to fit, up to about a third of the screen. A long trip's streets or a long loop's stops
  may still be cut short there, with an ellipsis.
- The picture has one line for all the lanes between two junctions. It shows those that matter most to the
  step, with an arrow if they all go one way.
- Where lines lie along each other, the one that matters more shows, and then the one that spans fewer cells,
  whatever the map's order. Slanting lines lie along each other if only rounding to cells could have parted them.
- An arrow goes in the middle of its line. If a line that lies along it shows there, it has no arrow, even where
  the rest of it shows. If the middle is only crossed, or has a junction, the arrow moves to the nearest cell where
  its line shows. A name that the step is about may cover an arrow.
