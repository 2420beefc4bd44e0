# Notes

## Rules that must always hold
1. The tour and every run leave from the depot and end there, and each lane begins where the last one ended.
2. The plow never drives against a lane's direction, on a closed road, or on a lane that's too far.
3. Every lane that has a way there and back, and isn't too far, is plowed exactly once in the tour, and with a
   limit, exactly once across the runs. That's on its first pass, and any later pass is marked as a repeat.
4. Every other open lane is listed once, with its true reason. A lane is too far just if the shortest drive to it,
   its length and the shortest drive home, on open roads, add up to more than the limit. One with no way there or
   back keeps that reason.
5. No shorter tour would plow the same lanes.
6. Plowed and repeated lengths add up to the total: in the tour, in each run, and across the runs.
7. The screen and the sheet describe that same tour or those same runs, with the roads that are closed now and
   the limit that's set now.
8. The counts and the trips are that tour's own: a lane has one repeat in it for each trip that uses it.
9. Closing or reopening a road affects all of its lanes, and changes nothing else on the map, nor the limit.
   Changing the limit changes nothing on the map, nor any closing.
10. No run is longer than the limit, and every run plows something.
11. The tour is cut, in its order, into parts that begin and end with a step that it plows. A run is a shortest
    drive to its part, the part, and a shortest drive home. Of the cuttings that fit the limit, the one that's
    taken has the least total length, and then the fewest runs. Only then are the runs with nothing to plow
    dropped, and the rest numbered.
12. Every step is in exactly one row of the sheet, in order, and no row spans two runs. The rows' lengths add up
    to those of their tour or run.
13. Each row's words alone, without its step numbers or lengths, lead along just its steps, for a driver who at a
    fork takes the lane directly to the named junction, and ends the row on first reaching that junction.
14. An arrow in the picture belongs to the line that shows there, and points its way.

## Other rules that a user would notice

### The map
- A line ends with LF, CR LF or CR, in any mix.
- A map that isn't UTF-8 is refused with the line of its first bad byte, even in a comment.
- A bad `limit` line is refused even if `--limit` overrides it.
- Two lanes may join the same junctions, and a lane may end where it begins. Each is plowed.

### The tour and the runs
- If no lane has a way there and back, the tour is empty and the plow stays at the depot.
- An extra trip keeps to the lanes that remain, even where one that's too far would be a shortcut.
- A repeat before a run's part is put down to the way out, and one after it to the way home. Inside the part,
  it's a balancing trip if the tour repeats that step too, and otherwise it was cleared ahead of its turn.

### The sheet
- Turns are judged from straight lines between junctions. A bend of up to about 27 degrees is "straight".
- The lanes of a street that have the same start and end are numbered in the map's order, as in "Main St (lane 2
  of 2) to Mill". That includes the two ways round a `road` that ends where it begins. A row's lane number is its
  first step's.
- A step joins the row above it just if it says "Go straight on" the same street, even at the depot, and none of
  these is so:
  - It has a lane number.
  - Just one of the two is a repeat.
  - It ends where an earlier step of that row ended.
  - It or the step before it is at a fork. That is, an open lane of the same street leaves the same junction, ends
    somewhere else, and would be given the same turn. That lane counts even if it has a number, can't be plowed or
    ends where it begins. On the first step of a tour or a run, any direction counts.
- Each table's Step column is as wide as its own widest entry, and at least four.

### The keys
- Space goes from the list of roads straight to the next stage.
- A search ignores case, and whether an accent is a character of its own. It counts i, I, İ and ı as one letter.
- `l` starts with an empty answer, and ignores spaces around one. A new limit goes back to the overview of the
  stage that's open, but in the list of roads the selection stays.
- The notice after a closing or a new limit compares the repeated length of the totals line, which is the runs'
  if there's a limit. Its "lanes cut off" are those of the Reach stage, which has the lanes that are too far, but
  not the closed ones.
- `q` warns of an out-of-date sheet only if `p` has saved since the program started. A failed save doesn't count,
  and the file isn't read again. After the warning, any key but `q` acts as usual, and a later `q` checks afresh.
  A click isn't a key. Ctrl-C and signals never warn.

### The screen
- The Why panel grows to fit, up to about a third of the screen. A long trip's streets or a long loop's stops
  may still be cut short there, with an ellipsis.
- The picture has one line for all the lanes between two junctions, which shows those that matter most to the
  step. Where lines lie along each other, the one that matters more shows, and then the one that spans fewer cells,
  whatever the map's order. Slanting lines lie along each other if only rounding to cells could have parted them.
  A line has an arrow in its middle if the lanes that it shows all go one way, with these exceptions:
  - If a line that lies along it shows there, it has no arrow, even where the rest of it shows.
  - If the middle is only crossed, or has a junction, the arrow moves to the nearest cell where its line shows.
  - A name that the step is about may cover an arrow.
