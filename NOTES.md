# Notes

## Open questions
- **What is a "reachable" lane?** It's taken to be one that the plow can drive to from the depot and
  also get back from. A lane that leads into a trap is left out, since the tour has to end at the depot.
- **What does "close a road" close?** It's taken to be one stretch of a street: every lane with that
  street's name between the same two junctions, in both directions. The rest of the street stays open.
- **Can one street join two junctions by two different ways?** A map can't say so. The two halves of a ring,
  or a street and a crescent of the same name, are taken as one road: they close together, and going from
  one to the other is "Turn around", even if the ring is one-way. A junction partway along one avoids that.
  The alternative is a way to name each road in the map file.
- **Can the plow turn around at any junction?** It's taken that it can, at no cost. The tour avoids some
  U-turns, but doesn't have the fewest: on a large grid they're about one step in ten. Forbidding them or
  giving them a cost could make the tour longer.
- **Where does "print" go?** The program reaches no printer. It writes a text file, or standard output.

## Rules that must always hold
1. The plow leaves from the depot and ends there, and each lane begins where the last one ended.
2. The plow never drives against a lane's direction, or on a closed road.
3. Every lane with a way there and back is plowed exactly once. Any later pass is marked as a repeat.
4. No lane is dropped silently: an open lane that isn't plowed is listed once, and has no way there and back.
   The reason that it's given is true.
5. No shorter tour would plow the same lanes.
6. Plowed and repeated lengths add up to the total.
7. The screen and the printed directions describe that same tour, with the roads that are closed now.
8. The counts and the trips are that tour's own: a lane has one repeat for each trip that uses it.
9. Closing or reopening a road affects all of its lanes, and changes nothing else on the map.

## Other rules that a user would notice
- Lengths are whole metres from 1 to 2,147,483,647, and positions are whole numbers in any one unit.
- Names are matched exactly, and can't have commas or control characters. A map's lines can be in any order.
- A line ends with LF, CR LF or CR, in any mix.
- A map with a mistake is refused, with the line of one mistake and exit code 1.
- Two lanes may join the same junctions, and a lane may end where it begins. Each is plowed.
- The directions number the lanes of a street that have the same start and end, in the map's order, as in
  "Main St (lane 2 of 2) to Mill". That includes the two ways round a `road` that ends where it begins.
- If no lane has a way there and back, the tour is empty and the plow stays at the depot.
- Turns are judged from straight lines between junctions. A bend of up to about 27 degrees is "straight".
- Closed roads are listed apart from the lanes with no way there and back.
- Closings last until the program ends. The map file is never changed.
- `p` replaces its file without asking, but refuses to replace the map.
- A search ignores case, and whether an accent is a character of its own.
- Space goes from the list of roads straight to the next stage.
- The Why panel grows to fit, up to about a third of the screen. A long trip's streets or a long loop's stops
  may still be cut short there, with an ellipsis.
- The picture has one line for all the lanes between two junctions. It shows those that matter most to the
  step, with an arrow if they all go one way.
