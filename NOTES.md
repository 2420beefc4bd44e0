# Notes

## Open questions
- **What is a "reachable" lane?** It's taken to be one that the plow can drive to from the depot and
  also get back from. A lane that leads into a trap is left out, since the tour has to end at the depot.
- **What does "close a road" close?** It's taken to be one stretch of a street: every lane with that
  street's name between the same two junctions, in both directions. The rest of the street stays open.
- **Where does "print" go?** The program reaches no printer. It writes a text file, or standard output.

## Rules that must always hold
1. The plow leaves from the depot and ends there, and each lane begins where the last one ended.
2. The plow never drives against a lane's direction, or on a closed road.
3. Every lane with a way there and back is plowed exactly once. Any later pass is marked as a repeat.
4. No lane is dropped silently: an open lane that isn't plowed is listed, and has no way there and back.
5. No shorter tour would plow the same lanes.
6. Plowed and repeated lengths add up to the total.
7. The screen and the printed directions describe that same tour, with the roads that are closed now.
