# Plow route

Builds the shortest snowplow tour that clears every lane and returns to the depot, and shows step by
step why some streets have to be driven again. Given a limit, it cuts the tour into runs that a plow
can finish.

     1 Roads   2 Reach   3 Count   4 Balance   5 Loops   6 Tour   7 Runs
    ╭ Map ─────────────────────────────────────────╮╭ Extra trips ─────────────────╮
    │  School     Church     Library    Clinic     ││Overview                      │
    │ o──────────o─────←────o════→═════o           ││1. Station → Clinic, 2,400 m  │
    │ │          ↓          ║          ↓           ││2. Farm → Market, 1,000 m     │
    │ │Depot     │-1 Market ↑Square    │Station    ││3. Mill → Orchard, 400 m      │
    │ ◆■■■■→■■■■■◉────→─────o────→─────o           ││                              │
    │ █          │          ║          ║           ││                              │
    │ ↑          ↓          ↑          ↓           ││                              │
    │ █+1 Farm   │+1 Mill   ║Bridge    ║Ferry      ││                              │
    │ ◉⢄⡀        o──────────o═════←════o           ││                              │
    │   ⠈⠑⠢⢄     │          ╎          ↓           ││                              │
    │       ↖⠒⠤⣀ │-1 Orchard↑Ridge     ╎Ramp       ││                              │
    │           ⠉o          o          o           ││                              │
    │ ══ extra trips  ■■ this trip                 ││                              │
    ╰──────────────────────────────────────────────╯╰──────────────────────────────╯
    ╭ Why ─────────────────────────────────────────────────────────────────────────╮
    │ Farm needs another way out, and Market another way in. The shortest drive    │
    │ between them adds 1,000 m, which makes 3,400 m so far. It repeats Farm Rd,   │
    │ then Main St.                                                                │
    │                                                                              │
    ╰──────────────────────────────────────────────────────────────────────────────╯
    12,750 m plowed + 3,800 m repeated = 16,550 m
    space next b back ←→ stage ↑↓ step c close l limit p print / find +- zoom q quit

## Running it

    stet build                               # writes tmp/main
    tmp/main                                 # a sample town
    tmp/main maps/alder-falls.txt            # a map file
    tmp/main maps/alder-falls.txt --print    # just the directions, on standard output
    tmp/main --limit 5750                    # runs of at most 5,750 m, whatever the map's limit

It's made for a terminal of 80 by 24 or larger. The seven stages are the **roads**, the lanes out of
**reach**, the **count** of ways in and out, the trips that **balance** them, the **loops** to splice,
the **tour**, and the **runs** that it's cut into.

| Key | What it does |
|-|-|
| Space, `b` | The next step and the one before, through all the stages |
| ← → or `1` to `7` | Choose a stage |
| ↑ ↓, Page Up, Page Down, Home, End | Choose a step |
| `c` | Close or reopen the selected road. In another stage, it first goes to the list of roads |
| `l` | Ask for a new limit. Enter plans again, an empty answer removes the limit, and Escape cancels |
| `p` | Save the directions in plow-directions.txt, or in the file that `--out` names |
| `/`, `n` | Find a line in the list, and then the next one |
| `+`, `-` | Zoom in on the current step, and out |
| `q` | Quit. If the closed roads or the limit differ from those that `p` last saved, it warns first, and a second `q` quits without saving |

In the picture, a bypass along a straight street can be hidden until it's selected. Where lines that matter
equally to the step lie along each other, the shorter one shows, with its own arrow or none.

A county of 80,000 lanes takes about two seconds to plan, and as long again at each closing. One
that needs long extra trips takes more: six seconds if all its one-way streets lead north or east.
A limit of 100,000 m adds a fraction of a second. A contrived county whose 40,000 runs have 16 million
steps also plans in about a second, but takes six and 2.6 GB to print if each step needs its own row.
If they go along one straight street, it takes 1.5 seconds and 0.5 GB.

## The sheet

Steps that go straight on along one street share a row. The screen goes one lane at a time.

    Step    Plowed  Repeated    So far  Direction
     1-3   1,200 m             1,200 m  Leave Yard on Main St to Mill
     4-6   1,200 m             2,400 m  Turn around on Main St to Yard
           2,400 m       0 m   2,400 m  Stop at Yard

"Go straight on" begins a row only where the driver would otherwise miss something: where plowing starts
or stops, where a lane has a number such as "(lane 2 of 2)", at a fork and just after it, or where a ring
comes back to a junction that the row has already reached.

The words are enough to drive by, with no counting of steps. At a fork, take the lane that leads directly to
the junction that the row names. A row ends the first time that it reaches that junction.

## Runs

The limit is the most metres that one run may drive. A lane is **too far** if the shortest drive to it,
its own length and the shortest drive home add up to more. It's listed with what it needs, and never driven.

The tour of the other lanes is cut, in its order, into parts. A run takes a shortest drive to its part,
follows it, and takes a shortest drive home. Of the cuttings that fit the limit, the program takes one with
the least total length, and then the fewest runs. **Runs planned another way could be shorter,** since
these keep to the order of one tour.

One plow drives the runs in order with its blade down, so a lane is plowed on its first pass, even on the
way out or home. A run that this leaves with nothing to plow is dropped. The sheet has a table for each run.

## A map file

A map is UTF-8 text, with or without a byte order mark. One that isn't is refused, with the line of its first
bad byte, even in a comment.

    # A junction's position, east and then north, is optional.
    junction, Yard, 0, 0
    junction, Mill, 900, 200
    depot, Yard

    # The most metres that one run may drive. This line is optional.
    limit, 2500

    # STREET, FROM, TO, METRES. A lane goes one way, and a road has a lane each way.
    road, Main St, Yard, Mill, 1000
    lane, Back Ln, Yard, Mill, 1500

Give positions for all the junctions or for none. Without them the program makes up its own picture,
and the directions don't say left or right.

Give a ring a third junction. With only two, its halves count as one road, so they close together, and
going from one to the other is called "Turn around".

## How far to trust it

The proofs and checks below are about the plan, which is the tour and its runs, and about how it's divided
into rows and lists. They don't cover reading the map file, or the words and pictures that show the plan.

**Proved,** for any map that's accepted:
- Each lane that the tour drives is plowed exactly once, on the first pass. Every later pass is a repeat.
- The plowed and repeated lengths are the sums of those passes, and add up to the total.
- The same goes for the runs, taken in order: each lane that they drive is plowed once, on its first pass
  in any of them. Each run plows something, its lengths are the sums of its passes, and the totals are the
  sums of the runs'.
- Each step of a tour or a run is in exactly one row, in order. A row stays on one street, and is all plowed
  or all repeated. It has no turn inside it, and no two of its steps end at the same junction. A step at a fork
  has a row to itself. A fork is a choice of junctions by the same street and turn, and judging turns is only tested.
- A road has all the lanes of its street between its two junctions, either way, and no others.
- Closing or reopening the selected road plans again, and changes nothing else on the map: not the
  depot, a junction, a lane, another road or the limit. Stepping, searching and zooming leave the plan alone.
- A new limit plans again and changes nothing else on the map, not even a closing. One that's refused leaves
  the plan alone.
- The screen's lists leave out nothing in the current plan. They have each road, each unbalanced junction and
  each open lane that can't be plowed once, and the extra trips, the tour and the runs in order. Each step of
  the tour is in one of the listed loops. The selection is always in the list that's open.

**Checked every time a tour is planned,** by checks that are proved to be enough. A tour that failed
one would be reported as a bug, and never shown.
- It starts and ends at the depot, and never jumps, drives against a lane or uses a closed road.
- It drives every lane that has a way there and back, within the limit if there is one. Each other open
  lane is listed once, and its reason is true: no way there, no way back, no way there or back, or too far,
  with exactly the metres that it needs.
- No tour that drives just the same lanes is shorter. This says nothing about the runs.
- Each junction's ways in and out are those of the lanes that are plowed.
- Each extra trip can be driven. One leaves a junction for each way out that it lacks, and one arrives
  for each way in that it lacks.
- A lane has one repeat for each trip that uses it, so every repeat has a trip to explain it. The trips
  add up to the repeated length.
- Each run starts and ends at the depot, can be driven on open lanes, and is no longer than the limit.
- With a limit, every open lane is either plowed exactly once across the runs, or listed once.

**Only tested:**
- That a tour which passes those checks is always found: against a slow model on small maps, and on one
  of about 80,000 lanes.
- That the map which is read is the one in the file, and the limit the one that was typed.
- That each trip is the shortest drive between its ends on the tour's lanes, and that the loops are small
  rings which join into the tour one at a time.
- That runs which pass the checks are always found, that each follows its part of the tour with a shortest
  drive out and home, and that no other cutting is better. On small maps, a test tries every cutting.
- That turns are judged rightly, and that each row of the sheet is as long as it can be. Also that each
  row's printed words alone lead a driver along just its steps.
- Which key does what, and all that's drawn, explained or printed. On generated map files, a test
  closes and reopens roads and changes the limit by key. After each change it follows the saved sheet
  turn by turn, and compares the screen's lists with it.
- That each arrow belongs to the line that shows there, on generated lines that cross or lie along each other.
- That `q` warns just if the saved file is out of date, on generated keys.
