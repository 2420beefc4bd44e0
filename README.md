# Plow route

This program is for a county dispatcher who wants to know why a snowplow spends so long on roads that are
already clear. It reads a map, builds the shortest tour that plows every lane it can and returns to the
depot, and shows step by step why some streets have to be driven again. You can close a road, limit how far
the plow drives at a time, and save turn-by-turn directions for the driver.

## From a map to its directions

The file maps/hamlet.txt describes a small place. A `road` has a lane each way, and a `lane` goes one way.

    # junction, NAME, EAST, NORTH
    junction, Yard, 0, 0
    junction, Church, 400, 0
    junction, Mill, 1000, 0
    junction, Farm, 400, 300
    depot, Yard

    # road or lane, STREET, FROM, TO, METRES
    road, Main St, Yard, Church, 400
    road, Main St, Church, Mill, 600
    lane, Hill Rd, Yard, Farm, 500
    lane, Farm Ln, Farm, Church, 300

Build the program with Stet, and ask it for the directions:

    stet build
    tmp/main maps/hamlet.txt --print

It writes this sheet to standard output:

    Plow route from Yard
    2,800 m plowed + 400 m repeated = 3,200 m

    Step    Plowed  Repeated    So far  Direction
     1-2   1,000 m             1,000 m  Leave Yard on Main St to Mill
     3-4   1,000 m             2,000 m  Turn around on Main St to Yard
       5     500 m             2,500 m  Turn right onto Hill Rd to Farm
       6     300 m             2,800 m  Turn right onto Farm Ln to Church
       7               400 m   3,200 m  Turn right onto Main St to Yard [REPEAT]
           2,800 m     400 m   3,200 m  Stop at Yard

Each step is one lane, and steps that go straight on along one street usually share a row. A driver needn't
count them, since the words are enough. At a fork, take the lane that leads directly to the junction that the
row names. A row ends the first time that it reaches that junction.

## Seeing why a lane is repeated

Leave out `--print` to open the screen, in a terminal of 80 by 24 or larger. If you leave out the map too, it
shows a larger sample town, maps/alder-falls.txt.

    tmp/main maps/hamlet.txt

The screen has seven stages: the **roads**, the lanes out of **reach**, the **count** of ways in and out of each
junction, the extra trips that **balance** them, the **loops** to splice, the **tour**, and the **runs** that
it's cut into. Space steps through them, and goes along the tour and the runs one lane at a time. Press `4` and
then ↓ to see why step 7 above is a repeat:

     1 Roads   2 Reach   3 Count   4 Balance   5 Loops   6 Tour   7 Runs
    ╭ Map ─────────────────────────────────────────╮╭ Extra trips ─────────────────╮
    │               Farm                           ││Overview                      │
    │             ⢠o                               ││1. Church → Yard, 400 m       │
    │            ⡰⠁│                               ││                              │
    │           ⡜  │                               ││                              │
    │         ⢀⠎   │                               ││                              │
    │        ⡠⠃    │                               ││                              │
    │       ↗⠁     ↓                               ││                              │
    │     ⢀⠎       │                               ││                              │
    │    ⢠⠃        │                               ││                              │
    │   ⡰⠁         │                               ││                              │
    │ ⢀-1 Yard     │+1 Church           Mill       ││                              │
    │ ◆■■■■■■←■■■■■◉───────────────────o           ││                              │
    │ ══ extra trips  ■■ this trip                 ││                              │
    ╰──────────────────────────────────────────────╯╰──────────────────────────────╯
    ╭ Why ─────────────────────────────────────────────────────────────────────────╮
    │ Church needs another way out, and Yard another way in. The shortest drive    │
    │ between them adds 400 m, which makes 400 m so far. It repeats Main St.       │
    │                                                                              │
    │                                                                              │
    ╰──────────────────────────────────────────────────────────────────────────────╯
    2,800 m plowed + 400 m repeated = 3,200 m
    space next b back ←→ stage ↑↓ step c close l limit p print / find +- zoom q quit

## Closing a road and saving the directions

Suppose that Hill Rd is blocked.

1. Press `1` for the list of roads, and ↓ twice to select Hill Rd.
2. Press `c` to close it. The program plans again, and says "Closed. Repeated: 400 m → 0 m. Lanes cut off: 0 → 1."
3. Press `2` to see which lane is cut off. The list says "Farm Ln: no way there".
4. Press `p` to save the directions, and `q` to quit.

The program doesn't use a printer itself. It leaves this sheet in plow-directions.txt for you to print:

    Plow route from Yard
    2,000 m plowed + 0 m repeated = 2,000 m

    Step    Plowed  Repeated    So far  Direction
     1-2   1,000 m             1,000 m  Leave Yard on Main St to Mill
     3-4   1,000 m             2,000 m  Turn around on Main St to Yard
           2,000 m       0 m   2,000 m  Stop at Yard

    Closed roads
      Hill Rd between Yard and Farm

    Lanes that can't be plowed
      Farm Ln from Farm to Church, 300 m: no way there

The program never changes the map file, so it forgets your closings, and any limit that you typed, when it ends.

## The keys

| Key | What it does |
|-|-|
| Space, `b` | Go to the next step or the one before, through all the stages. |
| ← → or `1` to `7` | Choose a stage. |
| ↑ ↓, Page Up, Page Down, Home, End | Choose a step. |
| `c` | Close or reopen the selected road. In another stage, it first goes to the list of roads. |
| `l` | Ask for a new limit. Enter plans again, an empty answer removes the limit, and Escape cancels. |
| `p` | Save the directions in plow-directions.txt, or in the file that `--out` names. It replaces that file without asking, but refuses to replace the map. |
| `/`, `n` | Find a line in the list, and then the next one. |
| `+`, `-` | Zoom in on the current step, and out. |
| `q` | Quit. If the closed roads or the limit differ from those that `p` last saved, it warns first, and a second `q` quits without saving. |

## Cutting the tour into runs

If a plow can't finish the tour in one go, set a limit, which is the most metres that one run from the depot and
back may drive. Press `l`, add a line such as `limit, 2000` to the map, or pass `--limit`, which overrides that
line. This gives a sheet with two runs, each in its own table:

    tmp/main maps/hamlet.txt --limit 2000 --print

The tour is cut, in its order, into parts. A run takes a shortest drive to its part, follows it, and takes a
shortest drive home. Of the cuttings that fit the limit, the program takes one with the least total length, and
then the fewest runs.

One plow drives the runs in order with its blade down, so a lane is plowed on its first pass, even on the way
out or home. A run that this leaves with nothing to plow is dropped.

A lane is **too far** if the shortest drive to it, its own length and the shortest drive home add up to more than
the limit. It's listed with what it needs, and never driven.

## Writing your own map

- A map is UTF-8 text, with or without a byte order mark. Its lines can be in any order, and one that begins
  with `#` is a comment.
- Names have to match exactly, and can't have commas or control characters.
- Lengths and limits are whole metres, from 1 to 2,147,483,647, and are written without commas.
- Positions are whole numbers in any one unit. Give them for all the junctions or for none. Without them the
  program makes up its own picture, and the directions don't say left or right.
- All the lanes of one street between the same two junctions, in either direction, are one road. They close
  together, and the rest of the street stays open. So give a ring a third junction. With only two, its halves are
  one road, and going from one to the other is called "Turn around", even if the ring is one-way.

A map with a mistake is refused, with the line of one mistake and exit code 1.

## Limits to know about

- **Runs planned another way could be shorter,** since these keep to the order of one tour. That order, and so
  the runs' total, can change with the order of the map's lines.
- The program assumes that the plow can turn around at any junction, at no cost. The tour avoids some U-turns,
  but needn't have the fewest.
- In the picture, a bypass along a straight street can be hidden, or have no arrow, until it's selected.
- A county of 80,000 lanes takes about two seconds to plan, and as long again at each closing or new limit. One
  that needs long extra trips takes several times that. A sheet with millions of rows takes seconds and
  gigabytes of memory to write.

## How far to trust it

The proofs and checks are about the plan, which is the tour and its runs, and about how it's divided into rows
and lists. Reading the map file, and the words and pictures that show the plan, are only tested.

### What's proved

The compiler proves these for any map that's accepted.

- **Plowing.** Each lane that the tour drives is plowed once, on its first pass, and every later pass is a
  repeat. The same goes for the runs, taken in order, and each run plows something.
- **Lengths.** In the tour and in each run, the plowed and repeated lengths are the sums of those passes, and add
  up to the total. With a limit, the overall totals are the sums of the runs'.
- **Rows.** Each step is in exactly one row, in order. A row stays on one street, has no turn inside it, and is
  all plowed or all repeated. No two of its steps end at the same junction.
- **Forks.** A step has a row to itself if an open lane with the same street and turn leads to another junction.
  Here and in the rule on rows, judging the turns is only tested.
- **Roads.** A road has all the lanes of its street between its two junctions, either way, and no others.
- **Changes.** Closing or reopening the selected road, or setting a limit, plans again and changes nothing else
  on the map. So a closing keeps the limit, and a new limit keeps the closings. A limit that's refused leaves the
  plan alone, and so do stepping, searching and zooming.
- **Lists.** The screen's lists have each road, each unbalanced junction and each open lane that can't be plowed
  once. They have the extra trips, the tour and the runs in order, and each step of the tour is in one of the
  listed loops. The selection is always in the list that's open.

### What's checked at each plan

The program checks these every time it plans, and the checks are proved to be enough. A plan that failed one
would be reported as a bug, and never shown.

- **The tour can be driven.** It starts and ends at the depot, and never jumps, drives against a lane or uses a
  closed road. The same goes for each run, which is also no longer than the limit.
- **No lane is missed.** The tour plows every lane that has a way there and back, within the limit if there is
  one, and so do the runs between them.
- **The reasons are true.** Each other open lane is listed once, as having no way there, no way back or neither,
  or as too far, with exactly the metres that it needs.
- **The tour is the shortest** that drives just those lanes. This says nothing about the runs.
- **The trips balance the junctions.** A junction's ways in and out are those of the lanes that are plowed. One
  trip leaves it for each way out that it lacks, one arrives for each way in that it lacks, and each can be driven.
- **The trips explain the tour's repeats.** A lane has one repeat for each trip that uses it, and the trips add
  up to the repeated length.

### What's only tested

- **Finding a plan.** A tour and runs that pass the checks are always found. Tests compare them with a slow model
  on small maps, and follow the sheets for a map of about 80,000 lanes.
- **Reading.** The map that's read is the one in the file, and the limit is the one that was typed.
- **Trips and loops.** Each trip is the shortest drive between its ends on the tour's lanes. The loops are small
  rings, which join into the tour one at a time.
- **Cutting.** Each run follows its part of the tour with a shortest drive out and home, and no other cutting is
  better. On small maps, a test tries every cutting.
- **The sheet's words.** Turns are judged rightly, each row is as long as it can be, and its words alone lead a
  driver along just its steps.
- **The screen.** Tests cover which key does what, and what's drawn, explained or saved. On generated maps, one
  changes the closings and the limit by key, follows the saved sheet, and compares the screen's lists with it.
- **Arrows.** Each belongs to the line that shows there, on generated lines that cross or lie along each other.
- **Quitting.** On generated keys, `q` warns just if the saved file is out of date.

To check all this, run `stet prove --thorough` and then `stet test --thorough --scripts`. NOTES.md has the finer
rules, and AGENTS.md is a guide to the code.
