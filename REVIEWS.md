# Reviews

## 2027-01-07, at b32150c

**No bug was found.**

### What was tried
- 12,000 generated maps, against a separate model: forks, rings, grids, parallel lanes, shared positions and the
  largest lengths, with and without a limit. It followed every row, and checked the marks, sums and reasons, and that
  each row is as long as the rules allow. Where no lane was left out, it also checked that no cutting is better.
- Ten large maps of different shapes, most of about 80,000 lanes. Each printed within three seconds. One was also
  stepped through, searched, closed and saved on the screen.
- 90,000 random keys, clicks and resizes, down to 1 by 1, on 300 maps, with no panic. By hand: keys typed ahead or
  inside a dialog, and closings mixed with limits.
- `p` onto the map by its name, a link and a hard link, and onto a folder and a full disk. A map that's moved
  while in use, cut short, given twice, read from a pipe, or has odd names or numbers.

### For the owner to decide
Each of these keeps to the rules in NOTES.md, but could hurt a user. The worst is first.

1. **May a row rely on its number of steps to say which way it goes?** A driver who goes by the words can leave
   lanes unplowed. Before steps shared rows, the sheet named each junction on the way.
   - On this map, run 1 begins "Leave Yard on Main St to Mill", 1,000 m, and so does run 2. The first goes by Church
     and the second doesn't, but in those rows only the Step column differs: "1-2" and "1".

         junction, Yard, 0, 0
         junction, Church, 500, 50
         junction, Mill, 1000, 0
         depot, Yard
         limit, 2200
         lane, Main St, Yard, Church, 500
         lane, Main St, Church, Mill, 500
         lane, Main St, Yard, Mill, 1000
         lane, Back Ln, Mill, Yard, 1200

   - Even the steps can be the same. Remove the limit, add `junction, School, 500, -50`, and replace the 1,000 m
     lane with 500 m lanes of Main St: one from Yard to School, and two from School to Mill. The row "1-2, Leave Yard
     on Main St to Mill" then means by Church. To know that, the driver has to reason that the way by School would
     have had a lane number, and so a second row.
   - A row can pass the junction that it names. Lake Rd leads from Yard to Gate, and straight on round a one-way
     ring of 16 blocks back to Gate. The sheet says "1-17, Leave Yard on Lake Rd to Gate", and then "Turn right onto
     Mill Rd to Mill". Both fit the first arrival at Gate, and turning there misses all 6,400 m of the ring.
2. **Should a one-way ring of two junctions say "Turn around"?** With `lane, Ring Rd, Yard, Mill, 500` and
   `lane, Ring Rd, Mill, Yard, 700`, step 2 is "Turn around on Ring Rd to Yard". If those are the halves of a ring,
   that sends the driver the wrong way. README.md warns whoever writes the map.
3. **Should the runs depend this much on the order of the map's lines?** With `--limit 5750`, the sample town takes
   19,500 m in 4 runs. In 200 shuffles of its lines it took from that to 26,050 m, and up to 6 runs. The commonest
   total was 23,250 m. README.md says that runs could be shorter, but the screen and the sheet don't.
4. **Should a search ignore the dot of a Turkish İ?** "izmir" doesn't find İzmir, though "İZMIR" does.

The slow case that README.md names is real, at 26 seconds for one street that leaves a junction in 20,000
directions, but no real map is like that.

## 2027-01-07, second review, at 1d4ef1a

**One bug was found, in the picture.** None was found in the tour, the runs or the sheet.

### Bug: a one-way street is drawn with its arrow backward, or with none
**Input.** Add a bypass that leaves a straight street and rejoins it some blocks later. Put this line at the end of a
copy of maps/alder-falls.txt, and open that at 80 by 24:

    lane, Bypass, Station, Depot, 2500

**The right answer.** Main St is still one-way to the east, from Market to Square and from Square to Station. NOTES.md
says that the line for the lanes between two junctions has "an arrow if they all go one way". So both blocks should
keep the arrows that they have without the bypass, and neither should have one that points west:

    │Depot     │Market    ↑Square    │Station
    ◆──────────o────→─────o────→─────o

**What the program did.** On the first screen, Market to Square points west, and Square to Station looks two-way:

    │Depot     │Market    ↑Square    │Station
    ◆──────────o─────←────o──────────o

The list beside it says "Main St, Market → Square". The Count stage has the same picture, so a dispatcher who counts
Square's ways in and out there can't get the program's numbers. It's the same at 200 by 60. Main St's arrows are
right if the new line is the first in the file, though a map's lines can be in any order.

Two more inputs, each added to the end of the sample by itself:
- `lane, Bypass, Ferry, Farm, 2500`: the two-way River Rd between Mill and Bridge gets a `←`, and its one-way block
  from Ferry to Bridge loses its own.
- `road, Flyover, Church, Mill, 900`: both one-way blocks of Church St lose their `↓`.

### What was tried
This review looked at what the first one didn't: the explanations, the picture and a real terminal.
- 8,000 generated maps, with 281,000 steps in all seven stages, against a separate model. It checked the steps'
  numbers and reasons, the lanes that they mark, and the loops. It also checked that no cutting is better, including
  on 1,900 maps with lanes that are too far.
- Pictures of grids, bypasses and overpasses, with and without zoom, and names in Chinese, Arabic, Hindi and emoji.
- In tmux: four signals, Ctrl-C, Ctrl-Z and `fg`, pasting into and outside a dialog, and `--out` to a pipe or a device.
- Odd spellings of the options, and maps in other encodings.
- Eight more large maps, each in two orders, among them one-way grids, a long valley and one highway. Each printed
  within 2.5 seconds. On the screen, one of them kept up with a held key, with and without positions.

### For the owner to decide
Each of these keeps to the rules in NOTES.md, but could hurt a user. The worst is first.

1. **Should anything warn that the saved sheet doesn't have the closings?** In the sample, press `p`, close Orchard Ln
   and press `q`. The program ends without a word, and the sheet sends the plow down that road three times. Or close
   it, press `p`, start the program again and press `p`. The closing is forgotten, and its sheet is replaced unasked.
2. **May a junction's name stand where its neighbor's usually does?** Most names are above and to the right of their
   junction. Here "Yard" is below its `◆`, and so in that place for School, whose own name is beside it. On a crowded
   map, the +1 and -1 beside the names are hard to match with their junctions too.

       junction, Yard, 300, 100
       junction, Mill, 500, 200
       junction, Church, 100, 500
       junction, School, 300, 0
       depot, Yard
       road, Main St, Yard, Mill, 500
       road, Main St, Mill, Church, 500
       road, Main St, Church, School, 500

3. **Should a map that isn't UTF-8 be read, or its line be named?** With "Café" in Windows-1252, as a spreadsheet may
   save it, the map is refused with "it isn't UTF-8 text" and no line. README.md doesn't name an encoding.
