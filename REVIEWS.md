# Reviews

## 2027-01-07, at b32150c

**No bug was found.**

### What was tried
- 12,000 generated maps, against a separate model: forks, rings, grids, parallel lanes, shared positions and the
  largest lengths, with and without a limit. It followed every row, and checked the marks, sums and reasons, and that
  each row is as long as the rules allow. Where no lane was left out, it also checked that no cutting is better.
- Ten large maps of different shapes, most of about 80,000 lanes. Each printed within three seconds. One was also
  stepped through, searched, closed and saved on the screen.
- 90,000 random keys, clicks and resizes, down to 1 by 1, on 300 maps, with no panic. By hand: keys typed ahead or
  inside a dialog, and closings mixed with limits.
- `p` onto the map by its name, a link and a hard link, and onto a folder and a full disk. A map that's moved
  while in use, cut short, given twice, read from a pipe, or has odd names or numbers.

### For the owner to decide
Each of these keeps to the rules in NOTES.md, but could hurt a user. The worst is first.

1. **May a row rely on its number of steps to say which way it goes?** A driver who goes by the words can leave
   lanes unplowed. Before steps shared rows, the sheet named each junction on the way.
   - On this map, run 1 begins "Leave Yard on Main St to Mill", 1,000 m, and so does run 2. The first goes by Church
     and the second doesn't, but in those rows only the Step column differs: "1-2" and "1".

         junction, Yard, 0, 0
         junction, Church, 500, 50
         junction, Mill, 1000, 0
         depot, Yard
         limit, 2200
         lane, Main St, Yard, Church, 500
         lane, Main St, Church, Mill, 500
         lane, Main St, Yard, Mill, 1000
         lane, Back Ln, Mill, Yard, 1200

   - Even the steps can be the same. Remove the limit, add `junction, School, 500, -50`, and replace the 1,000 m
     lane with 500 m lanes of Main St: one from Yard to School, and two from School to Mill. The row "1-2, Leave Yard
     on Main St to Mill" then means by Church. To know that, the driver has to reason that the way by School would
     have had a lane number, and so a second row.
   - A row can pass the junction that it names. Lake Rd leads from Yard to Gate, and straight on round a one-way
     ring of 16 blocks back to Gate. The sheet says "1-17, Leave Yard on Lake Rd to Gate", and then "Turn right onto
     Mill Rd to Mill". Both fit the first arrival at Gate, and turning there misses all 6,400 m of the ring.
2. **Should a one-way ring of two junctions say "Turn around"?** With `lane, Ring Rd, Yard, Mill, 500` and
   `lane, Ring Rd, Mill, Yard, 700`, step 2 is "Turn around on Ring Rd to Yard". If those are the halves of a ring,
   that sends the driver the wrong way. README.md warns whoever writes the map.
3. **Should the runs depend this much on the order of the map's lines?** With `--limit 5750`, the sample town takes
   19,500 m in 4 runs. In 200 shuffles of its lines it took from that to 26,050 m, and up to 6 runs. The commonest
   total was 23,250 m. README.md says that runs could be shorter, but the screen and the sheet don't.
4. **Should a search ignore the dot of a Turkish İ?** "izmir" doesn't find İzmir, though "İZMIR" does.

The slow case that README.md names is real, at 26 seconds for one street that leaves a junction in 20,000
directions, but no real map is like that.
