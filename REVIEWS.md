# Reviews

## 2027-01-09, at fcc149e (after Mirror)

Three bugs, all in the page. None was found in the rules, the pars or the flipping. Each was seen on
the built site, in Chromium.

### Bugs, worst first

**1. A click on a vent can run the vent next to it.** Paste this in the Workshop, and press Play.

    #######
    #*.FV@#
    #######

Click Fan 2 in the picture, on its number "2" or a little left of its middle.

- Right: Fan 2 runs and wins, as it does by the key 2. README.md says to point at a vent to see what
  it would do, and click to run it.
- Seen: pointing there forecasts Filter 1, and the click runs it: "Filter 1 lost the ring." Two taps
  there on a phone do the same. So does a click a little high on a vent that's just below
  another. None of the fifteen has vents that touch, but made and received cabins may.

**2. After one failed save, a tab can stay unable to save, though there's room again.** Fill the
site's storage, open a cabin's link, and press Save, which rightly warns. Free the storage. In a
second tab, save another cabin. Back in the first tab, press Save again.

- Right: both cabins are in My cabins. README.md says that a change that the browser wouldn't save
  "is saved with the next one that works", and it is if the second tab saves nothing.
- Seen: every Save, and every later win in a saved cabin, gets "This browser wouldn't save the
  change" and stores nothing. That tab never lists the other's cabin, and a reload loses its own.
  The 45 stars do the same: win cabin 1 with storage full, free it, win cabin 2 in a second tab, and
  win cabin 1 again in the first. Only cabin 2's win is stored. The page does warn each time.

**3. Two quick presses of Mirror can leave the cabin mirrored.** Open "12. The cupola" or "14. Second
helpings", and press F twice, 0.15 seconds apart.

- Right: the original, at its start, as in cabin 1. The ticket says that mirroring twice gives back
  the cabin that the player began with.
- Seen: it ends at "Par 7 · Mirrored", or "Par 8 · Mirrored". The second press is dropped, though
  nothing yet shows that the page is busy. A fast double click on Mirror did the same in cabins 8,
  10 and 11. A third press goes back.

### For the owner to decide

The first four are gaps that README.md names.

- **Some cabins can't be mirrored,** though the ticket offers Mirror for every cabin. Of 208 random
  cabins that could be played, 31 were refused with "No win in 7 bursts or fewer". One that wins in
  a single burst is `######`, `#.*.@#`, `#..#.#`, `#..F.#`, `######`. Those that do open may have
  another par, as ten of the fifteen do.
- **A saved mirror image isn't recognized on the next flip.** Mirror, Save, and mirror twice more:
  Save is offered again, and adds a duplicate. Doing that over and over filled all 30 places.
- **Edit replaces an unsaved draft without asking.** Undo brings it back, but after a reload it's
  gone for good. The ticket lets this stand.
- **A hint can take longer than the ten seconds that README.md gives for its slowest case.** In this
  cabin of par 7, running Filter 2 and asking for a hint took 17 seconds on a desktop.

       ############
      #.o.#..*....#
      #.F........V#
      #.#.*.##...@#
      ##...*......#
      #..*.*......#
      #*#.......*V#
      #Vo........o#
       ############

- **Undo in the Workshop can bring back a name that was changed in the list.** Save "Tea", start
  from an empty hull, rename "Tea" to "Coffee" under My cabins, and press Undo and Save changes. It's
  "Tea" again. The Name field does show "Tea" before the save.
- **F during "Spilling breakfast…" throws the spill away.** From cabin 12, the new spill appeared
  and was then replaced by the image of cabin 12, in four tries of five.

### Tried, with no fault found

- 274 random cabins, sent by link, against a separate model written from README.md's rules: the par
  or the refusal, the image's par, the gauges after random bursts, and that mirroring twice gives
  the same drawing. The slowest check of 774 more, at the largest size, took 1.7 seconds.
- Mirroring all fifteen, and canceling the check again and again. Winning and saving an image, and
  renaming or deleting its original meanwhile. A 31st cabin. Two tabs that save and win in turn.
- One link after another, Back, a bad link, and odd names (markup, 30 and 31 emoji, blank). Indented,
  CRLF, tabbed and overfull text in the Workshop, and a stroke that ends off the grid.
- Messages against the header and the buttons, in 17 windows from 280 to 2560 pixels wide.

Not tried: other browsers, a real phone, a screen reader, and how the sounds sound.
