# Reviews

The five bugs in these two reviews have since been fixed. The owner left their other points as the
game plays.

## 2027-01-09, at fcc149e (after Mirror)

Three bugs, all in the page. None was found in the rules, the pars or the flipping. Each was seen on
the built site, in Chromium.

### Bugs, worst first

**1. A click on a vent can run the vent next to it.** Paste this in the Workshop, and press Play.

    #######
    #*.FV@#
    #######

Click Fan 2 in the picture, on its number "2" or a little left of its middle.

- Right: Fan 2 runs and wins, as it does by the key 2. README.md says to point at a vent to see what
  it would do, and click to run it.
- Seen: pointing there forecasts Filter 1, and the click runs it: "Filter 1 lost the ring." Two taps
  there on a phone do the same. So does a click a little high on a vent that's just below
  another. None of the fifteen has vents that touch, but made and received cabins may.

**2. After one failed save, a tab can stay unable to save, though there's room again.** Fill the
site's storage, open a cabin's link, and press Save, which rightly warns. Free the storage. In a
second tab, save another cabin. Back in the first tab, press Save again.

- Right: both cabins are in My cabins. README.md says that a change that the browser wouldn't save
  "is saved with the next one that works", and it is if the second tab saves nothing.
- Seen: every Save, and every later win in a saved cabin, gets "This browser wouldn't save the
  change" and stores nothing. That tab never lists the other's cabin, and a reload loses its own.
  The 45 stars do the same: win cabin 1 with storage full, free it, win cabin 2 in a second tab, and
  win cabin 1 again in the first. Only cabin 2's win is stored. The page does warn each time.

**3. Two quick presses of Mirror can leave the cabin mirrored.** Open "12. The cupola" or "14. Second
helpings", and press F twice, 0.15 seconds apart.

- Right: the original, at its start, as in cabin 1. The ticket says that mirroring twice gives back
  the cabin that the player began with.
- Seen: it ends at "Par 7 · Mirrored", or "Par 8 · Mirrored". The second press is dropped, though
  nothing yet shows that the page is busy. A fast double click on Mirror did the same in cabins 8,
  10 and 11. A third press goes back.

### For the owner to decide

The first four are gaps that README.md names.

- **Some cabins can't be mirrored,** though the ticket offers Mirror for every cabin. Of 208 random
  cabins that could be played, 31 were refused with "No win in 7 bursts or fewer". One that wins in
  a single burst is `######`, `#.*.@#`, `#..#.#`, `#..F.#`, `######`. Those that do open may have
  another par, as ten of the fifteen do.
- **A saved mirror image isn't recognized on the next flip.** Mirror, Save, and mirror twice more:
  Save is offered again, and adds a duplicate. Doing that over and over filled all 30 places.
- **Edit replaces an unsaved draft without asking.** Undo brings it back, but after a reload it's
  gone for good. The ticket lets this stand.
- **A hint can take longer than the ten seconds that README.md gives for its slowest case.** In this
  cabin of par 7, running Filter 2 and asking for a hint took 17 seconds on a desktop.

       ############
      #.o.#..*....#
      #.F........V#
      #.#.*.##...@#
      ##...*......#
      #..*.*......#
      #*#.......*V#
      #Vo........o#
       ############

- **Undo in the Workshop can bring back a name that was changed in the list.** Save "Tea", start
  from an empty hull, rename "Tea" to "Coffee" under My cabins, and press Undo and Save changes. It's
  "Tea" again. The Name field does show "Tea" before the save.
- **F during "Spilling breakfast…" throws the spill away.** From cabin 12, the new spill appeared
  and was then replaced by the image of cabin 12, in four tries of five.

### Tried, with no fault found

- 274 random cabins, sent by link, against a separate model written from README.md's rules: the par
  or the refusal, the image's par, the gauges after random bursts, and that mirroring twice gives
  the same drawing. The slowest check of 774 more, at the largest size, took 1.7 seconds.
- Mirroring all fifteen, and canceling the check again and again. Winning and saving an image, and
  renaming or deleting its original meanwhile. A 31st cabin. Two tabs that save and win in turn.
- One link after another, Back, a bad link, and odd names (markup, 30 and 31 emoji, blank). Indented,
  CRLF, tabbed and overfull text in the Workshop, and a stroke that ends off the grid.
- Messages against the header and the buttons, in 17 windows from 280 to 2560 pixels wide.

Not tried: other browsers, a real phone, a screen reader, and how the sounds sound.

## 2027-01-09, at f693546 (a second look at the same code)

Two more bugs, both small and both in the Workshop's editing. Its Undo takes back either. Each was
seen on the built site, in Chromium.

### Bugs, worst first

**1. Ctrl+Z after a paste and a stroke garbles the draft.** Open the Workshop on the empty hull.
Select all of "As text", and paste this over it.

    #######
    #F.*.@#
    #..####
    ####

Paint a wall at row 3, column 3, which leaves "Par 1". Press Ctrl+Z.

- Right: the stroke is taken back, or nothing happens, as when nothing has been pasted. No undo
  should make a drawing that there never was.
- Seen: the stroke stays, and the whole empty hull is joined to the end of the last row. The draft
  is now 12 rows, is stored that way, and gets "It's 16 squares wide, and the most is 13." The focus
  jumps from the grid to the text, so Z, pressed next to put it right, types a "z" there.

**2. One click of the Outside brush can erase a second square.** Paste this, which is too wide by
one stray wall.

     #############
    ##F.*......@.#
     #...........#
     #############

Choose Outside and click the stray wall, at row 2, column 1. Let the mouse move by a pixel while
its button is down.

- Right: only the stray wall goes, and it says "Par 1", as it does if the mouse is quite still. The
  pointer never left that square.
- Seen: the cabin jumps a column left, and loses the wall beside its filter too: "Row 2, column 2 is
  open to the outside". Dragging Outside along the top row of a cabin that's 10 tall likewise took
  a square from the row below.

The last review's bug 1 also reaches vents that touch only at a corner. In `#######`, `#*.F..#`,
`#...V@#`, `#######`, pointing at Fan 2's number says "Careful! Filter 1 would lose the ring."

### For the owner to decide

- **A look at the Workshop drops a received cabin's link.** Open a link, open the Workshop, press
  "Back to the game", and reload. The cabin is gone, though it was still in play. README.md keeps
  the link "until its cabin is saved or left".
- **Another tab can end Undo early.** Replace an unsaved draft by "An empty hull", and type in the
  Name field of a second tab. Undo in the first is now off, and that draft is gone for good.
  README.md says that Undo brings it back "until the page is reloaded".
- **A made cabin that's saved just after a win gets no stars.** Play a new draft, win, and press "To
  the Workshop" and Save. A spill, a received cabin or a mirror image keeps that win.
- **If My cabins can't be read, the page says "None yet", with no warning.** This took cutting the
  stored text short by hand. The next Save starts a new list, and the old text is kept only under
  the storage key `cabins.unread`.
- **Following a link in the tab that already has it does nothing.** The cabin stays won or
  mirrored, though README.md says that a link opens it at its start. A reload does.
- **A renamed draft is played and sent under its old name.** Save "Tea", type "Coffee" as its name,
  and press Play. The page says "Tea", and so does the link that's copied there.
- **Hints can be slower than the last review found.** A search for a bad case gave 24 seconds, after
  Fan 3 in this cabin. It found none that takes minutes.

       ############
      #.o.#..*....#
      #.Fo...#...V#
      #.#.*.#....@#
      ##..........#
      #....*......#
      #*#.**..#.*V#
      #Vo........##
       ############

### Tried, with no fault found

- 4,189 hints partway through 739 random received cabins of par 2 to 5, against a separate model of
  the rules. About half were "Undo N bursts". The pars of 25 spills, against the same model.
- About 2,900 random clicks, taps, keys, links and reloads, on a desktop and a phone's screen. There
  was no error, no saved cabin or star was lost, and no made cabin earned any of the 45.
- Storage blocked by the browser's own setting, a site on plain HTTP, and going Back to the page
  after another tab had saved. A link that arrives during "Delete?", and a cabin that's deleted in
  one tab while it's being renamed in another.
- Caps Lock, the number pad, digits typed with Shift, an input method in the Name field, typing in
  the middle of the text, a dialog opened in mid-stroke, and 131 steps of Undo.
- Links with a query, a stray last character, control characters in the name, or a huge margin.

Not tried: other browsers, a real phone, a screen reader, and how the sounds sound.
