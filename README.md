# Crumbs in Orbit

Crumbs in Orbit is a puzzle that's played in a web browser. Breakfast has escaped in a weightless
cabin. You run one air vent at a time to draw every crumb and droplet into a filter, and you have to
keep a floating wedding ring out of it. There are fifteen cabins to clean, endless surprise spills,
and a Workshop in which to make your own cabins and send them to friends.

## Win your first cabin

The game is written in Stet. Run this in the project's folder, and open http://127.0.0.1:8080.

    stet run --watch

The game opens on "Good morning", which has one vent, the green filter. Point at the filter to see
what it would do, and click to run it. Everything drifts toward it for three steps, which is a
*burst*. Click it once more, and the cabin is clean. Two bursts are this cabin's *par*, the fewest
that can win it, so you earn three stars.

The keys are 1 to 4 for the vents, Z to undo, R to restart, H for a hint, F for the mirror, C for
the list of cabins, M for the sound and ? for help. Undo and hints are free.

## Make your first cabin

Press Cabins and then Workshop. Select everything in the "As text" box, and paste this over it.

```
#######
#F.*.@#
#######
```

That's a corridor with a filter, a crumb and the ring, and after a moment the Workshop says "Par 1".
Press Play, and then the key 1 to win. Press "To the Workshop" to go back. There, Save keeps the
cabin under "My cabins" in the list of cabins, and Copy link gives you a link to send.

A drawing has a row to a line, and uses these symbols. A hatch plays just as the floor does.

    #  wall     V  fan       *  crumb      a space is outside
    .  floor    F  filter    o  droplet
    =  hatch                 @  the ring

## The rules

### A burst

A burst runs one vent, a fan or a filter, for three steps. Each step has five parts.

1. **The air finds its routes** to the vent, up, down and sideways. Walls and clumps block it, and
   loose pieces don't. A clump that covers a fan chokes it.
2. **Loose pieces drift** one square nearer the vent. The nearest go first, and then reading order
   decides. A piece takes the first free way of up, right, down and left. A square holds one piece,
   so it waits if every nearer square is taken, as it does in still air or on the fan itself.
3. **Clumps follow,** in the same order. A clump is pulled into the air beside it that's nearest the
   vent, and moves if its whole shape fits. If a wall is in the way, it's wedged.
4. **Things stick.** A crumb and a droplet that share a side join one clump, for good. The ring
   drifts like any loose piece, but nothing sticks to it.
5. **Filters swallow** whatever is on them, with the rest of its clump, even when another vent is
   the one that's running.

### A game

You win if a burst ends with all the crumbs and droplets in filters and the ring afloat. A burst
always runs to its end, so the ring can be lost after the last crumb has gone. You may use two
bursts more than par, and one that would move nothing isn't spent. A win earns three stars, less one
for each burst over par.

Stars are saved in the browser, and only the fifteen cabins count toward the total of 45. Any other
cabin, even a copy of one of the fifteen, keeps stars only if it's in My cabins. An unfinished game
isn't kept, so a reload, Restart or choosing any cabin drops the bursts so far.

A vent is picked by its number, even where that overhangs another vent, and by the rest of its
square. Pointing a little way off picks the nearest. A finger taps once to see the forecast and
again to run the vent, and a tap runs only the vent whose forecast is showing. A pen counts as a
mouse, so it needs one tap. There's no forecast while a burst is being shown or a spill is being
made. Messages such as "Link copied." appear below the header, clear of the buttons above the
cabin's name.

### What always holds

- Every cabin that can be played, whether drawn, saved, received or mirrored, can be won in the par
  that's shown, and in no fewer.
- Nothing that's made, opened, mirrored or deleted changes the fifteen cabins, their stars, or the
  other saved cabins. So nothing that's done in a mirror image changes the original or its stars.
- Saving in one tab never loses an unrelated cabin or star from another.
- Mirroring twice, however quickly, gives back the very cabin that was in play, where a win earns
  stars as before.

### Drawing

A draft starts from an empty hull, or from the opening of the cabin in play, which may be a spill.
You can paint it by mouse, finger or keyboard, one thing to a square, or type, paste and copy it as
text. The keys 1 to 9 choose a brush. On the grid, the arrows move, and Space or Enter paints. The
draft survives a reload, and all tabs share it.

Undo, Z, Ctrl+Z or Command+Z takes back a stroke or some typing, or brings back a draft that Edit or
a fresh start replaced. It goes back no further than the last reload, or another tab's change to the
draft. In a text field, Ctrl+Z is the browser's own undo, which goes back through what was typed or
pasted since anything else last changed that field.

Outside that lies round a cabin doesn't count toward its size, so indented text can be pasted. If
the cabin wouldn't fit the grid with that margin, the margin is dropped, but never in the middle of
a stroke. Moving a whole cabin on the grid doesn't count as changing its squares.

### Checking

A cabin is at most 13 squares wide and 9 tall, walls included. It has exactly one ring, 1 to 12
pieces of food, and 1 to 4 vents, of which at least one is a filter. Only a wall may share a side
with the outside or the drawing's edge. Vents are numbered in reading order, and a crumb and a
droplet that touch start stuck.

A cabin also has to have a win in 7 bursts or fewer. The one exception is the exact mirror image of
"14. Second helpings", which is allowed the 8 that it needs, wherever it comes from.

After each change, the Workshop says what's wrong, or else "Checking…" and then the par or "No win
in 7 bursts or fewer". Painting never waits for that, but Play, Save and Copy link work only while a
par is shown. A made cabin plays like any other, and has a way back to the Workshop.

A saved cabin, a link or a mirror image is checked afresh each time that it's opened. Escape or
Cancel stops that check, and leaves the game as it was. Nothing else works meanwhile, apart from a
second press of Mirror.

### My cabins

My cabins has room for 30. Each can be played, edited, renamed, or deleted after confirming. A name
has 1 to 30 characters, counted as Unicode code points once the spaces at its ends are dropped, and
needn't be unique. Save and Copy link refuse a bad name, and Play calls that cabin "Untitled cabin".

Once a draft is saved, it's an edit of that cabin, and Save becomes "Save changes" and "Save as
new". Saving the changes replaces the cabin. Changed squares clear its stars, and a new name alone
doesn't. While an edit has the saved cabin's squares, it's played under the saved name, and only
then does a win earn stars.

Save is also offered in a spill, a received cabin or a mirror image. If that has just been won, it
keeps the win's stars.

### Links

Copy link is offered in the Workshop, and for whatever cabin is in play. If the browser refuses to
copy it, the page shows the link. A link holds the name and the cabin, needs no server, and opens
that cabin at its start. Opening it saves nothing, and leaves the draft alone. If it can't be read,
or its cabin fails the check, there's a message, and the game opens as usual.

A link stays in the address until its cabin is saved or left, or the Workshop is opened. Until then,
following it again in that tab does nothing, and a reload opens its cabin at the start. Mirroring
doesn't count as leaving.

### Mirror

Mirror opens the cabin in play flipped left to right, at its start. The name stays, "Mirrored" shows
beside the par, and the vents are numbered afresh. A second press returns to the original at its
start, with no check. While the image is still being checked, F counts as that second press, and so
does the button until "Checking the cabin…" covers it after 0.3 seconds. A reload forgets the
mirror.

Ties still go right before left, so an image has its own par. That changes for ten of the fifteen:
"4. Raspberry juice" goes from 3 to 6, and "6. The cork" from 4 to 3. All fifteen can be mirrored,
but the images of some made cabins, and of about one spill in eighty, fail the check. Then a message
says so, and the game goes on as it was.

Each flip gives a new, unsaved image, even if one has been saved before, and Save adds it as a new
cabin. Copy link and the Workshop's "The cabin in play" take the image as it's shown. Opened from My
cabins or a link, it's an ordinary cabin.

### When the browser won't save

The page says when the browser won't save something. The change then lasts until a reload. One to My
cabins is saved with that tab's next change there that works, and stars among the 45 go with its
next win among the fifteen.

That save keeps what other tabs have saved meanwhile, and the better stars. If two tabs changed the
same cabin, the one that saves last has its changes made on top of the other's. If together they'd
pass 30, the cabins that are already stored stay, and the unsaved ones that don't fit leave the
list. Deleting a cabin next makes room for one of them. Any that the next save still has no room for
is dropped, with a message that names it.

### Limits

- The game has only been tried in Chromium, and Stet's pages are experimental.
- A browser has no lock on its storage, so two tabs that save within a few milliseconds of each
  other can still lose one of the saves.
- The slowest known check is that of the image of "14. Second helpings", at about four seconds on a
  desktop. The other fourteen flip in under a second. Checks run on another thread, so the page
  waits for one only if that thread's script can't be loaded.
- A hint can take ten seconds in that image, and about half a minute in a hard made cabin.

## What's proved

Stet proves these for any cabin and any run of bursts. The proofs are about the rules, and not the
screen. They say nothing of code that never ends, or that stops with an error, as it would for a
vent that isn't there. The files that are named are in site/src/rules/ or site/src/.

**A step moves the pieces as the rules say** (scene.stet).

- The air takes the shortest open route to every square that it can reach, and nothing moves while a
  clump covers the vent (air.stet).
- A loose piece only ever steps one square nearer, with ties settled as above, and waits only if
  every nearer square is taken (drift.stet).
- Each clump moves in its turn, the first way that it's pulled and fits, or else stays. It's called
  wedged exactly when it's pulled only into walls. It may gain pieces, but it never bends or comes
  apart (clumps.stet).
- Pieces stick and are swallowed just when the rules say, and in no other way (settling.stet).

**A game is counted and scored as the rules say** (game.stet).

- Each piece starts where the cabin puts it, and is always on a square of its own or counted in a
  filter. None changes kind, or comes back out of a filter in a later burst (scene.stet).
- A burst ends the same way in the game, the hints, the forecast and the animation. A forecast is
  right about the ring, and about how much would be filtered (scene.stet, report.stet).
- A game is won or lost exactly when it should be, and its limit of bursts is never changed or
  passed. A burst is refused exactly when the game is over or nothing would move, with the right
  reason and no effect. Undo takes back just the last burst, and Restart all of them.
- A win earns the right stars. Recording wins, even a tab's unsaved ones, keeps the better result
  for each cabin, and makes none up (progress.stet).

**The check finds the true par** (made.stet).

- The par that it finds can be played out, and no fewer bursts will win (par.stet).
- A drawing is said to have something wrong exactly when it breaks the rules for its symbols, size,
  contents or walls (faults.stet). The check turns away every such drawing, and any other only if it
  has no win in 7 bursts. No par is over 7, except that the image of one of the fifteen may have 8.

**A change reaches only what it should.**

- A stroke paints nothing but its brush, and nothing off the grid. Flipping a drawing puts each
  square in the same row, as far from the right edge as it was from the left, and adds nothing
  (drawing.stet).
- Saving, renaming, deleting or winning one saved cabin changes no other. There are never more than
  30, and a save is refused for lack of room exactly when it would add a 31st (shelf.stet).
- Saving an edit keeps the cabin's stars exactly when its drawing is the same, and a rename always
  does. A win counts only if the saved cabin still has the drawing that was played (shelf.stet).
- Making a tab's unsaved changes on the stored cabins leaves alone every cabin that they aren't
  about, and removes only those that they delete. A cabin that they save is left out only if the
  list ends up full (shelf.stet).
- A result is recorded only for a game that has been won (my_stars.stet, my_cabins.stet).
- The page stores only the stars, My cabins, the draft and the sound's switch, and deletes a cabin
  only after a question has been answered yes (app.stet). Opening a link or pressing Mirror stores
  nothing (sending.stet, mirror.stet).

## What's only tested

Everything else is only tested, including these.

- **Text and links.** Every cabin is turned from text into squares on its way to being played, and
  no proof covers that or the way back. Nor is it proved that a link gives back its name and cabin,
  and can't be read once it's cut short.
- **The fifteen, the hints and the spills.** These are compared with trying every run of bursts: the
  pars of the fifteen and of their images, the solver on random cabins, the hints in every game of
  the first five cabins, and the pars of thirty spills.
- **The words.** A forecast's sentence is compared with what the game then does on random cabins.
  Examples check which reason is given for a faulty drawing.
- **The page's use of the check.** The tests show that each drawn, saved, received or mirrored cabin
  gets its par from the check, and that a new drawing never shows an old par. The list of My cabins
  shows the par that was saved.
- **The page's use of storage.** They show that a win is saved under the right cabin with the bursts
  that it took, that the stars add up, and that only the fifteen earn any of the 45. Two tabs take
  random turns while storage fills and is freed, to show that each save starts from what's stored
  and makes all of that tab's unsaved changes.
- **Mirror.** They show that it opens the flipped drawing, that mirroring twice at any pace gives
  back the original, and that an image's wins and saves leave the original alone. test/mirror.py
  presses keys during slow checks on the built site.
- **The state of play.** After each event of a page test, three `tested claim`s in session.stet
  check that the game is the level's own, that the burst being shown is the one that was run, and
  that an image never has its original's place or id. A release doesn't check them.
- **All that's seen and pressed.** That covers which vent or cabin a click, a tap or a key reaches,
  which squares a stroke crosses, both kinds of undo, and the layout in windows as narrow as 280
  pixels. The tests read the pieces, arrows and warnings back from the canvas's pixels, point and
  tap at random, and play the whole game through.

In case a claim misstates a rule, rules/model.tests also compares the movement with a second, slow
version of the rules on random cabins. Nothing checks how the sounds sound or how the splashes look.

## Working on the code

    stet prove --thorough
    stet test --thorough --scripts    # needs Chromium, and Python for the script
    stet release                      # writes the site to site/dist

The code is in site/src/. Its rules/ folder has the rules, with no vars or views, and art/ draws
them. Most of the other files are views, apart from these.

| Job | Files |
|-|-|
| Playing a cabin | session.stet, aim.stet, playback.stet |
| Making one | workshop.stet, stroke.stet, fields.stet |
| Opening, sending and flipping one | opening.stet, checking.stet, sending.stet, mirror.stet |
| Saving | my_stars.stet, my_cabins.stet, two_slots.stet |

The page tests share the helpers in pages.tests. To add a cabin, draw it in rules/levels.stet and
put its mirror image's par in rules/made.tests, and the tests will check both pars.

Some things are written twice on purpose, so that one slip can't change both. Keep the spec
functions, rules/model.tests, `can_win` and `vent_seen_at` apart from the code that they check, and
keep the searches in rules/par.stet and rules/solver.stet apart from each other.

The page uses Stet's look, icons, dialog, shortcuts and toasts, and extra/undo in the Workshop. It
leaves out these parts.

- The game doesn't use extra/undo, since its own list of scenes is what the proofs are about.
- There are no tooltips, since everything has to work for a finger too.
- A cabin's text isn't in extra/code_view's field, which keeps the indent at Enter, since here a
  leading space is a square.
- A saved cabin's three buttons fit on its tile, so they need no menu. The grid doesn't use
  list_keys, which moves along one axis.
