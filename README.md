# Crumbs in Orbit

A puzzle on a 2D canvas. Breakfast has escaped in a weightless cabin. Run one vent at a time to draw
every crumb and droplet into a filter, and keep the wedding ring out of it, in only a few bursts.
There are fifteen cabins, endless surprise spills, and a Workshop in which to make, keep and send
your own. Mirror plays a cabin the other way round.

Point at a vent to see what it would do, and click to run it. With a finger, tap once to see and
again to run: a tap runs only the vent whose forecast is showing. A vent's number picks that vent,
even where it overhangs another, and so does the rest of its square. A little way off picks the
nearest. There's no forecast while a burst is being shown or a spill is being made.

Undo and hints are free. The keys are 1 to 4 for the vents, Z to undo, R to restart, H for a hint, F
for the mirror, C for the cabins, M for the sound and ? for help. Stars are saved in the browser.

It's written in Stet, whose pages are experimental. It has only been tried in Chromium.

    stet run --watch                  # serves it at http://127.0.0.1:8080
    stet prove --thorough
    stet test --thorough --scripts    # needs Chromium, and Python for the script
    stet release                      # writes the site to site/dist

## The rules

A burst runs one vent, a fan or a filter, for three steps. In each step:

1. **The air finds its routes** to the vent, up, down and sideways. Walls and clumps block it, and
   loose pieces don't. A clump that covers a fan chokes it.
2. **Loose pieces drift** one square nearer the vent. The nearest go first, and then reading order
   decides. A piece takes the first free way of up, right, down and left.
3. **Clumps follow,** in the same order. A clump is pulled into the air beside it that's nearest the
   vent, and moves if its whole shape fits. If a wall is in the way, it's wedged.
4. **Things stick.** A crumb and a droplet that share a side join one clump, for good.
5. **Filters swallow** whatever is on them, with the rest of its clump.

The player wins if a burst ends with all the food in filters and the ring afloat. Par is the fewest
bursts that can win, and the limit is two more. A win earns three stars, less one for each burst
over par.

The brief left these open:

- A blocked piece waits. A square holds one piece, so a loose one stays where it is if every nearer
  square is taken, as it does in still air or on the fan itself.
- The ring drifts like any loose piece, but nothing sticks to it. Droplets count as food.
- A filter swallows even when another vent is the one that's running.
- A burst always runs to its end, so the ring can be lost after the last crumb has gone.
- A burst that would move nothing isn't spent.
- An unfinished game isn't kept. A reload, Restart or choosing any cabin drops the bursts so far.
- A pen counts as a mouse, so it runs a vent with one tap.

## The Workshop

The Workshop is reached from the list of cabins. Three rules always hold:

- Every cabin that can be played, whether drawn, saved or received, can be won in the par that's
  shown, and in no fewer.
- Nothing that's made, opened or deleted changes the fifteen cabins, their stars, or the other saved
  cabins.
- Saving in one tab never loses an unrelated cabin or star from another.

**Drawing.** Start from an empty hull, or from the opening of the cabin in play, a spill included.
Paint squares by mouse, finger or keyboard, one thing to a square. Undo takes back a stroke. The
cabin can also be typed, pasted and copied as text, a row to a line. The draft survives a reload.

    #  wall     V  fan       *  crumb      a space is outside
    .  floor    F  filter    o  droplet
    =  hatch                 @  the ring

**Checking.** A cabin is at most 13 squares wide and 9 tall, walls included. It has exactly one
ring, 1 to 12 pieces of food, and 1 to 4 vents, at least one a filter. Every square that isn't wall
or outside has neither the drawing's edge nor outside on any of its four sides. Vents are numbered
in reading order, and a crumb and a droplet that touch start stuck. After each change the Workshop
says what's wrong, or else "Checking…" and then the par or "No win in 7 bursts or fewer" (Mirror,
below, has the one exception). Painting never waits for that. Play, Save and Copy link work only
while a par is shown.

**Playing.** A made cabin plays like any other, and has a way back to the Workshop.

**Keeping.** Save puts a cabin under "My cabins", where it can be played, edited, renamed, or
deleted after confirming. A name has 1 to 30 characters, and needn't be unique. There's room for 30
cabins. Saving an edit replaces that cabin: changed squares clear its stars, and a new name alone
doesn't. Only saved cabins keep stars, and these never count toward the 45. If the browser won't
save, the page says so.

**Sending.** Copy link is offered in the Workshop, and for whatever cabin is in play. The link holds
the name and the cabin, needs no server, and opens that cabin at its start. Opening it saves
nothing, and leaves the draft alone. Save is offered for a received cabin and for a spill. A link
that can't be read, or whose cabin the Workshop wouldn't let be played, gets a message, and the game
opens as usual. If copying is refused, the page shows the link.

The finer points:

- In the Workshop, 1 to 9 choose a brush, and Z, Ctrl+Z or Command+Z undoes. On the grid, the arrows
  move, and Space or Enter paints. Undo also takes back typing, and brings back a draft that Edit or
  a fresh start replaced, until the page is reloaded. Tabs share one draft, and another tab's change
  to it ends Undo.
- In a text field, Ctrl+Z is the browser's own undo. It goes back through what was typed or pasted
  since anything else, such as a stroke, last changed that field.
- Outside that lies round a cabin doesn't count toward its size, so indented text can be pasted. If
  it wouldn't fit the grid with that margin, the margin is dropped, but never in the middle of a
  stroke. Moving a whole cabin on the grid doesn't change its squares.
- Once a draft is saved, it's an edit of that cabin, and Save becomes "Save changes" and "Save as
  new". A win in it earns stars only while it has the saved cabin's squares. An edit with unchanged
  squares is played under its saved name until it's saved again.
- A spill or a received cabin that's saved just after a win keeps that win's stars.
- A name's characters are Unicode code points, and spaces at its ends are dropped. Save and Copy
  link refuse a bad name. Play calls that cabin "Untitled cabin".
- A saved cabin or a link is checked afresh each time that it's opened. The slowest check that was
  found takes about four seconds on a desktop. Checks run on another thread, unless its script can't
  be loaded, and then the page does wait. A hint in a hard made cabin can take about half a minute.
- A link stays in the address until its cabin is saved or left, or the Workshop is opened. Following
  a link in the tab that already has it does nothing, though a reload opens it at its start.
- A copy of one of the fifteen, saved or received, earns none of the 45 stars.
- A change to My cabins that the browser wouldn't save lasts until a reload, and is saved with that
  tab's next change there that works. Unsaved stars among the 45 go with its next win among those.
- That save keeps what other tabs have saved meanwhile, and the better stars. If two tabs changed
  the same cabin, the one that saves last has its changes made on top of the other's.
- If together they'd pass 30, the cabins that are already stored stay, and the unsaved ones that
  don't fit leave the list. Deleting a cabin next makes room for one of them. Any that the next save
  still has no room for is dropped, with a message that names it.

## Mirror

Mirror, or F, opens the cabin in play flipped left to right, at its start, and drops the bursts so
far. The name stays, "Mirrored" shows beside the par, and the vents are numbered in reading order.
Pressing it again returns to the original, at its start. A reload doesn't remember the mirror. The
Workshop's three rules hold for mirror images, and so do these:

- Mirroring twice, however quickly, gives back the very cabin that was in play, where a win earns
  stars as before.
- Nothing that's done in a mirror image changes the original, or its stars.

A mirror image keeps stars only if it's saved, and they never count toward the 45. Save adds it to
My cabins as a new cabin. Copy link and the Workshop's "The cabin in play" take it as it's shown.
Opened from My cabins or a link, it's an ordinary cabin.

Ties still go right before left, so a mirror image can be a different puzzle. The ticket left open
what follows from that:

- **It has its own par,** which is found by the Workshop's check. Ten of the fifteen change: "4.
  Raspberry juice" goes from 3 to 6, and "6. The cork" from 4 to 3.
- **If it has no win in 7 bursts, it isn't opened.** A message says so, and the game goes on as it
  was. That happens to some made cabins, and to about one spill in eighty.
- **All of the fifteen can be mirrored.** The image of "14. Second helpings" needs 8 bursts. So that
  it can be played, saved and sent like the rest, the check allows 8 for that exact drawing, in the
  Workshop too. That check is the slowest, at about four seconds on a desktop, and a hint there can
  take ten. The other fourteen flip in under a second.

The finer points:

- Escape or Cancel during the check leaves the game as it was. Going back needs no check.
- F at any time during the check is the second press, and gives the original at its start. So is the
  button, until "Checking the cabin…" covers it after 0.3 seconds. Nothing else works meanwhile.
- Each press that flips a cabin gives a new, unsaved image, even if one has been saved before.
- A received cabin's link stays in the address while it's mirrored, so a reload opens the original.
- Messages such as "Link copied." appear below the header, and clear of the buttons above the
  cabin's name.

## What's proved

These hold for any cabin and any run of bursts. The files named are in site/src/rules/ or site/src/.
Three gaps apply to them all:

- The proofs are about the rules, and not the screen. That a click or a key reaches the right vent
  or cabin, and that the page shows and stores the rules' answer, is only tested.
- Turning a drawing into text, and text into a cabin, is only tested. Every cabin goes through that
  on its way to being played.
- They say nothing of code that stops with an error, as it would for a vent that isn't there, or
  that never ends.

In each step of a burst (scene.stet, and the files named):

- **The air takes the shortest open route.** It reaches every square that walls and clumps leave
  connected to the vent. If a clump covers the vent, nothing moves (air.stet, clumps.stet).
- **A loose piece only steps to a square that's one nearer the vent.** It takes the first free way
  of up, right, down and left, and waits only if other pieces have every nearer square. Of two
  pieces that want one square, the first in reading order has first choice (drift.stet).
- **A clump moves one square, in the first way that it's pulled and its whole shape fits,** and
  stays if there's no such way. Clumps take their turns in the order that the rules give. A clump is
  called wedged exactly when it's pulled only into walls (hauling.stet, clumps.stet).
- **A clump keeps its exact shape,** and never comes apart. It may gain pieces, and it goes into a
  filter whole (clumps.stet, game.stet).
- A crumb and a droplet that touch at the end of a step are in one clump, or in one filter. Nothing
  sticks in any other way, and the ring is never in a clump (sticking.stet, settling.stet).
- A piece goes into a filter only if it, or part of its clump, is over that filter. So the ring is
  lost only by landing on one. Nothing is left floating over a filter (filters.stet, settling.stet).

In a game:

- **Every original piece is in the cabin or counted in a filter,** whatever is run or undone. None
  changes kind, leaves a filter, floats off the cabin's floor or shares a square. The counts of
  what's afloat and what's in each filter add up to all the pieces (scene.stet, game.stet).
- Each piece starts on the square that the cabin gives it, and starts stuck only if a crumb and a
  droplet touch (scene.stet).
- A burst is three steps, and ends the same way in the game, the hints, the forecast and the
  animation (scene.stet).
- The limit is par plus two, and is never passed. No burst, Undo or Restart changes the limit or
  where the pieces started (levels.stet, game.stet).
- The game is won exactly when the ring is afloat and nothing else is. Otherwise it's lost when the
  ring is in a filter or the bursts have run out (game.stet).
- A burst is refused exactly when the game is over or it would leave every piece as it was. Then
  nothing changes, and the right one of those two reasons is given. Undo takes back just the last
  burst, and Restart all of them (game.stet).
- A win earns three stars at par, two at one over and one at two over. Recording it keeps the better
  result for that cabin, and changes no other cabin's (progress.stet).
- Adding a tab's unsaved wins to the stored results keeps the better of each, and makes none up
  (progress.stet).
- A result is recorded only for a game that has been won. The page stores nothing else but the
  sound's switch, the draft and My cabins (session.stet, my_cabins.stet, app.stet).

In the Workshop:

- **The par that the check finds can be won, and no fewer bursts will do.** The game never refuses a
  burst of a quickest win (made.stet, par.stet).
- The check passes only a drawing that keeps the rules under Checking, and turns such a drawing away
  only if it has no win in 7 bursts. No par is over 7, except that the mirror image of one of the
  fifteen may have 8 (made.stet).
- A drawing is said to have something wrong exactly when it breaks those rules (faults.stet). Which
  reason is given is only tested.
- **Saving, renaming, deleting or winning one saved cabin changes no other.** There are never more
  than 30, and a save is refused for lack of room exactly when it would add a 31st (shelf.stet).
- Making a tab's unsaved changes on the stored cabins leaves alone every cabin that they aren't
  about, and removes only those that they delete. A cabin that they save is left out only if the
  list ends up full (shelf.stet). What they then do to each of their own cabins is only tested.
- Saving an edit keeps the cabin's stars exactly when its drawing is the same, and a rename always
  does. A win counts only if the saved cabin still has the drawing that was played (shelf.stet).
- Opening a link stores nothing, and a cabin is deleted only after a question has been answered yes
  (sending.stet, app.stet).
- A stroke paints nothing but its brush, and nothing off the grid (drawing.stet).

In the mirror:

- Flipping a drawing puts each square in the same row, as far from the right edge as it was from the
  left, and adds nothing (drawing.stet).
- Pressing Mirror stores nothing (mirror.stet).
- The rest is only tested: that Mirror opens that flipped drawing, with the par that the check finds
  for it, that mirroring twice gives back the original, and that an image's wins and saves leave the
  original alone.

## What's only tested

The proofs start from a cabin and its pieces, and stop at the scenes and the numbers. These aren't
proved:

- Reading a cabin from its drawing, and so that no wall is counted as floor.
- That each of the fifteen cabins can be won at par and in no fewer, by trying every shorter run.
- The solver, the hints and the surprise spills, which are compared with trying every run: the
  solver on random cabins, the hints in every game of the first five cabins, and thirty spills'
  pars.
- The words of a forecast, which are compared with what the game then does on random cabins. Whether
  it would lose the ring, and how much it would filter, are proved, but not the sentence.
- That the page keeps the level's own game, and plays back the burst that was run. These two are
  `tested claim`s in session.stet, which are checked after each event of a page test, and never in a
  release. Examples check that the page forecasts the vent that's aimed at.
- That a win is saved under the right cabin's name, with the bursts that it took, and beside the
  results that were there, even with two tabs open, and that the stars are added up rightly.
- That each save starts from what's stored at that moment, and includes all that the tab couldn't
  save before. Two tabs take random turns while storage fills and is freed. A browser has no lock on
  its storage, so two saves within a few milliseconds of each other could still lose one.
- That the vent under the pointer is the one that's forecast and run, at random points among four
  vents that touch.
- That the page gets each drawn, saved, received or mirrored cabin's par from the check, and never
  shows an old par for a new drawing. The list of My cabins shows the par that was saved.
- That a made cabin's wins stay out of the 45 stars, even under the name of one of the fifteen.
- That mirroring twice gives back the same cabin, and that a mirror image's wins and saves leave the
  original alone. A `tested claim` in session.stet checks that an image never has the original's
  place or id. That all of the fifteen can be mirrored is tested by trying each. Quick presses are
  tried in random runs, and test/mirror.py presses during a slow check on the built site.
- Reading a drawing from text, which squares a stroke crosses, Undo in the Workshop and the
  browser's own, and that a link gives back its name and cabin and can't be read once it's cut
  short.
- All else that the page shows and does: the gauges, the captions, the mouse, keys and touch, and
  the layout in windows as narrow as 280 pixels. The tests read the pieces, arrows and warnings back
  from the canvas's pixels, check random taps against what the caption offered, and play the whole
  game through.

In case a claim misstates a rule, the movement is also compared with a second, slow version of the
rules on random cabins (rules/model.tests).

The sounds are played in the tests, but nothing checks how they sound, or how the splashes look.

## The code

site/src/rules/ has the rules, with no vars or views, and site/src/art/ draws them. In site/src/,
session.stet and aim.stet hold the state of play, workshop.stet the draft, and my_cabins.stet what's
saved. opening.stet and sending.stet bring cabins in and out, mirror.stet flips them, fields.stet
keeps the browser's undo in bounds, and most of the rest are views. To add a cabin, draw it in
rules/levels.stet and put its mirror image's par in rules/made.tests, and the tests will check both
pars. rules/hauling.stet has no code: it says where a clump has to go, and rules/clumps.stet is
proved against it.

The page uses Stet's look, icons, dialog, shortcuts and toasts, and extra/undo in the Workshop. It
leaves these:

- extra/undo for the game, since the game's own list of scenes is what its proofs are about.
- Tooltips, since everything has to work for a finger too. What a burst does is in the caption.
- extra/code_view's field for a cabin's text, since it keeps the indent at Enter, and here a leading
  space is a square.
- Menus for a saved cabin's three buttons, which fit on its tile, and list_keys for the grid, since
  that moves along one axis.
