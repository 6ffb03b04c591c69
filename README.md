# Crumbs in Orbit

A puzzle on a 2D canvas. Breakfast has escaped in a weightless cabin. Run one vent at a time to draw
every crumb and droplet into a filter, and keep the wedding ring out of it, in only a few bursts.
There are fifteen cabins, and endless surprise spills.

Point at a vent to see what it would do, and click to run it. With a finger, tap once to see and
again to run. Undo and hints are free. The keys are 1 to 4 for the vents, Z to undo, R to restart,
H for a hint, C for the cabins, M for the sound and ? for help. Stars are saved in the browser.

It's written in Stet, whose pages are experimental. It has only been tried in Chromium.

    stet run --watch                  # serves it at http://127.0.0.1:8080
    stet prove --thorough
    stet test --thorough --scripts    # the page tests need Chromium
    stet release                      # writes the site to site/dist

## The rules

A burst runs one vent, a fan or a filter, for three steps. In each step:

1. **The air finds its routes** to the vent, up, down and sideways. Walls and clumps block it, and
   loose pieces don't. A clump that covers a fan chokes it.
2. **Loose pieces drift** one square nearer the vent. The nearest go first, and then reading order
   decides. A piece takes the first free way of up, right, down and left.
3. **Clumps follow,** in the same order. A clump is pulled into the air beside it that's nearest the
   vent, and moves if its whole shape fits. If a wall is in the way, it's wedged.
4. **Things stick.** A crumb and a droplet that share a side join one clump, for good.
5. **Filters swallow** whatever is on them, with the rest of its clump.

The player wins if a burst ends with all the food in filters and the ring afloat. Par is the fewest
bursts that can win, and the limit is two more. A win earns three stars, less one for each burst
over par.

The brief left these open:

- A square holds one piece. So a loose piece waits if every nearer square is taken, as it does in
  still air or on the fan itself.
- The ring drifts like any loose piece, but nothing sticks to it. Droplets count as food.
- A filter swallows even when another vent is the one that's running.
- A burst always runs to its end, so the ring can be lost after the last crumb has gone.
- A burst that would move nothing isn't spent.

## What's proved

These hold for any cabin and any run of bursts. The claims are in site/src/rules/, and say nothing
of a call that panics, as one would with a coordinate near 2^63.

- **The air takes the shortest open route.** Its distances are exact, and it reaches every square
  that walls and clumps leave connected to the vent (air.stet, clumps.stet).
- **A loose piece only steps to a square that's one nearer the vent,** and it passes over a nearer
  square, or waits, only if another piece has that square once the loose pieces have moved. Ties go
  up, right, down, left (drift.stet, scene.stet).
- **A clump keeps its exact shape,** and never comes apart. It may gain pieces, and it goes into a
  filter whole (clumps.stet, scene.stet, game.stet).
- **Every original piece is in the cabin or counted in a filter,** whatever is run or undone. None
  changes kind, leaves a filter, enters a wall or shares a square. The counts of what's afloat and
  what's in each filter add up to all the pieces (scene.stet, game.stet).
- A crumb and a droplet that touch at the end of a step are in one clump, and a loose piece sticks
  only by such a touch (sticking.stet, scene.stet).
- A piece goes into a filter only if it or its clump is over that filter (filters.stet).
- The game is won exactly when the ring is afloat and nothing else is. The limit on bursts is never
  passed, a refused burst changes nothing, and Undo takes back just the last one (game.stet).
- Recording a win never makes a best result worse (progress.stet).

## What's only tested

- Which way a clump goes and when it wedges, which of two pieces gets a square that both want, and
  that two clumps merge only by touching. Besides examples, the movement is compared with a second,
  slow version of the rules on random cabins (rules/model.tests).
- That each cabin can be won at par and in no fewer, by trying every shorter run. That following the
  hints wins, and that a sample of surprise spills have the right par.
- All that the page shows and does: the gauges, the captions, the mouse, keys and touch, saving, and
  the layout on a phone. The tests read the pieces, arrows and warnings back from the canvas's
  pixels, and play the whole game through.

The sounds are played in the tests, but nothing checks how they sound, or how the splashes look.

## The code

site/src/rules/ has the rules, with no vars or views, and site/src/art/ draws them. In site/src/,
session.stet and aim.stet hold the state of play, and most of the rest are views. To add a cabin,
draw it in rules/levels.stet, and the tests will check its par.

The page uses Stet's look, icons, dialog and shortcuts. It leaves extra/undo, since the game's own
list of scenes is what its proofs are about, and toasts and tooltips, since the one caption under
the cabin says everything and has to work for a finger too.
