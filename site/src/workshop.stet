// The cabin that's being made, and what the player can do to it.
import page
import storage
import extra/undo
import ./checker
import ./rules/draft { Draft, empty_hull }
import ./rules/drawing { Brush, Drawing }
import ./rules/faults { faults_of }
import ./rules/grid { Square }
import ./rules/levels { Level }
import ./rules/made { no_win, untitled }
import ./session

// A check begins only after this pause, so that a stroke doesn't start one for each of its squares.
const check_delay = 150ms

// `level` is none if there's no win.
data Answer { drawing: Drawing, level: Level? }

type Step = stroke | typing | fresh_start

pub var is_open = false
pub var brush = Brush.wall

var history = undo.History<Draft>.new()
pub live can_undo = @history.can_undo()

// A stroke, or a spell of typing, is one step for Undo. This is the kind that's being added to.
var open_step: Step? = none

live stored =
  storage.slot("draft", Draft {}, shows_notice: false, on.outside_change: forget_steps())

pub live draft = @stored.value
pub live is_draft_unsaved = @stored.has_failed

pub live drawing = Drawing.of(@draft.text)
pub live faults = faults_of(@drawing)

var latest_answer: Answer? = none

// An answer counts only for the very drawing that it's about.
live answer: Answer? = if @latest_answer?.drawing == @drawing { @latest_answer } else { none }

// The draft as a level, while its par is shown.
pub live level: Level? = @answer?.level

pub live verdict: Text = if not @faults.is_empty() {
  @faults.map(fault => fault.words()).join(" ")
} else if @level is some(playable) {
  "Par {playable.par}"
} else if @answer is none {
  "Checking…"
} else {
  no_win
}

task check_drawing {
  run while @is_open and @faults.is_empty() and @answer is none
  restart on @drawing

  await sleep(check_delay)
  checked = copy @drawing
  found = await checker.check(checked)
  @latest_answer = Answer { drawing: checked, level: found }
}

pub fn open() {
  if @stored.found is none { keep(Draft { id: page.uuid(), text: empty_hull }) }
  @is_open = true
}

pub fn close() { @is_open = false }

pub fn play() {
  session.open(@level else return, :made)
  close()
}

pub fn start_empty() { start(untitled, empty_hull) }

pub fn start(name: Str, text: Str) {
  begin_step()
  change(Draft { id: page.uuid(), name, text }, :fresh_start)
}

pub fn choose(chosen: Brush) { @brush = chosen }

pub fn paint(from: Square, to: Square) {
  var painted = copy @drawing
  painted.paint(from, to, @brush)
  if painted != @drawing { change(Draft { ..@draft, text: painted.text() }, :stroke) }
}

pub fn type_text(text: Str) { change(Draft { ..@draft, text }, :typing) }

// The next change won't be undone along with the last.
pub fn begin_step() { @open_step = none }

fn change(changed: Draft, step: Step) {
  if @open_step != step { @history.record(@draft) }
  @open_step = step
  keep(changed)
}

pub fn take_back() {
  begin_step()
  var earlier = copy @draft
  if @history.undo(edit earlier) { keep(earlier) }
}

// Another tab has changed the draft, and Undo here mustn't erase that.
fn forget_steps() {
  begin_step()
  @history.clear()
}

fn keep(changed: Draft) { @stored.set(changed) }
