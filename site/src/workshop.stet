// The cabin that's being made, and what the player can do to it.
import page
import storage
import ./checker
import ./rules/draft { Draft, empty_hull }
import ./rules/drawing { Drawing }
import ./rules/faults { faults_of }
import ./rules/levels { Level }
import ./rules/made { no_win, untitled }

// A check begins only after this pause, so that a stroke doesn't start one for each of its squares.
const check_delay = 150ms

// `level` is none if there's no win.
data Answer { drawing: Drawing, level: Level? }

pub var is_open = false

live stored = storage.slot("draft", Draft {}, shows_notice: false)
pub live draft = @stored.value
pub live is_draft_unsaved = @stored.has_failed

pub live drawing = Drawing.of(@draft.text)
pub live faults = faults_of(@drawing)

var latest_answer: Answer? = none

// An answer counts only for the very drawing that it's about.
live answer: Answer? = if @latest_answer?.drawing == @drawing { @latest_answer } else { none }

// The draft as a level, while its par is shown.
pub live level: Level? = @answer?.level

pub live verdict: Text = if not @faults.is_empty() {
  @faults.map(fault => fault.words()).join(" ")
} else if @level is some(playable) {
  "Par {playable.par}"
} else if @answer is none {
  "Checking…"
} else {
  no_win
}

task check_drawing {
  run while @is_open and @faults.is_empty() and @answer is none
  restart on @drawing

  await sleep(check_delay)
  checked = copy @drawing
  found = await checker.check(checked)
  @latest_answer = Answer { drawing: checked, level: found }
}

pub fn open() {
  if @stored.found is none { start_empty() }
  @is_open = true
}

pub fn close() { @is_open = false }

pub fn start_empty() { start(untitled, empty_hull) }

pub fn start(name: Str, text: Str) { keep(Draft { id: page.uuid(), name, text }) }

pub fn type_text(text: Str) { keep(Draft { ..@draft, text }) }

fn keep(changed: Draft) { @stored.set(changed) }
