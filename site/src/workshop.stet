// The cabin that's being made, and what the player can do to it.
import page
import storage
import extra/undo
import widgets/toasts
import ./checker
import ./my_cabins
import ./rules/draft { Draft, empty_hull }
import ./rules/drawing { Drawing }
import ./rules/legend { Thing }
import ./rules/faults { faults_of }
import ./rules/in_play { InPlay }
import ./rules/levels { Level }
import ./rules/made { no_win, untitled }
import ./rules/shelf { Name, SavedCabin, name_from, name_rule }
import ./sending
import ./session

// A check begins only after this pause, so that a stroke doesn't start one for each of its squares.
const check_delay = 150ms

// `level` is none if there's no win.
data Answer { drawing: Drawing, level: Level? }

type Step = stroke | typing | fresh_start

// What Undo goes back to. Taking back a stroke leaves the name alone, and which cabin this is.
type Earlier = text(Text) | draft(Draft)

pub var is_open = false
pub var brush = Thing.wall

var history = undo.History<Earlier>.new()
pub live can_undo = @history.can_undo()

// A stroke, or a spell of typing, is one step for Undo. This is the kind that's being added to.
var open_step: Step? = none

live stored =
  storage.slot("draft", Draft {}, shows_notice: false, on.outside_change: forget_steps())

pub live draft = @stored.value
pub live is_draft_unsaved = @stored.has_failed

// The saved cabin that the draft is an edit of.
pub live edited_cabin: SavedCabin? = my_cabins.shelf.cabins.get(@draft.id)

pub live name: Name? = name_from(@draft.name)
pub live drawing = Drawing.of(@draft.text)
pub live faults = faults_of(@drawing)

var latest_answer: Answer? = none

// An answer counts only for the very drawing that it's about.
live answer: Answer? = if @latest_answer?.drawing == @drawing { @latest_answer } else { none }

// The draft as a level, while its par is shown.
pub live level: Level? = @answer?.level.map(it => Level { ..it, name: @name else untitled })

pub live verdict: Text = if not @faults.is_empty() {
  @faults.map(fault => fault.words()).join(" ")
} else if @level is some(playable) {
  "Par {playable.par}"
} else if @answer is none {
  "Checking…"
} else {
  no_win
}

task check_drawing {
  run while @is_open and @faults.is_empty() and @answer is none
  restart on @drawing

  await sleep(check_delay)
  checked = copy @drawing
  found = await checker.check(checked)
  @latest_answer = Answer { drawing: checked, level: found }
}

pub fn open() {
  if @stored.found is none { keep(Draft { id: page.uuid(), text: empty_hull }) }
  @is_open = true
}

pub fn close() { @is_open = false }

pub fn play() {
  session.open(InPlay { level: @level else return, origin: :made, id: @draft.id })
  close()
}

// This replaces the edited cabin, if there is one. A new cabin gets a new id, since another tab may
// have given the draft's to a cabin that it couldn't store yet.
pub fn save() {
  id = copy @draft.id
  if @edited_cabin is not none { return save_as(id) }
  save_as_new()
  session.follow_id(id, copy @draft.id)
}

pub fn save_as_new() { save_as(page.uuid()) }

fn save_as(id: Text) {
  playable = copy @level else return
  proper_name = copy @name else return toasts.show(name_rule, kind: :error)
  if my_cabins.save(id, proper_name, playable) { keep(Draft { ..@draft, id }) }
}

pub fn copy_link() {
  playable = copy @level else return
  if @name is none { return toasts.show(name_rule, kind: :error) }
  sending.copy_link(playable.name, playable.drawing)
}

pub fn set_name(name: Text) { keep(Draft { ..@draft, name }) }

pub fn start(name: Str, text: Str) {
  end_step()
  change(Draft { id: page.uuid(), name, text }, :fresh_start)
}

pub fn start_edit(id: Str, cabin: SavedCabin) {
  end_step()
  change(Draft { id, name: cabin.name, text: cabin.drawing }, :fresh_start)
}

// Otherwise, saving an edit of that cabin would bring its old name back.
pub fn follow_rename(id: Str, new_name: Name) {
  if @draft.id == id { set_name(new_name) }
}

pub fn choose(chosen: Thing) { @brush = chosen }

pub fn keep_painted(painted: Drawing) { change(Draft { ..@draft, text: painted.text() }, :stroke) }

pub fn type_text(text: Str) { change(Draft { ..@draft, text }, :typing) }

// The next change won't be undone along with the last.
pub fn end_step() { @open_step = none }

fn change(changed: Draft, step: Step) {
  if @open_step != step {
    @history.record(if step == :fresh_start { :draft(@draft) } else { :text(@draft.text) })
  }

  @open_step = step
  keep(changed)
}

pub fn take_back() {
  end_step()
  var earlier = Earlier.draft(@draft)
  if not @history.undo(edit earlier) { return }
  match earlier {
    :text(text) => keep(Draft { ..@draft, text })
    :draft(whole) => keep(whole)
  }
}

// Another tab has changed the draft, and Undo here mustn't erase that.
fn forget_steps() {
  end_step()
  @history.clear()
}

fn keep(changed: Draft) { @stored.set(changed) }
