// Keeps the browser's own undo from garbling the Workshop's fields. Its steps are places in a text,
// so they're only right while nothing but typing has changed that text.
import browser
import ./stroke

// The field that has this id takes `edition` as its key. So it's replaced, and the browser forgets
// its steps, whenever `value` changes to something that wasn't typed there.
pub helper renewal(id: Text, value: Text) {
  pub var edition = 0
  var known = value

  pub fn note_typed(typed: Text) { @known = typed }

  task renew {
    restart on value

    if value == @known { return }
    @known = value
    @edition += 1
    if document.active_element?.id == id { stroke.focus_between_strokes(id) }
  }
}

// From outside the fields, the browser's undo would reach into one. Behind a dialog, it would even
// count a step as undone that it couldn't undo.
pub fn confine_undo(workshop: HTMLElement) {
  workshop.on_beforeinput(event => {
    is_in_field = workshop.query_selector("input:focus, textarea:focus") is not none
    if event.input_type.starts_with("history") and not is_in_field { event.prevent_default() }
  })
}
