// Keeps the browser's own undo from garbling the Workshop's fields. Its steps are places in a text,
// so they're only right while nothing but typing has changed that text.
import browser
import ./stroke

// The label round a field that has this id and shows `text`. Whenever that changes to something
// that wasn't typed there, the field is replaced, so that the browser forgets its steps.
pub view FieldLabel(id: Text, text: Text, on.type: Text, children: view(), ...label) {
  var times_replaced = 0
  var expected = text

  task replace_field {
    restart on text

    if text == @expected { return }
    @expected = text
    @times_replaced += 1
    if document.active_element?.id == id { stroke.focus_between_strokes(id) }
  }

  <label
    key={@times_replaced}
    on.input={
      @expected = value
      on.type(value)
    }
    ...
  >
    children()
  </label>
}

// From outside the fields, the browser's undo would reach into one. Behind a dialog, it would even
// count a step as undone that it couldn't undo.
pub fn confine_undo(workshop: HTMLElement) {
  workshop.on_beforeinput(event => {
    is_in_field = workshop.query_selector("input:focus, textarea:focus") is not none
    if event.input_type.starts_with("history") and not is_in_field { event.prevent_default() }
  })
}
