// Painting on the Workshop's grid. A stroke lasts from a pointer's press until it's lifted, and is
// one step for Undo. All that could move the grid from under the pointer holds still until then:
//
// - the drawing, whose margin the draft may drop to fit the grid (`shown`);
// - the warning that the draft isn't saved, which takes up room (`warns_of_unsaved`);
// - the focus, since the page scrolls to wherever that's put (`focus_between_strokes`).
import ./rules/drawing { Drawing }
import ./rules/grid { Square }
import ./workshop

// `last` is the square that the pointer was last on. `painted` is none until it changes a square.
data Stroke { pointer: Int, last: Square, painted: Drawing?, warns_of_unsaved: Bool }

var current: Stroke? = none

pub live is_under_way = @current is not none

live painted = @current?.painted

// The drawing as the stroke left it, unless something else has changed the draft since.
pub live shown = if @painted is some(drawing) and drawing.text() == workshop.draft.text {
  drawing
} else {
  workshop.drawing
}

pub live warns_of_unsaved = @current?.warns_of_unsaved else workshop.is_draft_unsaved

pub fn focus_between_strokes(id: Str) {
  if not @is_under_way { Window.focus(id) }
}

// The latest pointer to go down takes over, so two fingers never draw a line between them.
pub fn begin(pointer: Int, square: Square) {
  workshop.end_step()
  @current = Stroke {
    pointer,
    last: square,
    painted: @painted,
    warns_of_unsaved: @warns_of_unsaved,
  }
}

pub fn extend(pointer: Int, square: Square) {
  if edit @current is some(stroke) and stroke.pointer == pointer {
    from = replace(edit stroke.last, square)
    paint(from, square)
  }
}

pub fn end(pointer: Int) {
  if @current?.pointer == pointer { @current = none }
}

// Paints one square, as a key does.
pub fn dab(square: Square) {
  workshop.end_step()
  paint(square, square)
}

fn paint(from: Square, to: Square) {
  var drawing = copy @shown
  drawing.paint(from, to, workshop.brush)
  if drawing == @shown { return }
  workshop.keep_painted(drawing)
  if edit @current is some(stroke) { stroke.painted = drawing }
}
