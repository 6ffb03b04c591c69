// The Workshop's canvas and its brushes, for a mouse, a finger or a keyboard.
import browser
import icons { Icon }
import ./art/blueprint
import ./art/picture
import ./frames { animate }
import ./rules/drawing { Drawing, is_on_grid, most_columns, most_rows }
import ./rules/legend { Thing }
import ./rules/faults { leaks, unknown_squares }
import ./rules/grid { Direction, Square }
import ./stroke
import ./workshop

var cursor = Square { x: 1, y: 1 }
var shows_cursor = false

live scene = stroke.shown.scene()
live leaking = leaks(stroke.shown).filter(is_on_grid)
live unknown = unknown_squares(stroke.shown).filter(is_on_grid)

pub view Easel() {
  under_cursor = Thing.of(stroke.shown.at(@cursor))?.label else "Unknown"

  <div class="stage">
    <div
      class="board easel"
      role="application"
      tabindex="0"
      aria-label="The drawing. The arrow keys move, and Space paints."
      style.--columns={most_columns}
      style.--rows={most_rows}
      on.pointerdown={press(event)}
      on.pointermove={move(event)}
      on.pointerup={stroke.end(event.id)}
      on.pointercancel={stroke.end(event.id)}
      on.pointerleave={@shows_cursor = false}
      on.focus={if not stroke.is_under_way { @shows_cursor = true }}
      on.blur={@shows_cursor = false}
      on.keydown={handle_key(event)}
    >
      <canvas id="board" aria-hidden="true" on.mount={await keep_painting(element)}></canvas>
      <span class="sr-only" aria-live="polite">"{@cursor.words()}: {under_cursor}"</span>
    </div>
  </div>
}

// It may be off the grid, since a stroke follows the pointer past the edge.
fn square_under(event: PointerEvent) -> Square {
  Square {
    x: (event.x / event.width * F64(most_columns)).floor().to_int_clamped(-1000, 1000),
    y: (event.y / event.height * F64(most_rows)).floor().to_int_clamped(-1000, 1000),
  }
}

fn press(event: PointerEvent) {
  if event.button != 0 { return }
  stroke.begin(event.id, square_under(event))
  move(event)
}

fn move(event: PointerEvent) {
  square = square_under(event)
  @shows_cursor = is_on_grid(square) and not event.touch
  if is_on_grid(square) { @cursor = square }
  stroke.extend(event.id, square)
}

table way_for(key: Str) -> Direction? {
  "ArrowUp"    => :up
  "ArrowRight" => :right
  "ArrowDown"  => :down
  "ArrowLeft"  => :left
  else         => none
}

fn handle_key(event: KeyEvent) {
  if way_for(event.key) is some(way) {
    if is_on_grid(@cursor.toward(way)) { @cursor = @cursor.toward(way) }
  } else if event.key is " " | "Enter" {
    // A key that's held paints once, since the drawing may then move under the cursor.
    if not event.repeat { stroke.dab(@cursor) }
  } else {
    return
  }

  @shows_cursor = true
  event.prevent_default()
}

fn keep_painting(canvas: HTMLCanvasElement) {
  await animate(canvas, (pen, seconds) => {
    pen.scale(1.0 / F64(most_columns), 1.0 / F64(most_rows))
    blueprint.draw_grid(pen)
    picture.draw_at_rest(pen, @scene, seconds else 0.0)
    for square in @scene.cabin.hatches { blueprint.draw_sill(pen, square) }
    for square in @leaking { blueprint.draw_mistake(pen, square) }
    for square in @unknown { blueprint.draw_unknown(pen, square) }
    if @shows_cursor { blueprint.draw_cursor(pen, @cursor) }
  })
}

pub view Brushes() {
  <div class="brushes" role="group" aria-label="Brushes">
    for brush in Thing.all {
      <button
        class="plain"
        aria-label={brush.label}
        aria-pressed={workshop.brush == brush}
        on.click={workshop.choose(brush)}
      >
        <canvas
          width="96"
          height="96"
          aria-hidden="true"
          on.mount={illustrate(element, brush)}
        ></canvas>
        <span>{brush.label}</span>
      </button>
    }
    <button class="plain" disabled={not workshop.can_undo} on.click={workshop.take_back()}>
      <Icon name={icons.undo_2}/><span>"Undo"</span>
    </button>
  </div>
}

// A brush's picture is the middle of a drawing that's three squares each way.
fn illustrate(canvas: HTMLCanvasElement, brush: Thing) {
  pen = canvas.get_context("2d") else return
  pen.scale(84, 84)
  pen.translate(-0.93, -0.93)
  if brush == :outside { blueprint.draw_outside(pen, Square { x: 1, y: 1 }) }
  drawing: Text = if brush == :hatch { " #\n =\n #" } else { "\n {brush.symbol}" }
  picture.draw_unnumbered(pen, Drawing.of(drawing).scene(), 0.0)
  if brush == :hatch { blueprint.draw_sill(pen, Square { x: 1, y: 1 }) }
}
