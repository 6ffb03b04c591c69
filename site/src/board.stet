// The canvases: the cabin, and the sky behind it.
import browser
import ./aim
import ./art/pen { Point }
import ./art/picture
import ./art/sky
import ./art/vents { vent_picked }
import ./effects
import ./playback
import ./session

pub view Board() {
  // A click's own position is rounded to a whole pixel, so it could miss the vent that's forecast.
  var released_over: Int? = none

  cabin = session.scene.cabin

  <div class="stage">
    // The vents' buttons do the same job for a keyboard or a screen reader.
    <div
      class="board"
      class.aiming={aim.forecast is not none}
      role="presentation"
      style.--columns={cabin.width}
      style.--rows={cabin.height}
      on.pointerdown={aim.notice_pointer(event)}
      on.pointermove={aim.hover(vent_near(event), event)}
      on.pointerleave={aim.hover(none, event)}
      on.pointerup={@released_over = vent_near(event)}
      on.click={aim.press(@released_over)}
    >
      <canvas
        id="board"
        role="img"
        aria-label="The cabin"
        on.mount={await keep_painting(element)}
      ></canvas>
    </div>
  </div>
}

fn vent_near(event: PointerEvent) -> Int? {
  cabin = session.scene.cabin
  (x, y) = (event.x / event.width * F64(cabin.width), event.y / event.height * F64(cabin.height))
  vent_picked(cabin.vents, Point { x, y })
}

fn keep_painting(canvas: HTMLCanvasElement) {
  await animate(canvas, (pen, seconds) => {
    cabin = session.scene.cabin
    pen.scale(1.0 / F64(cabin.width), 1.0 / F64(cabin.height))
    paint(pen, seconds else 0.0)
    if seconds is not none { effects.draw(pen) }
  })
}

// Has `draw` paint each frame, with a pen by which the canvas is 1 wide and 1 tall. The time that
// it's given, in seconds, is none for someone who has asked for less motion.
pub fn animate(canvas: HTMLCanvasElement, draw: fn(CanvasRenderingContext2D, F64?)) {
  pen = canvas.get_context("2d") else return
  loop {
    milliseconds = await Window.next_frame()
    match_screen(canvas)
    pen.reset_transform()
    pen.clear_rect(0, 0, canvas.width, canvas.height)
    pen.scale(canvas.width, canvas.height)
    is_calm = Window.matches_media("(prefers-reduced-motion: reduce)")
    draw(pen, if is_calm { none } else { milliseconds / 1000.0 })
  }
}

fn paint(pen: CanvasRenderingContext2D, seconds: F64) {
  if playback.step is some(step) {
    picture.draw_step(pen, step.before, step.after, step.vent, step.progress(), seconds)
  } else if aim.forecast is some(forecast) {
    picture.draw_forecast(pen, forecast.scenes, forecast.vent, seconds)
  } else {
    picture.draw_at_rest(pen, session.scene, seconds)
  }
}

// Gives the canvas one pixel for each of the screen's, so that it's sharp at any size.
fn match_screen(canvas: HTMLCanvasElement) {
  width = (F64(canvas.client_width) * window.device_pixel_ratio).to_int_clamped(1, 4096)
  height = (F64(canvas.client_height) * window.device_pixel_ratio).to_int_clamped(1, 4096)
  if canvas.width != width { canvas.width = width }
  if canvas.height != height { canvas.height = height }
}

pub view Sky() {
  <canvas
    class="sky"
    width={sky.width}
    height={sky.height}
    aria-hidden="true"
    on.mount={if element.get_context("2d") is some(pen) { sky.draw(pen) }}
  ></canvas>
}
