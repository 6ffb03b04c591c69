// The canvases: the cabin, and the sky behind it.
import browser
import ./aim
import ./art/pen { Point }
import ./art/picture
import ./art/sky
import ./art/vents { vent_picked }
import ./effects
import ./frames { animate }
import ./playback
import ./session

pub view Board() {
  // A click's own position is rounded to a whole pixel, so it could miss the vent that's forecast.
  var released_over: Int? = none

  cabin = session.scene.cabin

  <div class="stage">
    // The vents' buttons do the same job for a keyboard or a screen reader.
    <div
      class="board"
      class.aiming={aim.forecast is not none}
      role="presentation"
      style.--columns={cabin.width}
      style.--rows={cabin.height}
      on.pointerdown={aim.notice_pointer(event)}
      on.pointermove={aim.hover(vent_near(event), event)}
      on.pointerleave={aim.hover(none, event)}
      on.pointerup={@released_over = vent_near(event)}
      on.click={aim.press(@released_over)}
    >
      <canvas
        id="board"
        role="img"
        aria-label="The cabin"
        on.mount={await keep_painting(element)}
      ></canvas>
    </div>
  </div>
}

fn vent_near(event: PointerEvent) -> Int? {
  cabin = session.scene.cabin
  (x, y) = (event.x / event.width * F64(cabin.width), event.y / event.height * F64(cabin.height))
  vent_picked(cabin.vents, Point { x, y })
}

fn keep_painting(canvas: HTMLCanvasElement) {
  await animate(canvas, (pen, seconds) => {
    cabin = session.scene.cabin
    pen.scale(1.0 / F64(cabin.width), 1.0 / F64(cabin.height))
    paint(pen, seconds else 0.0)
    if seconds is not none { effects.draw(pen) }
  })
}

fn paint(pen: CanvasRenderingContext2D, seconds: F64) {
  if playback.step is some(step) {
    picture.draw_step(pen, step.before, step.after, step.vent, step.progress(), seconds)
  } else if aim.forecast is some(forecast) {
    picture.draw_forecast(pen, forecast.scenes, forecast.vent, seconds)
  } else {
    picture.draw_at_rest(pen, session.scene, seconds)
  }
}

pub view Sky() {
  <canvas
    class="sky"
    width={sky.width}
    height={sky.height}
    aria-hidden="true"
    on.mount={if element.get_context("2d") is some(pen) { sky.draw(pen) }}
  ></canvas>
}
