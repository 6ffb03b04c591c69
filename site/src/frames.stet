// Redraws a canvas at each frame, for the board and the easel.
import browser

// Has `draw` paint each frame, with a pen by which the canvas is 1 wide and 1 tall. The time that
// it's given, in seconds, is none for someone who has asked for less motion.
pub fn animate(canvas: HTMLCanvasElement, draw: fn(CanvasRenderingContext2D, F64?)) {
  pen = canvas.get_context("2d") else return
  loop {
    milliseconds = await Window.next_frame()
    match_screen(canvas)
    pen.reset_transform()
    pen.clear_rect(0, 0, canvas.width, canvas.height)
    pen.scale(canvas.width, canvas.height)
    is_calm = Window.matches_media("(prefers-reduced-motion: reduce)")
    draw(pen, if is_calm { none } else { milliseconds / 1000.0 })
  }
}

// Gives the canvas one pixel for each of the screen's, so that it's sharp at any size.
fn match_screen(canvas: HTMLCanvasElement) {
  width = (F64(canvas.client_width) * window.device_pixel_ratio).to_int_clamped(1, 4096)
  height = (F64(canvas.client_height) * window.device_pixel_ratio).to_int_clamped(1, 4096)
  if canvas.width != width { canvas.width = width }
  if canvas.height != height { canvas.height = height }
}
