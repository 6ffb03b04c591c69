// The sounds and splashes that mark the events of a burst.
import browser
import ./art/splash { draw_splash, lifetime }
import ./rules/events { Event }
import ./sound

data Splash { event: Event, began: MonotonicTime }

var splashes: List<Splash> = []

pub fn show(events: [Event]) {
  now = Clock.monotonic()
  @splashes.retain(splash => now - splash.began < lifetime(splash.event))
  for event in events { @splashes.push(Splash { event, began: now }) }
  for kind in Set.of(events.map(event => event.kind)) { sound.play(kind) }
}

pub fn clear() { @splashes = [] }

pub fn draw(pen: CanvasRenderingContext2D) {
  for splash in @splashes {
    age = Clock.monotonic() - splash.began
    if age < lifetime(splash.event) { draw_splash(pen, splash.event, age) }
  }
}
