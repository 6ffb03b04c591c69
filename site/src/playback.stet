// Shows a burst a step at a time, once the game has taken it whole.
import ./effects
import ./rules/events { events_between }
import ./rules/scene { Scene, steps_per_burst }
import ./sound

const step_time = 340ms

pub data Step { vent: Int, before: Scene, after: Scene, began: MonotonicTime }

// The step that's being shown.
pub var step: Step? = none

// How much of the step has been shown, from 0 to 1.
pub fn Step.progress(self) -> F64 {
  min(F64((Clock.monotonic() - @began).ms()) / F64(step_time.ms()), 1.0)
}

// Waits until the whole burst has been shown. A caller that's stopped before then has to `clear`.
pub fn show(start: Scene, vent: Int) {
  sound.whoosh()
  scenes = start.burst(vent)
  for i in 0..steps_per_burst {
    @step = Step { vent, before: scenes[i], after: scenes[i + 1], began: Clock.monotonic() }
    await sleep(step_time)
    effects.show(events_between(scenes[i], scenes[i + 1]))
  }

  @step = none
}

pub fn clear() {
  effects.clear()
  @step = none
}
