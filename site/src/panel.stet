// The gauges and the buttons beside the cabin.
import icons { Icon }
import ./aim
import ./mirror
import ./my_cabins
import ./playback
import ./rules/game { food_left, is_ring_lost }
import ./rules/levels { levels }
import ./sending
import ./session
import ./workshop

pub view Briefing() {
  <section class="briefing">
    <div class="topline">
      <small>
        if session.position is some(position) { "Cabin {position + 1} of {levels.size} · " }
        "Par {session.level.par}"
        if session.origin is :mirrored(_) { " · Mirrored" }
      </small>
      <Offers/>
    </div>
    <h2>{session.name}</h2>
    <p>{session.level.lesson}</p>
  </section>
}

// What can be done with the cabin itself. These aren't among the tools, which a result may cover.
view Offers() {
  is_safe = session.saved_id is not none and not my_cabins.is_unsaved

  <div class="offers">
    <button class="small" on.click={sending.copy_link(session.name, session.level.drawing)}>
      <Icon name={icons.link}/>"Copy link"
    </button>
    <button id="mirror" class="small" on.click={mirror.toggle()}>
      <Icon name={icons.flip_vertical_2}/>"Mirror"
    </button>
    if session.origin is :spilled | :received | :mirrored(_) {
      <button class="small" disabled={is_safe} on.click={session.save()}>
        <Icon name={icons.save}/>if is_safe { "Saved" } else { "Save" }
      </button>
    }
    if session.origin == :made {
      <button class="small" on.click={workshop.open()}>
        <Icon name={icons.hammer}/>"Workshop"
      </button>
    }
  </div>
}

pub view Gauges() {
  left = session.game.bursts_left()

  <dl class="gauges">
    <div class="bursts">
      <dt>"Bursts left"</dt>
      <dd>
        <b>"{left}"</b>
        for i in 0..session.game.burst_limit { <i class.spent={i >= left}></i> }
      </dd>
    </div>
    <div class="food"><dt>"Food afloat"</dt><dd>"{food_left(session.scene)}"</dd></div>
    <div class="ring" class.lost={is_ring_lost(session.scene)}>
      <dt>"Ring"</dt>
      <dd>
        if is_ring_lost(session.scene) { "Lost" } else { "Safe" }
      </dd>
    </div>
  </dl>
}

pub view Vents() {
  cabin = session.scene.cabin
  caught = session.scene.tally().by_vent

  <div class="vents" role="group" aria-label="Vents">
    for i, vent in cabin.vents key i {
      <button
        class="vent plain {vent.kind.name}"
        class.running={playback.step?.vent == i}
        aria-label={cabin.vent_name(i)}
        disabled={session.outcome != :playing}
        class.hinted={session.hint is some(:run(hinted, _)) and hinted == i}
        class.aimed={aim.forecast?.vent == i}
        on.pointerdown={aim.notice_pointer(event)}
        on.pointerenter={aim.hover(i, event)}
        on.pointerleave={aim.hover(none, event)}
        on.focus={aim.focus(i)}
        on.blur={aim.blur(i)}
        on.click={aim.press(i)}
      >
        <b>"{i + 1}"</b>
        <span>{vent.kind.label}</span>
        if vent.kind == :filter { <small>"{caught[i]} caught"</small> }
      </button>
    }
  </div>
}

pub view Tools() {
  is_untouched = session.game.bursts_used() == 0

  <div class="tools">
    <button
      disabled={is_untouched}
      class.hinted={session.hint is some(:take_back(_))}
      on.click={session.undo()}
    >
      <Icon name={icons.undo_2}/>"Undo"
    </button>
    <button disabled={is_untouched} on.click={session.restart()}>
      <Icon name={icons.rotate_ccw}/>"Restart"
    </button>
    <button disabled={session.game.outcome() != :playing} on.click={session.ask_for_hint()}>
      <Icon name={icons.lightbulb}/>"Hint"
    </button>
  </div>
}
