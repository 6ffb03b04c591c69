// The card that appears when a game is over.
import icons { Icon }
import ./rules/game { food_left }
import ./rules/in_play { InPlay }
import ./rules/levels { levels }
import ./rules/progress { most_stars, stars_for }
import ./session
import ./workshop

pub view Result(on.choose_cabin) {
  leftovers = food_left(session.scene).with_noun("piece", "pieces")

  match session.outcome {
    :playing => {}
    :won => <Victory on.choose_cabin={on.choose_cabin()}/>
    :ring_lost => <Defeat
      title="There goes the ring"
      detail="It's in the filter, and the wedding is off."
    />
    :out_of_bursts => <Defeat
      title="Out of bursts"
      detail="There's breakfast still afloat: {leftovers}."
    />
  }
}

view Victory(on.choose_cabin) {
  (bursts, par) = (session.game.bursts_used(), session.level.par)
  is_last = session.position == levels.size - 1
  next = if session.position is some(position) { levels.get(position + 1) } else { none }

  <section class="result won" aria-labelledby="result-title">
    <Stars count={stars_for(bursts, par)}/>
    <div>
      <h2 id="result-title">
        if is_last { "You may kiss the astronaut" } else { "Spotless!" }
      </h2>
      <p>
        "Clean in {bursts.with_noun("burst", "bursts")}. "
        if bursts == par { "It can't be done in fewer." } else { "It can be done in {par}." }
      </p>
    </div>
    <footer>
      <button on.click={session.restart()}>"Play again"</button>
      if next is some(level) {
        <button
          class="primary"
          autofocus
          on.click={session.open(InPlay { level, origin: :listed })}
        >
          "Next cabin" <Icon name={icons.arrow_right}/>
        </button>
      } else if is_last {
        <button class="primary" autofocus on.click={on.choose_cabin()}>"See your stars"</button>
      } else if session.origin is :received | :mirrored(_) {
        <button class="primary" autofocus on.click={on.choose_cabin()}>"More cabins"</button>
      } else if session.origin == :made {
        <button class="primary" autofocus on.click={workshop.open()}>"To the Workshop"</button>
      } else {
        <button class="primary" autofocus on.click={session.open_surprise()}>
          if session.is_spilling { "Spilling…" } else { "Spill another" }
        </button>
      }
    </footer>
  </section>
}

view Defeat(title: Str, detail: Str) {
  <section class="result lost" aria-labelledby="result-title">
    <div><h2 id="result-title">{title}</h2><p>{detail}</p></div>
    <footer>
      <button on.click={session.restart()}>"Start over"</button>
      <button class="primary" autofocus on.click={session.undo()}>"Take it back"</button>
    </footer>
  </section>
}

pub view Stars(count: Int) {
  <span class="stars" role="img" aria-label="{count} of {most_stars} stars">
    for i in 0..most_stars {
      <span class.earned={i < count}><Icon name={icons.star}/></span>
    }
  </span>
}
