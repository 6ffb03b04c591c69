// The dialog in which the player chooses a cabin.
import icons { Icon }
import widgets/dialog { Dialog }
import ./my_stars
import ./result { Stars }
import ./rules/in_play { InPlay }
import ./rules/levels { levels }
import ./rules/progress { most_stars }
import ./rules/scene { Scene }
import ./saved_list { SavedList }
import ./session
import ./workshop

pub view Cabins(on.close) {
  progress = my_stars.progress

  <Dialog class="cabins dark" aria-labelledby="cabins-title" on.close={on.close()}>
    <header>
      <h2 id="cabins-title">"Cabins"</h2>
      <p>"{progress.total_stars()} of {levels.size * most_stars} stars"</p>
      <button class="ghost icon" aria-label="Close" on.click={on.close()}>
        <Icon name={icons.x}/>
      </button>
    </header>
    <ol>
      for i, level in levels key i {
        <li>
          <button
            class="plain"
            aria-current={session.position == i}
            autofocus={session.position == i}
            on.click={
              session.open(InPlay { level, origin: :listed })
              workshop.close()
              on.close()
            }
          >
            <Outline scene={level.start()}/>
            <span>"{i + 1}. {level.name}"</span>
            <Stars count={progress.stars(level)}/>
          </button>
        </li>
      }
    </ol>
    <div class="more">
      <button
        class="surprise"
        on.click={
          session.open_surprise()
          workshop.close()
          on.close()
        }
      >
        <Icon name={icons.dices}/>"Surprise spill" <small>"A new puzzle every time"</small>
      </button>
      <button
        class="to-workshop"
        on.click={
          workshop.open()
          on.close()
        }
      >
        <Icon name={icons.hammer}/>"Workshop" <small>"Make your own cabin"</small>
      </button>
    </div>
    <SavedList on.close={on.close()}/>
  </Dialog>
}

// A small map, by which to recognize a cabin.
pub view Outline(scene: Scene) {
  <svg class="outline" viewBox="0 0 {scene.cabin.width} {scene.cabin.height}" aria-hidden="true">
    <path d={scene.cabin.walls.map(wall => "M{wall.x} {wall.y}h1v1h-1z").join("")}/>
    for i, piece in scene.pieces key i {
      <circle class={piece.kind.name} cx="{piece.square.x}.5" cy="{piece.square.y}.5" r="0.42"/>
    }
  </svg>
}
