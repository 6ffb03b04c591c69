// The dialog that explains the game.
import browser
import icons { Icon }
import widgets/dialog { Dialog }
import widgets/shortcuts
import ./art/picture
import ./keys
import ./rules/plan
import ./rules/scene { Scene }

// Each rule is shown by a little cabin, three squares by two, which the game's own code draws.
data Rule { key title: Text, drawing: Text, words: Text }

const rules: List<Rule> = [
  Rule {
    title: "Everything drifts",
    drawing: "V..\n.@*",
    words: "A burst runs one vent for three steps. Loose pieces take the shortest open route to it, "
      + "and queue behind each other. Ties go up, right, down, then left.",
  },
  Rule {
    title: "Filters swallow",
    drawing: "F.o\n.*.",
    words: "Whatever lands on a filter goes in, even when it isn't running. Get all the food in and "
      + "keep the ring out, before the bursts are gone.",
  },
  Rule {
    title: "Wet sticks to dry",
    drawing: "*o.\n.*@",
    words: "A crumb beside a droplet makes a rigid clump, which never turns. If any of it reaches a "
      + "filter, all of it goes in. Nothing sticks to the ring.",
  },
  Rule {
    title: "Clumps block the air",
    drawing: "#o.\n=*@",
    words: "A clump is pulled by its end that's nearest the vent, and wedges where it doesn't fit. "
      + "The air then goes round another way, or not at all.",
  },
]

pub view Help(on.close) {
  <Dialog class="help dark" aria-labelledby="help-title" on.close={on.close()}>
    <header>
      <h2 id="help-title">"How to play"</h2>
      <button class="ghost icon" aria-label="Close" on.click={on.close()}>
        <Icon name={icons.x}/>
      </button>
    </header>
    <ul>
      for rule in rules {
        <li>
          <canvas
            width="360"
            height="240"
            aria-hidden="true"
            on.mount={illustrate(element, rule.drawing)}
          ></canvas>
          <div><h3>{rule.title}</h3><p>{rule.words}</p></div>
        </li>
      }
    </ul>
    <p>
      "Point at a vent, or tap it once, to see what it would do. "
      "Undoing and hints are free, and a win at par earns three stars."
    </p>
    <shortcuts.Sheet commands={keys.shortcuts_now}/>
  </Dialog>
}

fn illustrate(canvas: HTMLCanvasElement, drawing: Str) {
  pen = canvas.get_context("2d") else return
  scene = Scene.of(plan.read(drawing)) else panic("a drawing has one piece to a square")

  // The margin leaves room for a vent's number.
  pen.scale(96, 96)
  pen.translate(0.375, 0.25)
  picture.draw_at_rest(pen, scene, 0.0)
}
