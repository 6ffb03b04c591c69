// The dialog that explains the game.
import browser
import icons { Icon }
import widgets/dialog { Dialog }
import widgets/shortcuts
import ./art/picture
import ./keys
import ./rules/scene { Scene }
import ./workshop

// Each rule is shown by a little cabin, three squares by two, which the game's own code draws.
data Rule { key title: Text, drawing: Text, words: Text }

const rules: List<Rule> = [
  Rule {
    title: "Everything drifts",
    drawing: "V..\n.@*",
    words: "A burst runs one vent for three steps. Loose pieces take the shortest open route to it, "
      + "and queue behind each other. Ties go up, right, down, then left.",
  },
  Rule {
    title: "Filters swallow",
    drawing: "F.o\n.*.",
    words: "Whatever lands on a filter goes in, even when it isn't running. Get all the food in and "
      + "keep the ring out, before the bursts are gone.",
  },
  Rule {
    title: "Wet sticks to dry",
    drawing: "*o.\n.*@",
    words: "A crumb beside a droplet makes a rigid clump, which never turns. If any of it reaches a "
      + "filter, all of it goes in. Nothing sticks to the ring.",
  },
  Rule {
    title: "Clumps block the air",
    drawing: "#o.\n=*@",
    words: "A clump is pulled by its end that's nearest the vent, and wedges where it doesn't fit. "
      + "The air then goes round another way, or not at all.",
  },
]

data Topic { key title: Text, words: Text }

const workshop_topics: List<Topic> = [
  Topic {
    title: "Draw",
    words: "Open the Workshop from Cabins, and start from an empty hull or the cabin in play. Choose "
      + "a brush, and paint with a mouse or a finger. By keyboard, 1 to 9 choose, and on the grid the "
      + "arrows move and Space paints. Undo takes back a stroke. You can also type, paste or copy the "
      + "cabin as text. The draft survives a reload.",
  },
  Topic {
    title: "Check and play",
    words: "A cabin is at most 13 squares by 9, and walled in. It has one ring, 1 to 12 pieces of "
      + "food, and 1 to 4 vents, at least one a filter. If it can be won in 7 bursts or fewer, the "
      + "Workshop shows its par, and you can play it, save it or copy its link.",
  },
  Topic {
    title: "Keep",
    words: "Save puts a cabin, a spill or one that you were sent under My cabins, which holds 30. "
      + "There you can play, edit, rename or delete it. Only saved cabins keep stars, and those don't "
      + "count toward the 45. Changing a cabin's squares clears them.",
  },
  Topic {
    title: "Send",
    words: "Copy link works for any cabin in play. The link holds the name and the whole cabin, and "
      + "opens it at its start in any browser. Opening one saves nothing, and leaves your draft alone.",
  },
]

pub view Help(on.close) {
  <Dialog class="help dark" aria-labelledby="help-title" on.close={on.close()}>
    <header>
      <h2 id="help-title">"How to play"</h2>
      <button class="ghost icon" aria-label="Close" on.click={on.close()}>
        <Icon name={icons.x}/>
      </button>
    </header>
    <ul>
      for rule in rules {
        <li>
          <canvas
            width="360"
            height="240"
            aria-hidden="true"
            on.mount={illustrate(element, rule.drawing)}
          ></canvas>
          <div><h3>{rule.title}</h3><p>{rule.words}</p></div>
        </li>
      }
    </ul>
    <p>
      "Point at a vent, or tap it once, to see what it would do. "
      "Undoing and hints are free, and a win at par earns three stars."
    </p>
    <p>
      "Mirror flips the cabin left to right and starts it afresh, and a second press goes back. "
      "Ties still go right before left, so the par may change, and a few cabins have no win that way "
      "round. A mirror image keeps stars only if you save it, and they don't count toward the 45."
    </p>
    <h3 class="part">"Make your own in the Workshop"</h3>
    <div class="topics">
      for topic in workshop_topics { <div><h4>{topic.title}</h4><p>{topic.words}</p></div> }
    </div>
    <h3 class="part">
      if workshop.is_open { "Keys in the Workshop" } else { "Keys" }
    </h3>
    <shortcuts.Sheet commands={keys.shortcuts_now}/>
  </Dialog>
}

fn illustrate(canvas: HTMLCanvasElement, drawing: Str) {
  pen = canvas.get_context("2d") else return

  // The margin leaves room for a vent's number.
  pen.scale(96, 96)
  pen.translate(0.375, 0.25)
  picture.draw_at_rest(pen, Scene.from_text(drawing), 0.0)
}
