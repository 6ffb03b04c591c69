// The Workshop's screen.
import browser
import icons { Icon }
import ./easel { Brushes, Easel }
import ./fields { FieldLabel, confine_undo }
import ./rules/draft { empty_hull }
import ./rules/made { untitled }
import ./rules/drawing { most_rows }
import ./rules/legend { Thing }
import ./rules/shelf { name_rule }
import ./session
import ./stroke
import ./workshop

pub view Bench() {
  <main class="workshop" on.mount={confine_undo(element)}>
    <section class="briefing">
      <h2 tabindex="-1" autofocus>"Workshop"</h2>
      <button class="ghost small" on.click={workshop.close()}>
        <Icon name={icons.arrow_left}/>"Back to the game"
      </button>
    </section>
    <Easel/>
    <Verdict/>
    <Brushes/>
    <Actions/>
    <div class="papers">
      <AsText/>
      <Starts/>
      if stroke.warns_of_unsaved {
        <p class="alert warning" role="alert">
          "This browser won't save your draft, so a reload would lose it."
        </p>
      }
    </div>
  </main>
}

view Verdict() {
  <p
    class="verdict"
    class.faulty={not workshop.faults.is_empty()}
    class.playable={workshop.level is not none}
    role="status"
  >
    <span>{workshop.verdict}</span>
  </p>
}

view Actions() {
  has_no_par = workshop.level is none

  <div class="actions">
    <button class="primary" disabled={has_no_par} on.click={workshop.play()}>
      <Icon name={icons.play}/>"Play"
    </button>
    if workshop.edited_cabin is none {
      <button disabled={has_no_par} on.click={workshop.save()}>
        <Icon name={icons.save}/>"Save"
      </button>
    }
    <button disabled={has_no_par} on.click={workshop.copy_link()}>
      <Icon name={icons.link}/>"Copy link"
    </button>
    <FieldLabel id="draft-name" text={workshop.draft.name} on.type={workshop.set_name(value)}>
      <span>"Name"</span>
      <input
        id="draft-name"
        autocomplete="off"
        aria-invalid={workshop.name is none}
        value={workshop.draft.name}
      />
    </FieldLabel>
    if workshop.name is none { <p class="danger">{name_rule}</p> }
    if workshop.edited_cabin is some(cabin) {
      <p>"You're editing “{cabin.name}” from My cabins."</p>
      <button disabled={has_no_par} on.click={workshop.save()}>
        <Icon name={icons.save}/>"Save changes"
      </button>
      <button disabled={has_no_par} on.click={workshop.save_as_new()}>"Save as new"</button>
    }
  </div>
}

view AsText() {
  <FieldLabel
    class="as-text"
    id="draft-text"
    text={workshop.draft.text}
    on.type={workshop.type_text(value)}
  >
    "As text"
    <textarea
      id="draft-text"
      rows={most_rows}
      wrap="off"
      spellcheck="false"
      autocapitalize="off"
      autocorrect="off"
      value={workshop.draft.text}
      on.focus={workshop.end_step()}
      on.paste={workshop.end_step()}
    ></textarea>
  </FieldLabel>
  <ul class="legend" aria-label="Symbols">
    for brush in Thing.all {
      <li>
        <code>
          if brush == :outside { "space" } else { "{brush.symbol}" }
        </code>
        {brush.name}
      </li>
    }
  </ul>
}

view Starts() {
  // On a phone the grid is out of sight from here.
  fn start(name: Text, text: Text) {
    workshop.start(name, text)
    Window.scroll_into_view("board")
  }

  <div class="starts" role="group" aria-labelledby="starts-title">
    <span id="starts-title">"Start again from"</span>
    <button on.click={start(untitled, empty_hull)}>"An empty hull"</button>
    <button on.click={start(session.name, session.level.drawing)}>
      "The cabin in play" <small>{session.name}</small>
    </button>
  </div>
}
