// "My cabins", in the list of cabins.
import icons { Icon }
import widgets/dialog { Dialog }
import ./cabins { Outline }
import ./my_cabins
import ./opening { Request }
import ./result { Stars }
import ./rules/drawing { Drawing }
import ./rules/shelf { SavedCabin, most_cabins, name_from, name_rule }
import ./session
import ./workshop

pub view SavedList(on.close) {
  cabins = my_cabins.shelf.cabins

  <section class="mine" aria-labelledby="mine-title" tabindex="-1">
    <h3 id="mine-title">"My cabins " <small>"{cabins.size} of {most_cabins}"</small></h3>
    if my_cabins.is_unsaved { <p class="alert warning">{my_cabins.unsaved_warning}</p> }
    if cabins.is_empty() {
      <p>"None yet. Make one in the Workshop, or save a spill that you like."</p>
    } else {
      <ul>
        for id, cabin in cabins { <Tile id={id} cabin={cabin} on.close={on.close()}/> }
      </ul>
    }
  </section>
}

view Tile(id: Text, cabin: SavedCabin, on.close) {
  var is_renaming = false

  is_in_play = session.saved_id == id

  <li>
    <button
      class="plain"
      aria-current={is_in_play}
      autofocus={is_in_play}
      on.click={
        opening.open(Request { name: cabin.name, drawing: cabin.drawing, origin: :made, id })
        on.close()
      }
    >
      <Outline scene={Drawing.of(cabin.drawing).scene()}/>
      <span>{cabin.name}</span>
      <span class="score"><small>"Par {cabin.par}"</small><Stars count={cabin.stars()}/></span>
    </button>
    <div class="upkeep">
      <button
        class="ghost"
        aria-label="Edit {cabin.name}"
        on.click={
          workshop.start_edit(id, cabin)
          workshop.open()
          on.close()
        }
      >
        <Icon name={icons.hammer}/>"Edit"
      </button>
      <button class="ghost" aria-label="Rename {cabin.name}" on.click={@is_renaming = true}>
        <Icon name={icons.text_cursor_input}/>"Rename"
      </button>
      <button
        class="ghost"
        aria-label="Delete {cabin.name}"
        on.click={ask_to_delete(id, cabin.name)}
      >
        <Icon name={icons.trash}/>"Delete"
      </button>
    </div>
    if @is_renaming {
      <Rename id={id} old_name={cabin.name} on.close={@is_renaming = false}/>
    }
  </li>
}

action ask_to_delete(id: Text, name: Text) {
  skip if running

  if await dialog.confirm(
    "Delete “{name}”?",
    detail: "Its stars go with it, and this can't be undone.",
    accept: "Delete",
    is_destructive: true,
  ) {
    my_cabins.delete(id)
  }
}

view Rename(id: Text, old_name: Text, on.close) {
  var typed = old_name

  fn finish() {
    name = name_from(@typed) else return
    my_cabins.rename(id, name)
    workshop.follow_rename(id, name)
    on.close()
  }

  is_wrong = name_from(@typed) is none

  <Dialog class="dark" aria-label="Rename a cabin" on.close={on.close()}>
    <form on.submit={finish()}>
      <label>
        "New name"
        <input autofocus autocomplete="off" aria-invalid={is_wrong} value={edit @typed}/>
      </label>
      <small class.danger={is_wrong}>{name_rule}</small>
      <footer>
        <button class="primary" disabled={is_wrong}>"Rename"</button>
        <button type="button" on.click={on.close()}>"Cancel"</button>
      </footer>
    </form>
  </Dialog>
}
