// "My cabins", in the list of cabins.
import ./cabins { Outline }
import ./my_cabins
import ./opening
import ./result { Stars }
import ./rules/drawing { Drawing }
import ./rules/shelf { SavedCabin, most_cabins }
import ./session

pub view SavedList(on.close) {
  cabins = my_cabins.shelf.cabins

  <section class="mine" aria-labelledby="mine-title" tabindex="-1">
    <h3 id="mine-title">"My cabins " <small>"{cabins.size} of {most_cabins}"</small></h3>
    if my_cabins.is_unsaved { <p class="alert warning">{my_cabins.unsaved_warning}</p> }
    if cabins.is_empty() {
      <p>"None yet. Make one in the Workshop, or save a spill that you like."</p>
    } else {
      <ul>
        for id, cabin in cabins { <Tile id={id} cabin={cabin} on.close={on.close()}/> }
      </ul>
    }
  </section>
}

view Tile(id: Text, cabin: SavedCabin, on.close) {
  is_in_play = session.saved_cabin is not none and session.saved_id == id

  <li>
    <button
      class="plain"
      aria-current={is_in_play}
      autofocus={is_in_play}
      on.click={
        opening.open(cabin.name, cabin.drawing, :made, id)
        on.close()
      }
    >
      <Outline scene={Drawing.of(cabin.drawing).scene()}/>
      <span>{cabin.name}</span>
      <span class="score"><small>"Par {cabin.par}"</small><Stars count={cabin.stars()}/></span>
    </button>
  </li>
}
