// The moments of a burst that are worth a sound and a splash.
import ./grid { Square }
import ./scene { Scene }
import ./sticking { bonds }

pub type EventKind = stuck | caught | ring_lost | won

pub data Event { kind: EventKind, square: Square }

// What happened in the one step between these scenes.
pub fn events_between(before: Scene, after: Scene) -> List<Event> {
  var events = List<Event>()
  old_bonds = bonds(before.pieces)
  for (crumb, droplet) in bonds(after.pieces) {
    if not old_bonds.has((crumb, droplet)) {
      events.push(Event { kind: :stuck, square: after.pieces[droplet].square })
    }
  }

  for i, piece in after.pieces {
    if piece.state is :filtered(vent) and before.pieces[i].is_afloat() {
      event = Event {
        kind: if piece.is_food() { :caught } else { :ring_lost },
        square: after.cabin.vents[vent].square,
      }

      if not events.has(event) { events.push(event) }
    }
  }

  events
}

// A win is celebrated wherever the ring is.
pub fn celebration(scene: Scene) -> List<Event> {
  scene.pieces
    .filter(piece => piece.is_afloat())
    .map(ring => Event { kind: :won, square: ring.square })
}
