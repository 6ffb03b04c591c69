// How crumbs and droplets stick together.
import ./grid { Direction, is_step }
import ./piece { Piece, State }

// A crumb sticks to a droplet that it shares a side with. Nothing sticks to the ring.
pub fn is_bond(crumb: Piece, droplet: Piece) -> Bool {
  claim result
    == ((crumb.kind, droplet.kind) is (:crumb, :droplet)
      and crumb.state is :loose | :clumped(_)
      and droplet.state is :loose | :clumped(_)
      and any way: Direction { is_step(crumb.square, way, droplet.square) })

  crumb.kind == :crumb
    and droplet.kind == :droplet
    and crumb.is_afloat()
    and droplet.is_afloat()
    and crumb.square.touches(droplet.square)
}

// Nothing has moved or been filtered, and no clump has come apart.
pub spec fn is_regrouping(before: [Piece], after: [Piece]) -> Bool {
  after.size == before.size and every i, a in before {
    after[i] == Piece { ..a, state: after[i].state }
      and (after[i].state == a.state or (a.is_afloat() and after[i].state is :clumped(_)))
      and every j, b in before {
        if a.state != :loose and a.state == b.state { after[i].state == after[j].state }
      }
  }
}

pub spec fn are_joined(a: Piece, b: Piece) -> Bool { a.state is :clumped(_) and a.state == b.state }

// No ring is in a clump, and a clump's number is the position of one of its own pieces.
pub spec fn are_clumps_sound(pieces: [Piece]) -> Bool {
  every piece in pieces {
    if piece.state is :clumped(clump) {
      piece.is_food() and 0 <= clump < pieces.size and pieces[clump].state == piece.state
    }
  }
}

// No piece at these positions is in one clump with a piece elsewhere, or touches one that it would
// stick to.
pub spec fn stands_alone(group: Set<Int>, pieces: [Piece]) -> Bool {
  every i, a in pieces {
    every j, b in pieces {
      if are_joined(a, b) or is_bond(a, b) { group.has(i) == group.has(j) }
    }
  }
}

// Puts each crumb in one clump with every droplet that it touches.
pub fn stick(pieces: [Piece]) -> List<Piece> {
  proved require are_clumps_sound(pieces)
  claim is_regrouping(pieces, result) and are_clumps_sound(result)
  claim every i, a in pieces {
    every j, b in pieces {
      if is_bond(a, b) { are_joined(result[i], result[j]) }
    }
  }

  // A loose piece stays loose unless it touches something that it sticks to.
  claim every i, a in pieces {
    if a.state == :loose and result[i].state != :loose {
      any b in pieces { is_bond(a, b) or is_bond(b, a) }
    }
  }

  // Two pieces end up in one clump only if a chain of touches and clumps links them.
  claim every group: Set<Int> {
    if stands_alone(group, pieces) { stands_alone(group, result) }
  }

  var stuck: List<Piece> = pieces
  touching = bonds(pieces)
  for done, (crumb, droplet) in touching {
    invariant is_regrouping(pieces, stuck) and are_clumps_sound(stuck)
    invariant every group: Set<Int> {
      if stands_alone(group, pieces) { stands_alone(group, stuck) }
    }

    invariant every (i, j) in touching[..done] { are_joined(stuck[i], stuck[j]) }

    stuck = joined(stuck, crumb, droplet)
  }

  stuck
}

// The positions of each crumb and droplet that touch.
pub fn bonds(pieces: [Piece]) -> List<(Int, Int)> {
  claim every (i, j) in result {
    0 <= i < pieces.size and 0 <= j < pieces.size and is_bond(pieces[i], pieces[j])
  }

  claim every i, a in pieces {
    every j, b in pieces {
      if is_bond(a, b) { result.has((i, j)) }
    }
  }

  var found = List<(Int, Int)>()
  for i, crumb in pieces {
    for j, droplet in pieces {
      if is_bond(crumb, droplet) { found.push((i, j)) }
    }
  }

  found
}

// A clump's number is the position of one of its crumbs, so a loose crumb's own is always unused.
fn joined(pieces: [Piece], crumb: Int, droplet: Int) -> List<Piece> {
  state: State = if pieces[crumb].state == :loose { :clumped(crumb) } else { pieces[crumb].state }
  absorbed = pieces[droplet].state
  List.filled_by(pieces.size, i => {
    is_member = i == crumb or i == droplet or (absorbed != :loose and pieces[i].state == absorbed)
    if is_member { Piece { ..pieces[i], state } } else { pieces[i] }
  })
}
