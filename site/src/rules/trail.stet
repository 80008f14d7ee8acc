// The faces that the gecko has walked, in order. The last one is where she stands.
import ./crossing { Arrival, is_step }
import ./grid { Grid }
import ./lattice { Face, Side }

pub spec fn is_walk(grid: Grid, faces: [Face]) -> Bool {
  faces.size >= 1
    and grid.is_surface(faces[0])
    and every i in 1..faces.size { is_step(grid, faces[i - 1], faces[i]) }
}

// The faces that she's on if she starts at `from`, and leaves by each of these sides in turn.
pub spec fn path(grid: Grid, from: Face, sides: [Side]) -> [Face] {
  claim result.size == sides.size + 1 and result[0] == from

  side = sides.last() else return [from]
  before = path(grid, from, sides[..sides.size - 1])
  before + [crossing.cross(grid, before[sides.size - 1], side).face]
}

// No other file can write these fields, so nothing can move her except by a lawful step.
pub type Trail { pub readonly grid: Frozen<Grid>, pub readonly faces: List<Face> }
  claim is_walk(@grid.value, @faces)
  // She is never inside a solid, and never outside the tank.
  claim every face in @faces {
    grid.is_in_tank(face.air()) and @grid.value.part_at(face.air()) is none
  }
  claim every method { continues(self, old self) }

// Whether a trail is an earlier one, on the same ground, with perhaps more faces at its end.
pub spec fn continues(later: Trail, earlier: Trail) -> Bool {
  identical(later.grid, earlier.grid)
    and later.faces.size >= earlier.faces.size
    and every i, face in earlier.faces { later.faces[i] == face }
}

pub fn Trail.new(ground: Frozen<Grid>, start: Face) -> Trail {
  require ground.value.is_surface(start)
  claim result.faces == [start] and identical(result.grid, ground)

  Trail { grid: ground, faces: [start] }
}

pub fn Trail.here(self) -> Face { @faces[@faces.size - 1] }

pub fn Trail.cross(edit self, side: Side) -> Arrival {
  claim result == crossing.cross(@grid.value, old @here(), side)
  claim @faces == old @faces + [result.face]
  claim identical(@grid, old @grid)

  arrival = crossing.cross(@grid.value, @here(), side)
  @faces.push(arrival.face)
  arrival
}

pub fn Trail.cross_each(edit self, sides: [Side]) {
  spec over = path(old @grid.value, old @here(), sides)
  claim @faces == old @faces + over[1..] and @here() == over[sides.size]

  for i, side in sides {
    invariant identical(@grid, old @grid)
    invariant @faces == old @faces + path(@grid.value, old @here(), sides[..i])[1..]
    invariant @here() == path(@grid.value, old @here(), sides[..i])[i]

    prove sides[..i + 1][..i] == sides[..i]
    _ = @cross(side)
  }
}
