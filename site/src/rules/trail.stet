// The faces that the gecko has walked, in order. The last one is where she stands.
import ./crossing { Arrival, is_step }
import ./grid { Grid }
import ./lattice { Face, Side }

pub spec fn is_walk(grid: Grid, faces: [Face]) -> Bool {
  faces.size >= 1
    and grid.is_surface(faces[0])
    and every i in 1..faces.size { is_step(grid, faces[i - 1], faces[i]) }
}

// No other file can write these fields, so nothing can move her except by a lawful step.
pub type Trail { pub readonly grid: Frozen<Grid>, pub readonly faces: List<Face> }
  claim is_walk(@grid.value, @faces)
  // She is never inside a solid, and never outside the tank.
  claim every face in @faces {
    grid.is_in_tank(face.air()) and @grid.value.part_at(face.air()) is none
  }

pub fn Trail.new(ground: Frozen<Grid>, start: Face) -> Trail {
  require ground.value.is_surface(start)
  claim result.faces == [start]

  Trail { grid: ground, faces: [start] }
}

pub fn Trail.here(self) -> Face { @faces[@faces.size - 1] }

pub fn Trail.cross(edit self, side: Side) -> Arrival {
  claim result == crossing.cross(@grid.value, old @here(), side)
  claim @faces == old @faces + [result.face]
  claim identical(@grid, old @grid)

  arrival = crossing.cross(@grid.value, @here(), side)
  @faces.push(arrival.face)
  arrival
}
