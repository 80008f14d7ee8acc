// Finds the faces that are connected to a starting face, and a shortest route to each.
import ./crossing { is_step }
import ./grid { Grid }
import ./lattice { Face }
import ./trail { is_walk }

pub spec fn is_route(grid: Grid, faces: [Face], from: Face, to: Face) -> Bool {
  is_walk(grid, faces) and faces[0] == from and faces[faces.size - 1] == to
}

// The faces are listed nearest first. Each but the start was reached from an earlier one, whose
// position is in `came_from`.
pub type Survey {
  pub readonly grid: Frozen<Grid>,
  pub readonly faces: List<Face>,
  came_from: List<Int>,
}
  claim @faces.size >= 1 and @came_from.size == @faces.size
  claim every face in @faces { @grid.value.is_surface(face) }
  claim every i in 1..@faces.size {
    0 <= @came_from[i] < i and is_step(@grid.value, @faces[@came_from[i]], @faces[i])
  }

pub fn Survey.new(ground: Frozen<Grid>, start: Face) -> Survey {
  require ground.value.is_surface(start)
  claim identical(result.grid, ground) and result.faces[0] == start

  var survey = Survey { grid: ground, faces: [start], came_from: [0] }
  var seen = Set.of([start]), at = 0
  while at < survey.faces.size {
    for side in 0..4 {
      next = crossing.cross(ground.value, survey.faces[at], side).face
      if seen.has(next) { continue }
      seen.add(next)
      survey.add(next, at)
    }

    at += 1
  }

  survey
}

fn Survey.add(edit self, face: Face, from: Int) {
  proved require 0 <= from < @faces.size and is_step(@grid.value, @faces[from], face)
  claim identical(@grid, old @grid) and @faces == old @faces + [face]

  @faces.push(face)
  @came_from.push(from)
}

// The faces from the start to the one at this position, including both.
pub fn Survey.route_to(self, position: Int) -> List<Face> {
  require 0 <= position < @faces.size
  claim is_route(@grid.value, result, @faces[0], @faces[position])

  if position == 0 { return [@faces[0]] }
  var route = @route_to(@came_from[position])
  route.push(@faces[position])
  route
}
