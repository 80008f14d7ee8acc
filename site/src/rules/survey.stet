// Finds the faces that are connected to a starting face, and a shortest route to each.
import ./crossing { is_step }
import ./grid { Grid }
import ./lattice { Face }
import ./trail { is_walk }

pub spec fn is_route(grid: Grid, faces: [Face], from: Face, to: Face) -> Bool {
  is_walk(grid, faces) and faces[0] == from and faces[faces.size - 1] == to
}

// The faces are listed nearest first. Each but the start was reached from an earlier one, whose
// position is in `came_from`.
pub type Survey {
  pub readonly grid: Frozen<Grid>,
  pub readonly faces: List<Face>,
  came_from: List<Int>,
  crossings: Map<Face, Int>,
}
  claim @faces.size >= 1 and @came_from.size == @faces.size
  claim every face in @faces { @grid.value.is_surface(face) }
  claim every i in 1..@faces.size {
    0 <= @came_from[i] < i and is_step(@grid.value, @faces[@came_from[i]], @faces[i])
  }

pub fn Survey.new(ground: Frozen<Grid>, start: Face) -> Survey {
  require ground.value.is_surface(start)
  claim identical(result.grid, ground) and result.faces[0] == start

  Survey.until(ground, start, (_, _) => false)
}

// Goes only over the faces that it `may_enter`. It ends on coming to a face that `is_enough`, given
// the crossings to it, and by then it has every face that's no farther than that one.
pub fn Survey.over(
  ground: Frozen<Grid>,
  start: Face,
  may_enter: fn(Face) -> Bool,
  is_enough: fn(Face, Int) -> Bool,
) -> Survey {
  require ground.value.is_surface(start)
  claim identical(result.grid, ground) and result.faces[0] == start

  var survey = Survey {
    grid: ground,
    faces: [start],
    came_from: [0],
    crossings: Map.of_pairs([(start, 0)]),
  }

  var at = 0
  while at < survey.faces.size {
    crossings = survey.crossings[survey.faces[at]]
    if is_enough(survey.faces[at], crossings) { break }
    for side in 0..4 {
      next = crossing.cross(ground.value, survey.faces[at], side).face
      if survey.crossings.has(next) or not may_enter(next) { continue }
      survey.add(next, at, crossings + 1)
    }

    at += 1
  }

  survey
}

pub fn Survey.until(ground: Frozen<Grid>, start: Face, is_enough: fn(Face, Int) -> Bool) -> Survey {
  require ground.value.is_surface(start)
  claim identical(result.grid, ground) and result.faces[0] == start

  Survey.over(ground, start, _ => true, is_enough)
}

fn Survey.add(edit self, face: Face, from: Int, crossings: Int) {
  proved require 0 <= from < @faces.size and is_step(@grid.value, @faces[from], face)
  claim identical(@grid, old @grid) and @faces == old @faces + [face]

  @faces.push(face)
  @came_from.push(from)
  @crossings[face] = crossings
}

// The fewest that lead there from the start. It's none for a face that the survey didn't reach.
pub fn Survey.crossings_to(self, face: Face) -> Int? { @crossings.get(face) }

// The faces from the start to the one at this position, including both.
pub fn Survey.route_to(self, position: Int) -> List<Face> {
  require 0 <= position < @faces.size
  claim is_route(@grid.value, result, @faces[0], @faces[position])

  if position == 0 { return [@faces[0]] }
  var route = @route_to(@came_from[position])
  route.push(@faces[position])
  route
}
