// Turns cubes into rocks and leaves by moving their corners. Faces that shared a corner still do,
// so the lattice's rules about edges carry over to what's drawn.
import ../geometry/quad { Quad }
import ../geometry/space { Vector }
import ../rules/grid
import ../rules/lattice { Corner, Face }
import ./plan { Plan }

// No corner moves half a cell along any axis, so two faces can collide only if they share a corner.
const reach = 0.47
const smoothing_rounds = 3

// `faces` has the numbers of the faces that meet here.
data Vertex { home: Vector, at: Vector, faces: List<Int> = [] }

// `faces` has the numbers of each face's vertices.
type Mesh { vertices: List<Vertex> = [], faces: List<[Int; 4]> = [] }

// Returns the shape of each face. All are well shaped, and none goes through another.
pub fn carve(tank: Plan, faces: [Face]) -> List<Quad> {
  var mesh = Mesh(faces)
  mesh.pull(tank, faces)
  for _ in 0..smoothing_rounds {
    mesh.smooth(tank, faces)
    mesh.pull(tank, faces)
  }

  mesh.untangle()
  mesh.quads()
}

fn Mesh.new(faces: [Face]) -> Mesh {
  var mesh = Mesh {}, numbers = Map<Corner, Int>()
  for index, face in faces {
    var corners = [0; 4]
    for side in 0..4 {
      corner = face.corner(side)
      number = numbers.get_or_insert(corner, mesh.vertices.size)
      home = space.place_of(corner)
      if number == mesh.vertices.size { mesh.vertices.push(Vertex { home, at: home }) }
      mesh.vertices[number].faces.push(index)
      corners[side] = number
    }

    mesh.faces.push(corners)
  }

  mesh
}

fn Mesh.quad(self, face: Int) -> Quad {
  [a, b, c, d] = @faces[face]
  Quad { corners: [@vertices[a].at, @vertices[b].at, @vertices[c].at, @vertices[d].at] }
}

fn Mesh.quads(self) -> List<Quad> { List.filled_by(@faces.size, face => @quad(face)) }

// Evens out the sizes of neighboring faces. Panes are left with their square corners.
fn Mesh.smooth(edit self, tank: Plan, faces: [Face]) {
  centers = @quads().map(shape => shape.center())
  for edit vertex in @vertices {
    if vertex.at == vertex.home
        or vertex.faces.any(face => tank.material_of(faces[face]) == :pane) {
      continue
    }

    var total = Vector {}
    for face in vertex.faces { total += centers[face] }
    vertex.at = total / F64(vertex.faces.size)
  }
}

fn Mesh.pull(edit self, tank: Plan, faces: [Face]) {
  for index, face in faces {
    part = tank.part_under(face) else continue
    for number in @faces[index] {
      edit vertex = @vertices[number]
      vertex.at = tethered(part.shape.pull(vertex.at, space.along(face.outward)), vertex.home)
    }
  }
}

fn tethered(at: Vector, home: Vector) -> Vector {
  Vector(
    tether(at.x, home.x, grid.width),
    tether(at.y, home.y, grid.height),
    tether(at.z, home.z, grid.depth),
  )
}

// A corner on one of the tank's walls may only slide along it.
fn tether(at: F64, home: F64, far_wall: Int) -> F64 {
  if home == 0.0 or home == F64(far_wall) { home } else { at.clamp(home - reach, home + reach) }
}

// Eases bad faces back toward their cubes until none is left. That ends, since cubes are never bad.
fn Mesh.untangle(edit self) {
  var suspects = Set.of(List.filled_by(@vertices.size, number => number))
  while not suspects.is_empty() {
    var to_ease = Set<Int>()
    for suspect in suspects {
      for face in @bad_faces_at(@vertices[suspect]) { add_all(edit to_ease, @faces[face]) }
    }

    suspects = Set()
    for number in to_ease {
      edit vertex = @vertices[number]
      vertex.at = vertex.at.mix(vertex.home, 0.12)
      for face in vertex.faces { add_all(edit suspects, @faces[face]) }
    }
  }
}

fn add_all(edit set: Set<Int>, numbers: [Int]) {
  for number in numbers { set.add(number) }
}

fn Mesh.bad_faces_at(self, vertex: Vertex) -> List<Int> {
  shapes = vertex.faces.map(face => @quad(face))
  var bad = List<Int>()
  for i, shape in shapes {
    if not shape.is_well_shaped() { bad.push(vertex.faces[i]) }
    for j, other in shapes {
      if i != j and shape.pierces(other) { bad.extend([vertex.faces[i], vertex.faces[j]]) }
    }
  }

  bad
}
