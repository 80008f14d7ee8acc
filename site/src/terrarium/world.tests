import ../rules/crossing
import ../rules/lattice { next_side }

test "faces that share an edge on the lattice still share it once they're carved" {
  world = World(each(1..=5))
  for face, facet in world.facets {
    for side in 0..4 {
      arrival = crossing.cross(world.grid.value, face, side)
      beyond = world.facet(arrival.face).quad
      expect facet.quad.corners[side] == beyond.corners[next_side(arrival.side)]
      expect facet.quad.corners[next_side(side)] == beyond.corners[arrival.side]
    }
  }
}

test "every carved face is fit to walk on, and none goes through any other" {
  shapes = World(each(1..=3)).facets.values().map(facet => facet.quad)
  centers = shapes.map(shape => shape.center())
  for i, shape in shapes {
    expect shape.is_well_shaped()
    for j, center in centers {
      // No corner is 2 units from the center of its face.
      if i != j and (center - centers[i]).length() < 4.0 { expect not shape.pierces(shapes[j]) }
    }
  }
}

test "a stone in midair gets no hiding place, until a stem joins it to the ground" {
  var tank = Plan()
  center = Vector(8.5, 8.5, 8.5)
  start = Face { cell: lattice.Cell { x: 0, y: -1, z: 0 }, outward: :up }
  tank.suggest(:ledge, tank.add(:rock, :boulder(center, Vector(2.0, 1.0, 2.0))), :down, center)
  expect World.from_plan(tank, start).hiding_places.is_empty()

  _ = tank.add(:stem, :limb(Vector(8.5, 0.0, 8.5), center, 0.4))
  expect World.from_plan(tank, start).hiding_places.map(place => place.shelter) == [:ledge]
}

// The rules that are proved on the lattice rest on this, to hold of what's drawn.
test "carving moves each corner by under half a cube along each axis" {
  for face, facet in World(each(1..=20)).facets {
    for side in 0..4 {
      moved = facet.quad.corners[side] - space.place_of(face.corner(side))
      expect moved.x.abs() < 0.5 and moved.y.abs() < 0.5 and moved.z.abs() < 0.5
    }
  }
}
