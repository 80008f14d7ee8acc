import ../rules/crossing
import ../rules/lattice { next_side }

test "faces that share an edge on the lattice still share it once they're carved" {
  world = World(each(1..=5))
  for face, facet in world.facets {
    for side in 0..4 {
      arrival = crossing.cross(world.grid.value, face, side)
      beyond = world.facet(arrival.face).quad
      expect facet.quad.corners[side] == beyond.corners[next_side(arrival.side)]
      expect facet.quad.corners[next_side(side)] == beyond.corners[arrival.side]
    }
  }
}

test "every carved face is fit to walk on, and none goes through any other" {
  shapes = World(each(1..=3)).facets.values().map(facet => facet.quad)
  centers = shapes.map(shape => shape.center())
  for i, shape in shapes {
    expect shape.is_well_shaped()
    for j, center in centers {
      // No corner is 2 units from the center of its face.
      if i != j and (center - centers[i]).length() < 4.0 { expect not shape.pierces(shapes[j]) }
    }
  }
}
