// The inside of the log, or the space between the bark and the glass. It only looks like a hollow
// from within, so the camera follows her in.
import ../geometry/space { Vector }
import ../rules/lattice { Face }
import ../terrarium/plan { Material, Part }
import ../terrarium/world { Facet, World }

// The eye keeps this far from a wall, which would otherwise be seen edge on.
const clearance = 0.75

// It also keeps this far from her, and that comes first.
pub const nearest_to_her = 2.1

// `center` is a point on its axis.
pub type Hollow { pub readonly material: Material, center: Vector, axis: Vector, radius: F64 }

fn inside_of(part: Part) -> Hollow? {
  if part.material is not (:log | :bark) { return none }
  :tube(from, to, _, inner) = part.shape else return none
  Hollow { material: part.material, center: from, axis: (to - from).unit(), radius: inner }
}

// The hollow that this face is an inside wall of.
pub fn walled_by(tank: World, face: Face) -> Hollow? {
  around = try inside_of(try tank.plan.part_under(face))
  wall = tank.facet(face)
  if around.off_axis(wall.quad.center()).unit().dot(wall.normal) < -0.5 { around } else { none }
}

fn Hollow.off_axis(self, point: Vector) -> Vector { (point - @center).without(@axis) }

// A point near `eye` that's in the hollow, or looks in at one of its ends or through its glass.
pub fn Hollow.viewpoint(self, eye: Vector, focus: Vector) -> Vector {
  aside = @off_axis(eye)
  var inside = eye - aside.unit() * max(aside.length() - @radius + clearance, 0.0)

  // The back glass cuts the bark's tube in half.
  inside.z = max(inside.z, clearance)

  // If she faces a wall there's no room behind her, so the eye goes over her back.
  up = -@off_axis(focus).unit()
  (behind, height) = ((inside - focus).without(up), (inside - focus).dot(up))
  least_height = max(nearest_to_her.powi(2) - behind.dot(behind), 0.0).sqrt()
  inside += up * max(least_height - height, 0.0)

  // If that brings it up against the glass, it goes through, and looks in from beyond.
  if inside.z < clearance / 2.0 { inside.z = -clearance }
  inside
}

// The glass that the bark curls against is damp, which helps it to show.
pub fn is_misted(tank: World, facet: Facet) -> Bool {
  facet.material == :glass
    and tank.plan.parts.filter_map(inside_of)
      .any(curl => curl.material == :bark and curl.holds(facet.quad.center()) > 0.0)
}

// It's 1 for a point in the hollow or in line with it, and falls to 0 at the wall.
pub fn Hollow.holds(self, point: Vector) -> F64 {
  ((@radius - @off_axis(point).length()) / 0.2).clamp(0.0, 1.0)
}
