// Where the crickets start. They have their own random numbers, so the furniture owes nothing to
// them.
import random
import ../geometry/space { Vector }
import ../rules/lattice { Face }
import ../rules/survey { Survey }
import ../terrarium/plan { Material }
import ../terrarium/world { World }
import ./cricket { Cricket, round_lasts }

pub const origins: List<Material> = [:soil, :rock, :branch, :log, :bark, :leaf]

// In crossings from her start.
const nearest = 10

// Their clocks are spread evenly over a round, so that they're out of step.
pub fn crickets(tank: Frozen<World>) -> List<Cricket> {
  claim result.map(insect => insect.origin) == origins
  claim every insect in result { identical(insect.world, tank) }

  connected = Survey(tank.grid, tank.start)
  allowed = connected.faces.filter(
    face => tank.value.facet(face).is_cricket_ground()
      and connected.crossings_to(face) is some(crossings)
      and crossings >= nearest
  )
  var rng = random.stream(tank.seed, Material.all.size), released = List<Cricket>()
  for i, origin in origins {
    invariant released.map(insect => insect.origin) == origins[..i]

    faces = allowed.filter(other => tank.plan.material_of(other) == origin)
    open = faces.filter(other => is_in_the_open(tank.value, other))
    face = rng.choice(if open.is_empty() { faces } else { open })
      else panic("there's nowhere on the {origin.name} for a cricket")
    released.push(Cricket(tank, face, round_lasts * F64(i) / F64(origins.size)))
  }

  released
}

// Crickets have no stars, so they start where they can be seen from the front of the tank.
fn is_in_the_open(tank: World, face: Face) -> Bool {
  facet = tank.facet(face)
  (above, outward) = (facet.quad.center() + facet.normal * 0.7, Vector(0.0, 4.5, 18.0))
  facet.normal.dot(outward) > 0.0 and tank.is_clear(above, above + outward)
}
