// The lamp over the tank. Nothing that moves casts a shadow, so each face is lit just once.
import ../geometry/space { Vector }
import ../rules/lattice { Direction }
import ../terrarium/world { World }
import ./color { Color, rgb }

pub const lamp = Vector(13.0, 21.0, 11.5)

const lamplight = rgb(205, 165, 98)
const moonlight = rgb(150, 168, 186)
const off_the_soil = rgb(84, 52, 12)

pub fn falling_on(tank: World, point: Vector, normal: Vector) -> Color {
  above = point + normal * 0.7
  facing = (0.2 + 0.8 * normal.dot((lamp - point).unit())).clamp(0.0, 1.0)
  from_the_room = 0.9 + 0.2 * normal.dot(Vector(-0.4, 0.2, 0.9))
  off_the_soil * (0.4 - 0.6 * normal.y)
    + lamplight * (facing * exposure(tank, above))
    + moonlight * (from_the_room * (0.62 + 0.38 * openness(tank, above, normal)))
}

// The share of the lamp that can be seen from here. It's a wide lamp, so shadows have soft edges.
fn exposure(tank: World, point: Vector) -> F64 {
  bulbs = [Vector(-5.0, 0.0, -1.0), Vector(5.0, 0.0, -1.0), Vector(0.0, 0.0, 4.0)]
  F64(bulbs.count(bulb => tank.is_clear(point, point + (lamp + bulb - point).unit() * 9.0))) / 3.0
}

// It's 1 in the open, and less in a crevice.
fn openness(tank: World, point: Vector, normal: Vector) -> F64 {
  F64(Direction.all.count(way => not tank.is_opaque(point + normal + space.along(way) * 1.1))) / 6.0
}
