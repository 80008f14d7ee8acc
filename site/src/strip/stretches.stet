// The strip in words: each run of tiles that are made of the same thing.
import ../rules/trail { Trail }
import ../terrarium/plan { Material }
import ../terrarium/world { World }

// Tiles are numbered from 1.
pub data Stretch { material: Material, key first: Int, last: Int }

// The stretches count from 1 to the last tile, with no number left out or given twice.
pub spec fn counts_to(stretches: [Stretch], total: Int) -> Bool {
  last_number(stretches) == total
    and every i, stretch in stretches { stretch.first == last_number(stretches[..i]) + 1 }
}

spec fn last_number(stretches: [Stretch]) -> Int { stretches.last()?.last else 0 }

// Each stretch names the material of every tile in it, and the next one names another.
pub spec fn describes(stretches: [Stretch], materials: [Material]) -> Bool {
  counts_to(stretches, materials.size)
    and (every stretch in stretches { is_true_of(stretch, materials) })
    and (every i in 1..stretches.size { stretches[i].material != stretches[i - 1].material })
}

pub spec fn is_true_of(stretch: Stretch, materials: [Material]) -> Bool {
  1 <= stretch.first <= stretch.last <= materials.size
    and every i in stretch.first - 1..stretch.last { materials[i] == stretch.material }
}

// The list that the player reads.
pub fn along(tank: World, walked: Trail) -> List<Stretch> {
  claim describes(result, walked.faces.map(face => tank.plan.material_of(face)))

  of(walked.faces.map(face => tank.plan.material_of(face)))
}

fn of(materials: [Material]) -> List<Stretch> {
  claim describes(result, materials)

  var stretches = List<Stretch>()
  for i, material in materials {
    if i > 0 and material == materials[i - 1] {
      stretches[stretches.size - 1].last = i + 1
    } else {
      stretches.push(Stretch { material, first: i + 1, last: i + 1 })
    }
  }

  stretches
}

pub fn Stretch.numbers(self) -> Text {
  if @first == @last { "{@first}" } else { "{@first}–{@last}" }
}

test "a material that she comes back to gets a new stretch" {
  found =
    of([:soil, :soil, :rock, :soil]).map(stretch => "{stretch.numbers()} {stretch.material.name}")
  expect found == ["1–2 soil", "3 rock", "4 soil"]
}
