// The strip in words: each run of tiles that are made of the same thing.
import ../terrarium/plan { Material }

// Tiles are numbered from 1.
pub data Stretch { material: Material, key first: Int, last: Int }

pub fn of(materials: [Material]) -> List<Stretch> {
  var stretches = List<Stretch>()
  for i, material in materials {
    if i > 0 and material == materials[i - 1] {
      stretches[stretches.size - 1].last = i + 1
    } else {
      stretches.push(Stretch { material, first: i + 1, last: i + 1 })
    }
  }

  stretches
}

pub fn Stretch.numbers(self) -> Text {
  if @first == @last { "{@first}" } else { "{@first}–{@last}" }
}

test "a material that she comes back to gets a new stretch" {
  found =
    of([:soil, :soil, :rock, :soil]).map(stretch => "{stretch.numbers()} {stretch.material.name}")
  expect found == ["1–2 soil", "3 rock", "4 soil"]
}
