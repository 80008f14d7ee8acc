import ../geometry/space { skyward }

// In pixels, where its head and the tip of an antenna are when it's drawn at its smallest.
fn head_and_feeler(mood: Mood) -> List<Vector> {
  frame = Frame(Vector { x: 1.0 }, skyward)
  strokes = Figure { position: Vector {}, frame, mood, clock: 0.0, traveled: 0.0, size: 1.0 }.head()
  [strokes[0].points[0], strokes[1].points[4]].map(point => point * least_scale)
}

test "each mood has its own pose and its own rim, however small the cricket is drawn" {
  for i, mood in Mood.all {
    for other in Mood.all[..i] {
      (one, two) = (head_and_feeler(mood), head_and_feeler(other))
      expect (one[0] - two[0]).length() > 0.5 and (one[1] - two[1]).length() > 8.0
      expect stance(mood).rim != stance(other).rim
    }
  }
}
