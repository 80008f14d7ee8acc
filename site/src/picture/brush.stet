// The few kinds of mark that everything is drawn with.
import browser
import math { tau }
import ../geometry/plane { Point }

pub type Pen = CanvasRenderingContext2D

// Gives the canvas this many of its own pixels to each of the page's, and returns its size on the
// page.
pub fn fit(canvas: HTMLCanvasElement, pen: Pen, density: F64) -> Point {
  size = Point(F64(canvas.client_width), F64(canvas.client_height))
  resize(canvas, pen, size, density)
  size
}

pub fn resize(canvas: HTMLCanvasElement, pen: Pen, size: Point, density: F64) {
  (width, height) =
    ((size.x * density).to_int_clamped(1, 8192), (size.y * density).to_int_clamped(1, 8192))
  if canvas.width != width or canvas.height != height {
    canvas.width = width
    canvas.height = height
  }

  pen.set_transform(density, 0.0, 0.0, density, 0.0, 0.0)
  pen.line_cap = :round
  pen.line_join = :round
}

pub fn trace_path(pen: Pen, points: [Point]) {
  pen.begin_path()
  for point in points { pen.line_to(point.x, point.y) }
}

pub fn polygon(pen: Pen, points: [Point], color: Str) {
  trace_path(pen, points)
  pen.fill_style = color
  pen.fill()
}

pub fn line(pen: Pen, points: [Point], width: F64, color: Str) {
  trace_path(pen, points)
  pen.line_width = width
  pen.stroke_style = color
  pen.stroke()
}

pub fn ring(pen: Pen, points: [Point], width: F64, color: Str) {
  line(pen, points + points[..1], width, color)
}

pub fn disc(pen: Pen, center: Point, radius: F64, color: Str) {
  pen.begin_path()
  pen.arc(center.x, center.y, radius, 0, tau)
  pen.fill_style = color
  pen.fill()
}

// A light that fades to nothing at its rim. `channels` is its color, as in "255 200 120".
pub fn glow(pen: Pen, center: Point, radius: F64, channels: Str, strength: F64) {
  fade = pen.create_radial_gradient(center.x, center.y, 0, center.x, center.y, radius)
  fade.add_color_stop(0, "rgb({channels} / {strength.to_fixed(3)})")
  fade.add_color_stop(0.4, "rgb({channels} / {(strength * 0.35).to_fixed(3)})")
  fade.add_color_stop(1, "rgb({channels} / 0)")
  pen.fill_style = fade
  pen.fill_rect(center.x - radius, center.y - radius, radius * 2.0, radius * 2.0)
}

// Five splayed toes, each with a round pad. `ahead` and `aside` are each as long as a toe.
pub fn footprint(pen: Pen, at: Point, ahead: Point, aside: Point, color: Str) {
  size = (ahead.length() + aside.length()) / 2.0
  toes = [-1.6, -0.8, 0.0, 0.8, 1.6].map(angle => at + ahead * angle.cos() + aside * angle.sin())
  line(pen, toes.flat_map(toe => [at, toe]), size * 0.26, color)
  pen.begin_path()
  for toe in toes {
    pen.move_to(toe.x, toe.y)
    pen.arc(toe.x, toe.y, size * 0.25, 0, tau)
  }

  pen.fill_style = color
  pen.fill()
}

pub fn star(pen: Pen, center: Point, radius: F64, color: Str) {
  points = List.filled_by(
    8,
    i => center
      + Point.at_angle(tau * F64(i) / 8.0) * (if i % 2 == 0 { radius } else { radius * 0.34 }),
  )
  polygon(pen, points, color)
}

// Words go to the canvas through a port, so that a claim can say what they are, and a test can read
// them.
pub port Lettering {
  // Outlines and fills them, squeezed to this width if they're wider.
  write(pen: Pen, words: Str, at: Point, width: F64)
}

pub data CanvasLettering {}

pub CanvasLettering is Lettering {
  fn write(self, pen: Pen, words: Str, at: Point, width: F64) {
    pen.stroke_text(words, at.x, at.y, max_width: width)
    pen.fill_text(words, at.x, at.y, max_width: width)
  }
}
