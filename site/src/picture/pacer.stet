// Gives up some sharpness and detail on a device that can't keep up.

// `quality` falls from 1 to 0. It never rises again, since the picture would flicker between the
// two.
pub type Pacer { pub readonly quality: F64 = 1.0, slow_frames: Int = 0 }

pub fn Pacer.new() -> Pacer { Pacer {} }

pub fn Pacer.record(edit self, seconds: F64) {
  @slow_frames = if seconds > 0.036 { @slow_frames + 1 } else { max(@slow_frames - 1, 0) }
  if @slow_frames == 20 {
    @quality = max(@quality - 0.5, 0.0)
    @slow_frames = 0
  }
}

test "an odd slow frame costs nothing, but a run of them does" {
  var pacer = Pacer()
  for i in 0..300 {
    pacer.record(if i % 3 == 0 { 0.2 } else { 0.016 })
  }

  expect pacer.quality == 1.0
  for _ in 0..100 { pacer.record(0.05) }
  expect pacer.quality == 0.0
}
