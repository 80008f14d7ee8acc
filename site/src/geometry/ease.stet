// The share of a gap that closes in this time. Unlike a fixed share, it suits any frame rate.
pub fn easing(rate: F64, seconds: F64) -> F64 { 1.0 - (-rate * seconds).exp() }

// Runs from 0 to 1 as `share` does, but starts and stops gently.
pub fn smoothly(share: F64) -> F64 {
  t = share.clamp(0.0, 1.0)
  t * t * (3.0 - 2.0 * t)
}
