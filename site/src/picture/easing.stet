// Goes from 0 to 1 as the time goes from `start` to `end`.
pub fn progress(time: F64, start: F64, end: F64) -> F64 {
  ((time - start) / (end - start)).clamp(0.0, 1.0)
}

// The same, with a gentle start and a gentle stop.
pub fn ease(time: F64, start: F64, end: F64) -> F64 {
  share = progress(time, start, end)
  share * share * (3.0 - 2.0 * share)
}
