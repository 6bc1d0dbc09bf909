// What the cage in play and a cage that's looked back at both need in order to move.

// Then the making is skipped, and the camera cuts instead of gliding.
pub fn prefers_stillness() -> Bool { Window.matches_media("(prefers-reduced-motion: reduce)") }

// Gives `advance` the seconds that each frame took, until the caller is stopped.
pub fn each_frame(advance: fn(F64)) {
  var last_frame = await Window.next_frame()
  loop {
    now = await Window.next_frame()

    // A hidden tab gets no frames, so a long gap counts as a short one, and the turn isn't missed.
    advance(min(now - last_frame, 250.0) / 1000.0)
    last_frame = now
  }
}
