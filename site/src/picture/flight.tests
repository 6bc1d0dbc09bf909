import ../rules/cook
import ../rules/sample_tries { tried_cage }

test "the berry that's shown never overlaps a strand, and ends up inside only if it fits" {
  set_time_limit(120s)
  cage = cook.make_cage(each(:crown, :curls), 2)
  for opening in 0..8 {
    for excess in [-40, 0, 1, 60] {
      tried = tried_cage(cage, opening, cage.openings[opening].width + excess)
      flight = Flight.of(tried) else panic("its gap is known")
      end = flight.position(flight_seconds)
      expect (end.length() + flight.radius < 0.951) == (excess <= 0)
      expect excess > 0
        or (flight.rest is some(rest)
          and (end - rest).length() < 1e-9
          and (end.z - flight.radius).abs() < 1e-9)
      for step in 0..=70 {
        expect least_room_mm(flight, cage.beads, F64(step) / 20.0) > -1e-6
      }
    }
  }
}

fn least_room_mm(flight: Flight, beads: [Bead], time: F64) -> F64 {
  center = flight.position(time)
  rooms = beads.map(
    bead => ((bead.center.direction() - center).length() - flight.radius) * 60.0 - bead.radius_mm()
  )
  rooms.min() else panic("a cage has beads")
}
