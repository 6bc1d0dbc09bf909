import ../rules/cook
import ../rules/recipe { Recipe }
import ./camera { Camera }
import ./fruit
import ./polygons { circle, covers }

// The shapes that `fill_body` paints. dome.tests reads them back from a real canvas.
fn painted(runs: [List<Joint>]) -> List<List<Vec2<F64>>> {
  var polygons = List<List<Vec2<F64>>>()
  for run in runs {
    polygons.push(
      run.map(joint => joint.edge(0.0, 1.0)) + run.reversed().map(joint => joint.edge(0.0, -1.0))
    )
    for joint in run {
      if joint.is_knobbly { polygons.push(circle(joint.center, joint.radius)) }
    }
  }

  polygons
}

// Places all round the edges of some polygons.
fn edge_places(polygons: [List<Vec2<F64>>]) -> List<Vec2<F64>> {
  var places = List<Vec2<F64>>()
  for polygon in polygons {
    for i, from in polygon {
      for step in 0..20 {
        places.push(from.mix(polygon[(i + 1) % polygon.size], F64(step) / 20.0))
      }
    }
  }

  places
}

// How far the paint goes beyond the beads, at the worst.
fn overshoot_mm(strand: Strand, lens: Lens, polygons: [List<Vec2<F64>>]) -> F64 {
  disks = strand.beads.map(bead => (lens.project(bead.center.direction()), bead.radius_mm()))
  var most = 0.0
  for place in edge_places(polygons) {
    var least = F64.infinity()
    for (center, radius) in disks {
      least = min(least, (place - center).length() / per_mm - radius)
    }

    most = max(most, least)
  }

  most
}

// How far the beads that face the player stick out of the paint. The ends are sunk in the rim.
fn shortfall_mm(strand: Strand, lens: Lens, polygons: [List<Vec2<F64>>]) -> F64 {
  edges = edge_places(polygons)
  var most = 0.0
  for bead in strand.beads[2..strand.beads.size - 2] {
    if lens.nearness(bead.center.direction()) < 0.6 { continue }
    for place in circle(lens.project(bead.center.direction()), bead.radius_mm() * per_mm) {
      if polygons.any(polygon => covers(polygon, place)) { continue }
      nearest = edges.min_by(edge => (edge - place).length()) else panic("the strand isn't painted")
      most = max(most, (nearest - place).length() / per_mm)
    }
  }

  most
}

test "a strand is painted as thick as its beads, to within a quarter of a millimeter" {
  set_time_limit(120s)
  cage = cook.make_cage(each(Recipe.all), each(1, 2))
  for camera in [Camera { round: 2.9, up: 0.42 }, Camera { round: 0.7, up: 1.0 }] {
    lens = camera.lens()
    for strand in cage.strands {
      ribbons = Ribbons([strand], lens)
      polygons = painted(ribbons.near + ribbons.far)
      expect overshoot_mm(strand, lens, polygons) < 0.25
      expect shortfall_mm(strand, lens, polygons) < 0.25
    }
  }
}

test "seen head on, the widest berry that a gap admits just grazes the painted sugar" {
  set_time_limit(120s)
  cage = cook.make_cage(each(Recipe.all), 2)
  for opening in cage.openings {
    lens = Camera.facing(opening.spot()).lens()
    edges = edge_places(painted(Ribbons(cage.strands, lens).near))
    room = edges.map(edge => (edge - lens.center).length()).min() else panic("there's no paint")
    expect room.is_near(fruit.painted_radius(opening.width), 0.15 * per_mm)
  }
}
