// A bead's shadow is the lines from the middle of the dome along which it stops a berry. This
// proves that a shadow is convex, as ceiling.stet needs. Nothing in this file is part of the built
// page.
import ./fit { Width, blocks }
import ./overlap { spare }
import ./sugar { Aim, Bead, Point }

pub spec data Ray { x: Int, y: Int, z: Int }

spec fn Ray.through(point: Point) -> Ray { Ray { x: point.x, y: point.y, z: point.z } }
spec fn Ray.along(aim: Aim) -> Ray { Ray { x: aim.x, y: aim.y, z: aim.z } }
spec fn Ray.dot(self, other: Ray) -> Int { @x * other.x + @y * other.y + @z * other.z }
spec fn Ray.times(self, n: Int) -> Ray { Ray { x: n * @x, y: n * @y, z: n * @z } }

spec fn Ray.plus(self, other: Ray) -> Ray {
  Ray { x: @x + other.x, y: @y + other.y, z: @z + other.z }
}

spec fn in_cone(axis: Ray, spare_room: Int, ray: Ray) -> Bool {
  axis.dot(ray) > 0 and spare_room * ray.dot(ray) < axis.dot(ray) * axis.dot(ray)
}

pub spec fn shades(bead: Bead, width: Width, ray: Ray) -> Bool {
  in_cone(Ray.through(bead.center), spare(bead, width), ray)
}

// A bead that shades three rays blocks every aim that's in line with a mix of them.
pub proof fn a_shadow_has_no_holes(
  bead: Bead,
  width: Width,
  u: Ray,
  v: Ray,
  w: Ray,
  a: Int,
  b: Int,
  c: Int,
  aim: Aim,
  scale: Int,
) {
  require shades(bead, width, u), shades(bead, width, v), shades(bead, width, w)
  require a >= 0, b >= 0, c >= 0, a + b + c > 0, scale > 0
  require a * u.x + b * v.x + c * w.x == scale * aim.x
  require a * u.y + b * v.y + c * w.y == scale * aim.y
  require a * u.z + b * v.z + c * w.z == scale * aim.z
  claim blocks(bead, aim, width)

  axis = Ray.through(bead.center)
  s = spare(bead, width)
  length_is_no_matter(axis, s, u, a)
  length_is_no_matter(axis, s, v, b)
  length_is_no_matter(axis, s, w, c)
  a_cone_holds_sums(axis, s, u.times(a), v.times(b))
  a_cone_holds_sums(axis, s, u.times(a).plus(v.times(b)), w.times(c))
  length_is_no_matter(axis, s, Ray.along(aim), scale)
  prove in_cone(axis, s, Ray.along(aim))
}

proof fn length_is_no_matter(axis: Ray, s: Int, ray: Ray, n: Int) {
  claim if n > 0 { in_cone(axis, s, ray.times(n)) == in_cone(axis, s, ray) }

  prove axis.dot(ray.times(n)) == n * axis.dot(ray)
  prove ray.times(n).dot(ray.times(n)) == n * n * ray.dot(ray)
}

proof fn a_cone_holds_sums(axis: Ray, s: Int, u: Ray, v: Ray) {
  claim if in_cone(axis, s, u) and in_cone(axis, s, v) { in_cone(axis, s, u.plus(v)) }

  // The first and last terms are known to be small enough, which leaves the one in the middle.
  prove u.plus(v).dot(u.plus(v)) == u.dot(u) + 2 * u.dot(v) + v.dot(v)

  if in_cone(axis, s, u) and in_cone(axis, s, v) and s > 0 {
    cauchy_schwarz(u, v)
    cross_term_is_smaller(s, u.dot(u), u.dot(v), v.dot(v), axis.dot(u), axis.dot(v))
  }
}

proof fn cauchy_schwarz(u: Ray, v: Ray) {
  claim u.dot(v) * u.dot(v) <= u.dot(u) * v.dot(v)

  // What's left over is the squared length of their cross product.
  cross = Ray { x: u.y * v.z - u.z * v.y, y: u.z * v.x - u.x * v.z, z: u.x * v.y - u.y * v.x }
  prove u.dot(u) * v.dot(v) - u.dot(v) * u.dot(v) == cross.dot(cross)
  prove cross.dot(cross) >= 0
}

proof fn cross_term_is_smaller(s: Int, uu: Int, uv: Int, vv: Int, p: Int, q: Int) {
  require s > 0, uu >= 0, vv >= 0, p > 0, q > 0
  require s * uu < p * p, s * vv < q * q, uv * uv <= uu * vv
  claim s * uv <= p * q

  product_grows(s * uu, s * vv, p * p, q * q)
  mul_monotonic(uv * uv, uu * vv, s * s)
}
