import ./helpers { cord_through, curl_of }
import ./point { origin, point }

fn crossing_at(x: F64, sine: F64 = 1.0) -> Crossing {
  Crossing { spot: point(x, 0.0), first: 0.0, second: 9.0, sine }
}

test "a straight cord and a roomy curl can be read, and a tiny curl can't" {
  expect is_readable(cord_through([]))
  expect is_readable(curl_of(160.0))
  expect not is_readable(curl_of(50.0))
}

test "a cord has to stay on the table, and between its ends" {
  expect is_on_table(cord_through([(480.0, 30.0)]))
  expect not is_on_table(cord_through([(480.0, 5.0)]))
  expect not is_on_table(cord_through([(880.0, 100.0)]))
  expect not is_readable([]) and not is_readable([origin])
}

test "crossings can't be crowded or shallow" {
  expect are_distinct([crossing_at(0.0), crossing_at(51.0)])
  expect not are_distinct([crossing_at(0.0), crossing_at(200.0), crossing_at(47.0)])
  expect not are_distinct([crossing_at(0.0, sine: 0.5)])
}

test "strands that don't cross can't come close" {
  neck = each(10.0, 30.0)
  half = [(-150.0, 320.0), (-neck, 230.0), (-70.0, 120.0)]
  places = half.list() + [(0.0, 60.0)] + half.reversed().map(((x, y)) => (-x, y))
  beads = cord_through(places.map(((x, y)) => (480.0 + x, y)))
  expect crossings(beads).is_empty()
  expect is_readable(beads) == (neck == 30.0)
}

// So a test knows that a shape was refused for its crossings, and not for something else.
fn passes_the_other_checks(beads: [Point]) -> Bool {
  is_on_table(beads) and is_smooth(beads) and keeps_clear(beads, crossings(beads))
}

// A tall curl whose strands are straight where they cross, at this angle.
fn crossing_at_angle(degrees: F64) -> List<Point> {
  half = (degrees / 2.0).to_radians()
  slope = [-150.0, -75.0, 0.0, 75.0, 180.0].map(along => (along * half.sin(), -along * half.cos()))
  rising = [(-170.0, 190.0)].list() + slope
  places = rising + [(0.0, -250.0)] + rising.reversed().map(((x, y)) => (-x, y))
  cord_through(places.map(((x, y)) => (480.0 + x, 320.0 + y)))
}

test "a cord can be read if it crosses itself at 44 degrees, and not at 39.9" {
  (degrees, can_be_read) = each((44.0, true), (39.9, false))
  beads = crossing_at_angle(degrees)
  expect crossings(beads) is [met] and met.sine.asin().to_degrees().is_near(degrees, 0.05)
  expect passes_the_other_checks(beads) and is_readable(beads) == can_be_read
}

// A fold that's laid squarely across a straight strand, with its two sides this far apart.
fn fold_of_width(width: F64) -> List<Point> {
  (left, right) = (480.0 - width / 2.0, 480.0 + width / 2.0)
  across = [(300.0, 320.0), (560.0, 320.0), (620.0, 320.0), (680.0, 400.0), (600.0, 480.0)]
  up = [(right, 410.0), (right, 350.0), (right, 290.0), (right, 240.0), (540.0, 150.0)]
  down = [(420.0, 150.0), (left, 240.0), (left, 290.0), (left, 350.0), (left, 440.0)]
  away = [(560.0, 570.0), (720.0, 520.0), (750.0, 380.0)]
  cord_through(across.list() + up.list() + [(480.0, 90.0)] + down.list() + away.list())
}

test "a cord can be read if its crossings are 4.3 cord widths apart, and not under 4" {
  (widths, can_be_read) = each((4.3, true), (3.95, false))
  beads = fold_of_width(widths * cord_width)
  expect crossings(beads) is [one, other]
    and one.spot.distance(other.spot).is_near(widths * cord_width, 0.1)
  expect passes_the_other_checks(beads) and is_readable(beads) == can_be_read
}

test "a cord can't be read if it hangs off the table, or has a sharp corner" {
  expect is_readable(cord_through([(480.0, 30.0)]))
  expect not is_readable(cord_through([(480.0, 5.0)]))
  (height, can_be_read) = each((100.0, true), (200.0, false))
  tent = [point(left_end, 320.0), point(480.0, 320.0 - height), point(right_end, 320.0)]
  expect is_readable(tent) == can_be_read
}
