import ./helpers { cord_through, curl_of }
import ./point { origin, point }

fn crossing_at(x: F64, sine: F64 = 1.0) -> Crossing {
  Crossing { spot: point(x, 0.0), first: 0.0, second: 9.0, sine }
}

test "a straight cord and a roomy curl can be read, and a tiny curl can't" {
  expect is_readable(cord_through([]))
  expect is_readable(curl_of(160.0))
  expect not is_readable(curl_of(50.0))
}

test "a cord has to stay on the table, and between its ends" {
  expect is_on_table(cord_through([(480.0, 30.0)]))
  expect not is_on_table(cord_through([(480.0, 5.0)]))
  expect not is_on_table(cord_through([(880.0, 100.0)]))
  expect not is_readable([]) and not is_readable([origin])
}

test "crossings can't be crowded or shallow" {
  expect are_distinct([crossing_at(0.0), crossing_at(48.0)])
  expect not are_distinct([crossing_at(0.0), crossing_at(200.0), crossing_at(47.0)])
  expect not are_distinct([crossing_at(0.0, sine: 0.5)])
}

test "strands that don't cross can't come close" {
  neck = each(10.0, 30.0)
  half = [(-150.0, 320.0), (-neck, 230.0), (-70.0, 120.0)]
  places = half.list() + [(0.0, 60.0)] + half.reversed().map(((x, y)) => (-x, y))
  beads = cord_through(places.map(((x, y)) => (480.0 + x, y)))
  expect crossings(beads).is_empty()
  expect is_readable(beads) == (neck == 30.0)
}
