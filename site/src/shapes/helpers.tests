import ./curve { through }
import ./point { Point, point }
import ./readable { left_end, right_end }

// A cord across the middle of the table, which goes through these places on its way.
pub fn cord_through(places: [(F64, F64)]) -> List<Point> {
  start = [point(left_end, 320.0), point(left_end + 60.0, 320.0)]
  end = [point(right_end - 60.0, 320.0), point(right_end, 320.0)]
  through(start.list() + places.map(((x, y)) => point(x, y)) + end.list())
}

// A curl whose top is `size` above the middle of the table.
pub fn curl_of(size: F64) -> List<Point> {
  corners = [
    (-1.2, 0.0), (0.0, -0.2), (0.35, -0.7), (0.0, -1.0), (-0.35, -0.7), (0.0, -0.2), (1.2, 0.0),
  ]
  cord_through(corners.map(((x, y)) => (480.0 + x * size, 320.0 + y * size)))
}
