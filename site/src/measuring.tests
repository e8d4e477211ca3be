// Helpers for the page tests that ask where things are in the window.
import test_tabs { BoundingBox, BrowserTab, css }
import ./pictures/reading { dots_of, least_gap }
import ./playing { number_in, points_of }
import ./shapes/crossings { crossings, silhouette }
import ./shapes/point { Point, point }

pub const smallest_windows: List<(Int, Int)> = [(320, 568), (375, 553), (568, 320)]

// The smallest sizes, and those on each side of where the styles change.
const widths: List<Int> = [320, 375, 554, 568, 735, 736, 1088, 1280]

const heights: List<Int> = [
  320, 367, 368, 375, 376, 415, 511, 512, 553, 568, 640, 687, 688, 735, 736, 800, 880,
]

pub const supported_windows: List<(Int, Int)> =
  widths.flat_map(width => heights.map(height => (width, height))).filter(is_supported)

fn is_supported(window: (Int, Int)) -> Bool {
  smallest_windows.any(((width, height)) => window.0 >= width and window.1 >= height)
}

// How a picture's units become the window's pixels. A picture that's turned has its left end down.
// `room` is the picture's size in pixels, along the cord and across it.
pub data Projection { middle: Point, on_screen: Point, room: Point, scale: F64, is_turned: Bool }

pub fn projection(tab: BrowserTab, place: Int) -> Projection {
  picture = css(".place:nth-child({place}) svg")
  numbers = (tab.attribute(picture, "viewBox") else "").words().list()
  [x, y, width, height] = numbers.filter_map(word => word.to_float()) else panic("no viewBox")

  // A cord's two ends are further apart than the table is deep.
  cord = tab.bounding_box(css(".place:nth-child({place}) .whole"))
  is_turned = cord.height > cord.width
  box = tab.bounding_box(picture)
  (along, across) = if is_turned { (box.height, box.width) } else { (box.width, box.height) }
  Projection {
    middle: point(x + width / 2.0, y + height / 2.0),
    on_screen: point(box.x + box.width / 2.0, box.y + box.height / 2.0),
    room: point(along, across),
    scale: min(along / width, across / height),
    is_turned,
  }
}

pub fn Projection.gap_pixels(self) -> F64 { least_gap * @scale }

pub fn is_close_up(tab: BrowserTab) -> Bool {
  tab.attribute(css(".place:first-child svg"), "viewBox") != "0 0 1000 640"
}

// The square that reaches this many of the picture's units each way from a spot.
pub fn Projection.around(self, spot: Point, reach: F64) -> BoundingBox {
  offset = spot.minus(@middle).times(@scale)
  at = @on_screen.plus(if @is_turned { point(offset.y, -offset.x) } else { offset })
  half = reach * @scale
  BoundingBox { x: at.x - half, y: at.y - half, width: 2.0 * half, height: 2.0 * half }
}

fn dots_in(tab: BrowserTab, place: Int) -> List<Point> {
  dots_of(points_of(tab, ".place:nth-child({place}) .whole"))
}

// The dots from a cord's first crossing to its last.
pub fn tangle_in(tab: BrowserTab, place: Int) -> List<Point> {
  dots = dots_in(tab, place)
  passes = silhouette(dots).places.map(along => along.round().to_int_clamped())
  dots[passes[0]..=passes[passes.size - 1]].list()
}

pub fn window_box(width: Int, height: Int) -> BoundingBox {
  BoundingBox { x: 0.0, y: 0.0, width: F64(width), height: F64(height) }
}

pub fn holds(outer: BoundingBox, inner: BoundingBox) -> Bool {
  outer.x <= inner.x
    and inner.x + inner.width <= outer.x + outer.width
    and outer.y <= inner.y
    and inner.y + inner.height <= outer.y + outer.height
}

// Expects every part that the selector finds to lie inside `outer`, and to overlap no other.
pub fn expect_apart_inside(tab: BrowserTab, outer: BoundingBox, selector: Str) {
  parts = tab.bounding_boxes(css(selector))
  for n, part in parts {
    expect holds(outer, part) and not parts[..n].any(other => other.overlaps(part))
  }
}

pub fn expect_question_in_view(tab: BrowserTab, width: Int, height: Int) {
  window = window_box(width, height)
  expect holds(window, tab.bounding_box(css("main")))
  expect_apart_inside(tab, window, "header, .place, h2, .clock, .lift, .choice")
}

pub fn expect_no_overflow_on_smallest_phone(tab: BrowserTab) {
  for (width, height) in [(320, 568), (568, 320)] {
    tab.resize(width, height)
    expect not tab.overflows_horizontally(css("html"))
  }
}

pub fn expect_pair_readable(tab: BrowserTab) {
  for place in 1..=2 {
    drawn = projection(tab, place)
    expect drawn.gap_pixels() >= 2.0
    mat = tab.bounding_box(css(".place:nth-child({place})"))
    expect tangle_in(tab, place).all(dot => holds(mat, drawn.around(dot, 12.0)))
  }
}

// It's proved that no close-up is larger than 785 by 657.
pub fn expect_room_for_any_tangle(tab: BrowserTab) {
  room = projection(tab, 1).room
  expect least_gap * min(room.x / 785.0, room.y / 657.0) >= 2.0
}

pub fn expect_wide_gaps_or_close_up(tab: BrowserTab) {
  expect is_close_up(tab) or projection(tab, 1).gap_pixels() >= 3.0
}

// A crossing's gaps end this far from its middle, and the ring's line this far from its own.
const gap_reach = 20.0
const ring_reach = 34.0

pub fn expect_nothing_covered(tab: BrowserTab, place: Int) {
  within = ".place:nth-child({place})"
  drawn = projection(tab, place)
  var sights = crossings(dots_in(tab, place)).map(met => drawn.around(met.spot, gap_reach))
  if tab.count(css("{within} .ring")) > 0 {
    middle = point(number_in(tab, "{within} .ring", "cx"), number_in(tab, "{within} .ring", "cy"))
    sights.push(drawn.around(middle, ring_reach))
  }

  mat = tab.bounding_box(css(within))
  expect sights.all(sight => holds(mat, sight))
  for label in tab.bounding_boxes(css("{within} .name, {within} .caption")) {
    expect holds(mat, label) and not sights.any(sight => sight.overlaps(label))
  }
}
