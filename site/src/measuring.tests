// Helpers for the page tests that ask where things are in the window.
import test_tabs { BoundingBox, BrowserTab, css }
import ./pictures/reading { dots_of, least_gap }
import ./playing { points_of }
import ./shapes/point { Point, point }

// How a picture's units become the window's pixels. A picture that's turned has its left end down.
// `room` is the picture's size in pixels, along the cord and across it.
pub data Projection { middle: Point, on_screen: Point, room: Point, scale: F64, is_turned: Bool }

pub fn projection(tab: BrowserTab, place: Int) -> Projection {
  picture = css(".place:nth-child({place}) svg")
  numbers = (tab.attribute(picture, "viewBox") else "").words().list()
  [x, y, width, height] = numbers.filter_map(word => word.to_float()) else panic("no viewBox")

  // A cord's two ends are further apart than the table is deep.
  cord = tab.bounding_box(css(".place:nth-child({place}) .whole"))
  is_turned = cord.height > cord.width
  box = tab.bounding_box(picture)
  (along, across) = if is_turned { (box.height, box.width) } else { (box.width, box.height) }
  Projection {
    middle: point(x + width / 2.0, y + height / 2.0),
    on_screen: point(box.x + box.width / 2.0, box.y + box.height / 2.0),
    room: point(along, across),
    scale: min(along / width, across / height),
    is_turned,
  }
}

pub fn Projection.gap_pixels(self) -> F64 { least_gap * @scale }

// The square that reaches this many of the picture's units each way from a spot.
pub fn Projection.around(self, spot: Point, reach: F64) -> BoundingBox {
  offset = spot.minus(@middle).times(@scale)
  at = @on_screen.plus(if @is_turned { point(offset.y, -offset.x) } else { offset })
  half = reach * @scale
  BoundingBox { x: at.x - half, y: at.y - half, width: 2.0 * half, height: 2.0 * half }
}

pub fn dots_in(tab: BrowserTab, place: Int) -> List<Point> {
  dots_of(points_of(tab, ".place:nth-child({place}) .whole"))
}

pub fn holds(outer: BoundingBox, inner: BoundingBox) -> Bool {
  outer.x <= inner.x
    and inner.x + inner.width <= outer.x + outer.width
    and outer.y <= inner.y
    and inner.y + inner.height <= outer.y + outer.height
}
