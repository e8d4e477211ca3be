import ./helpers { curl_of }
import ./readable { is_readable }

test "a pinched curl rounds out until it can be read, and its ends stay put" {
  pinched = curl_of(150.0).map(bead => {
    if bead.y < 300.0 { point(480.0 + (bead.x - 480.0) * 0.4, bead.y) } else { bead }
  })

  relaxed = settled(pinched)
  expect not is_readable(pinched) and is_readable(relaxed)
  expect crossings(relaxed).size == 1
  expect relaxed.first() == pinched.first() and relaxed.last() == pinched.last()
}
