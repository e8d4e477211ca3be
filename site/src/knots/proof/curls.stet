// A curl is all one color, so making or undoing one changes nothing else.
import ../diagram { Diagram }
import ../moves { Curl, apply }
import ./coloring { fits_at, shows_knot, with_stretch, without_stretch }

pub proof fn add_curl_keeps(before: Diagram, curl: Curl, after: Diagram, colors: [Int]) {
  require apply(before, :add_curl(curl)) == after and shows_knot(before, colors)
  claim shows_knot(after, with_stretch(colors, curl.at, colors[curl.at]))

  next = with_stretch(colors, curl.at, colors[curl.at])
  prove every n in 0..colors.size {
    colors[n] == next[if n <= curl.at { n } else { n + 2 }]
  }
}

pub proof fn remove_curl_keeps(before: Diagram, curl: Curl, after: Diagram, colors: [Int]) {
  require apply(before, :remove_curl(curl)) == after and shows_knot(before, colors)
  claim shows_knot(after, without_stretch(colors, curl.at))

  next = without_stretch(colors, curl.at)
  prove fits_at(before, colors, curl.at) and fits_at(before, colors, curl.at + 1)
  prove colors[curl.at + 1] == colors[curl.at] and colors[curl.at + 2] == colors[curl.at]
  prove every n in 0..colors.size {
    colors[n] == next[if n <= curl.at { n } else { max(n - 2, curl.at) }]
  }
}
