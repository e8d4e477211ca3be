import ../knots/diagram { Diagram }
import ../shapes/curve { restrung }
import ../shapes/helpers { cord_through, curl_of }
import ./motion { watch }

test "each still has the diagram that its shape shows" {
  curled = curl_of(160.0)
  straight = restrung(cord_through([]), curled.size)
  curling = watch(Diagram.plain(), straight, curled, Grip {}) else panic("it adds a curl")
  cord = Cord.begun(:plain, curling) else panic("a plain cord can be curled")
  uncurling = watch(cord.diagram(), curled, straight, Grip {}) else panic("it removes a curl")
  both = cord.after(uncurling) else panic("a curl can be removed")

  expect both.last_frame() == 2 * frames_per_motion
  expect [0, frames_per_motion, both.last_frame()].map(n => both.still(n).moves_made) == [0, 1, 2]
  for frame in 0..=both.last_frame() {
    still = both.still(frame)
    expect silhouette(still.beads).outline == still.diagram.outline()
  }

  expect both.after(uncurling) is none
}
