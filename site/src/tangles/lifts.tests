import ./motion { Grip, watch }
import ./tangler { tangle }

fn curls() -> Twins { tangle(6, :curl, 1) else panic("no tangle was found") }

test "lifting is fair as far as the bare knot, and no further than the twins are alike" {
  twins = curls()
  expect can_be_lifted(twins)
  expect not is_fair_at(twins, frames_to_lift(twins) + frames_per_motion + 10)
}

test "twins can't be lifted if their last motions differ" {
  twins = curls()
  shape = twins.free.shape()
  rests = [Grip {}, Grip { start: 3, end: 9 }].map(grip => {
    watch(twins.free.diagram(), shape, shape, grip) else panic("lying still is a motion")
  })

  for n, rest in rests {
    knotted = twins.knotted.after(rests[0]) else panic("it has that shape")
    free = twins.free.after(rest) else panic("it has that shape")
    expect Twins.of(knotted, free, :curl) is some(rested) and can_be_lifted(rested) == (n == 0)
  }
}
