import random
import ../knots/known { Origin }
import ./poses { loose }

test "an overhand knot with any crossing switched can be made from a plain cord" {
  var rng = random.new(1)
  switched = Origin.tied(:overhand, false).diagram().with_switch(each(0..3))
  cord = decoy(switched, loose(:overhand, false), edit rng) else panic("it's no knot")
  expect cord.history.origin == :plain and cord.diagram() == switched
}

test "a real knot can't be made from a plain cord" {
  var rng = random.new(1)
  expect decoy(Origin.tied(:overhand, false).diagram(), loose(:overhand, false), edit rng) is none

  // This switch only turns a figure-nine into an overhand knot.
  still_knotted = Origin.tied(:figure_nine, false).diagram().with_switch(0)
  expect decoy(still_knotted, loose(:figure_nine, false), edit rng) is none
}
