import ./drawn_ride
import ./parser
import ./samples { expect_agreement, expect_agreement_on_edges }

test "every operator agrees with the interpreter on the edge values" {
  expect_agreement_on_edges("x = a {each(Operator.all).symbol} b", compile)
}

test "every relation agrees with the interpreter on the edge values" {
  comparison = "{each("", "not")} a {each(Relation.all).symbol} b"
  expect_agreement_on_edges("if {comparison} \{ x = 1 } else \{ x = 2 }", compile)
}

test "the samples agree with the interpreter" (seed: u16) {
  controller = parser.parse(each(samples.overspeed, samples.station, samples.boarding))
  expect_agreement(controller, compile(controller), drawn_ride.readings(controller, seed))
}

test "random controllers agree with the interpreter" {
  for seed in 0..500 {
    controller = parser.parse(samples.random_source(seed))
    expect_agreement(controller, compile(controller), drawn_ride.readings(controller, seed))
  }
}
