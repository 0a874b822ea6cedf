const limits = Limits {
  weight: Bounds { lower: 6, upper: 10 },
  traffic: Bounds { lower: 60, upper: 100 },
}

expect limits.exceeded_by(Load { weight: 10, traffic: 100, last_traffic: 500 }) is none
expect limits.exceeded_by(Load { weight: 11 }) == :weight
expect limits.exceeded_by(Load { traffic: 101 }) == :traffic
expect limits.exceeded_by(Load { weight: 11, traffic: 500 }) == :weight

test "neighbors merge only if both are quiet" {
  quiet = Load { weight: 6, traffic: 60, last_traffic: 60 }
  expect limits.allow_merging(quiet, Load {})

  loud = each(Load { weight: 7 }, Load { traffic: 61 }, Load { last_traffic: 61 })
  expect not limits.allow_merging(loud, Load {}) and not limits.allow_merging(Load {}, loud)
}

test "quiet neighbors merge only if they fit together" {
  quiet = Load { weight: 6, traffic: 60, last_traffic: 60 }
  expect limits.allow_merging(quiet, Load { weight: 4, traffic: 40, last_traffic: 40 })

  too_much = each(Load { weight: 5 }, Load { traffic: 41 }, Load { last_traffic: 41 })
  expect not limits.allow_merging(quiet, too_much)
}

test "without limits on traffic, only weight matters" {
  by_weight = Limits { weight: limits.weight }
  busy = Load { traffic: 1000, last_traffic: 1000 }
  expect by_weight.exceeded_by(busy) is none and by_weight.allow_merging(busy, busy)
}

test "the largest loads don't overflow the test for merging" {
  most = Int.max_value()
  widest = Limits { weight: Bounds { lower: most, upper: most } }
  expect not widest.allow_merging(Load { weight: most }, Load { weight: most })
}
