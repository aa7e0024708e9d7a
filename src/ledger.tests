import ./lengths { Gain, no_gain }

const rod = Link { ruined_end: 0, gain: no_gain, takers: [1], spare: 0 }

test "trimmed ends are scrap, and a cane's extra length is left over" {
  halving = Link { ruined_end: 5, gain: Gain { from: 1, to: 4 }, takers: [2], spare: 0 }
  expect account_for([rod, halving], [36, 36, 101], [3600, 0])
    == Account { start: 3600, cane: 2525, scrap: 1000, leftovers: 75 }
}

test "spare pieces are left over" {
  cut = Link { ..rod, takers: [2, 2, 2], spare: 1 }
  expect account_for([rod, cut], [40, 40, 10], [1000, 0])
    == Account { start: 1000, cane: 750, scrap: 0, leftovers: 250 }
}

test "a cut that doesn't divide evenly leaves no crumbs" (units: u16) {
  cut = Link { ..rod, takers: [2, 2, 2] }
  expect account_for([rod, cut], [30, 30, 10], [units, 0]).cane == units
}

test "a cubic kilometer can be counted, and no more" {
  half = List<Size>.filled(50, most_units / 100)
  expect can_count([half, half])
  expect not can_count([half, [1], half])
  expect not can_count(List.filled(20, half))
}
