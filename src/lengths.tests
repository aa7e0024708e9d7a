fn plain(takers: List<Size>, spare: Size = 0) -> Link {
  Link { ruined_end: 0, gain: no_gain, takers, spare }
}

test "halving a cane's width needs a quarter of the length, and the ruined ends" {
  halving = Link { ruined_end: 5, gain: Gain { from: 1, to: 4 }, takers: [2], spare: 0 }
  expect work_backward([plain([1]), halving], 100) == [35, 35, 100]
  expect work_backward([plain([1]), halving], 101) == [36, 36, 101]
}

test "a cut provides for each piece, including the spare ones" {
  quartering = Link { ruined_end: 0, gain: Gain { from: 1, to: 16 }, takers: [3], spare: 0 }
  links = [plain([1]), plain([3, 2, 3], spare: 2), quartering]
  expect work_backward(links, 32) == [70, 70, 2, 32]
}

test "only a cane over the limit is refused" {
  links = [plain([1]), plain([2, 2])]
  expect work_backward(links, 500_000) == [1_000_000, 1_000_000, 500_000]
  expect work_backward(links, 500_001) fails TooLong { step: 1 }
}
