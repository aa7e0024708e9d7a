test "a weight is rounded up to a hundredth of a gram" {
  usual = Shelf {}
  expect usual.weight_of(0) == 0 and usual.weight_of(1) == 0.01
  expect usual.weight_of(1000) == 1.3 and usual.weight_of(1001) == 1.31
  expect Shelf { density: 20 }.weight_of(100_000_000_000_000) == 2_000_000_000_000
}

test "each step's weight is rounded by itself" {
  expect Shelf {}.weigh_out([[1, 1, 1], [3, 0, 0]]).taken == [0.03, 0.01]
}

test "a color is short only if it's limited, and more is needed than there is" {
  shelf = Shelf { stock: Map.of_pairs([(3, 0), (0, 1.3), (1, 1.29), (4, 0)]) }
  expect shelf.weigh_out([[1000], [1000], [1000], [1], [0]]).short == [1, 3]
}
