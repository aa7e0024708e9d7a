test "a weight is rounded up to a hundredth of a gram" {
  usual = Shelf {}
  expect usual.weight_of(0) == 0 and usual.weight_of(1) == 0.01
  expect usual.weight_of(1000) == 1.3 and usual.weight_of(1001) == 1.31
  expect Shelf { density: 20 }.weight_of(100_000_000_000_000) == 2_000_000_000_000
}

test "a weight is rounded up to a multiple of the scale, unless it's one already" {
  expect Shelf { scale: 0.1 }.weight_of(7857) == 10.3
  expect Shelf { scale: 0.5 }.weight_of(7857) == 10.5
  odd = Shelf { scale: 0.13 }
  expect odd.weight_of(0) == 0 and odd.weight_of(1000) == 1.3 and odd.weight_of(1001) == 1.43
}

test "each step's weight is rounded by itself" {
  expect Shelf {}.weigh_out([[1, 1, 1], [3, 0, 0]]).taken == [0.03, 0.01]
  expect Shelf { scale: 1 }.weigh_out([[1, 1, 1], [3, 0, 0]]).taken == [3, 1]
}

test "a color is short only if it's limited, and more is needed than there is" {
  shelf = Shelf { stock: Map.of_pairs([(3, 0), (0, 1.3), (1, 1.29), (4, 0)]) }
  expect shelf.weigh_out([[1000], [1000], [1000], [1], [0]]).short == [1, 3]
}

fn mix_of(color: ColorId, ingredients: [(Parts, ColorId)]) -> Mix {
  Mix(color, ingredients.map(((parts, of)) => Ingredient { color: of, parts }))
}

test "a mixed color comes from the shelf as far as that goes" {
  pink = mix_of(2, [(3, 0), (1, 1)])
  cases: List<(Stock, List<Grams>, Grams)> = [
    (0, [0.99, 0.33, 0], 0.02),
    (0.1, [0.9, 0.3, 0.1], 0),
    (1.29, [0.03, 0.01, 1.29], 0.03),
    (1.3, [0, 0, 1.3], 0),
    (9, [0, 0, 1.3], 0),
  ]
  for (stock, taken, spare) in cases {
    shelf = Shelf { stock: Map.of_pairs([(2, stock)]), mixes: [pink] }
    expect shelf.weigh_out([[0], [0], [1000]])
      == Weighing { batches: [Batch { mix: pink, part: taken[1], spare }], taken, short: [] }
  }
}

test "a batch is enough for the steps and for later batches, with their spare" {
  shelf = Shelf { mixes: [mix_of(2, [(2, 0), (2, 1)]), mix_of(3, [(1000, 2), (1, 0)])] }
  weighing = shelf.weigh_out([[0], [0], [1], [1]])
  expect weighing.batches.map(batch => (batch.part, batch.spare)) == [(5.01, 0.01), (0.01, 10)]
  expect weighing.taken == [5.02, 5.01, 0, 0]
}

// Returns the weights of a batch's two ingredients, when this many hundredths of a gram are needed.
fn batch_for(need: Size, scale: Scale?, first: Parts, second: Parts) -> List<Grams> {
  shelf = Shelf { density: 10, scale, mixes: [mix_of(2, [(first, 0), (second, 1)])] }
  copy shelf.weigh_out([[0], [0], [need]]).taken[..2]
}

test "a batch keeps its proportions on a coarse scale" {
  expect batch_for(900, 1, 3, 1) == [9, 3]  // 7 g and 3 g would be another color.
  expect batch_for(900, 1, 6, 2) == [9, 3]
  expect batch_for(100, 1, 100, 1) == [100, 1]
}

test "parts with a common factor don't make a batch larger than the scale needs" {
  expect batch_for(1010, 0.1, 2, 2) == [5.1, 5.1]
  expect batch_for(1030, 0.1, 3, 3) == [5.2, 5.2]
  expect batch_for(400, 1, 75, 25) == [3, 1]
}

test "the finest scale leaves a batch as it is without one" {
  expect batch_for(1010, none, 2, 2) == [5.05, 5.05]
  expect batch_for(1010, 0.01, 2, 2) == [5.05, 5.05]
}

type FewParts = Int where 1 <= it <= 12

test "each ingredient is just rounded up, wherever that keeps the proportions" (
  notches: u8,
  scale: Scale,
  first: FewParts,
  second: FewParts,
) {
  need = Int(notches) * scale.units
  rounded = batch_for(need, none, first, second).map(weight => weight.units.round_up(scale.units))
  weighed = batch_for(need, scale, first, second).map(weight => weight.units)
  expect weighed[0] * second == weighed[1] * first
  expect (weighed == rounded) == (rounded[0] * second == rounded[1] * first)
}

type Multiplier = Int where 1 <= it <= 83

test "a batch is the smallest that a plain search finds, in whatever numbers it's written" (
  notches: u8,
  scale: Scale?,
  first: FewParts,
  second: FewParts,
  times: Multiplier,
) {
  // This counts up the first ingredient, in notches, until the second is whole and they're enough.
  var count = 0
  while count * second % first != 0 or count + count * second / first < notches { count += 1 }
  notch = scale?.units else 1
  weighed = batch_for(Int(notches) * notch, scale, first * times, second * times)
  expect weighed.map(weight => weight.units) == [count * notch, count * second / first * notch]
}

test "a mixed color comes from the shelf only as far as the scale can show" {
  pink = mix_of(2, [(1, 0), (1, 1)])
  cases: List<(Stock, List<Grams>)> = [
    (0.09, [0.7, 0.7, 0]),
    (0.55, [0.4, 0.4, 0.5]),
    (1.29, [0.1, 0.1, 1.2]),
    (1.3, [0, 0, 1.3]),
    (1.35, [0, 0, 1.3]),
  ]
  for (stock, taken) in cases {
    shelf = Shelf { scale: 0.1, stock: Map.of_pairs([(2, stock)]), mixes: [pink] }
    weighing = shelf.weigh_out([[0], [0], [1000]])
    expect weighing.taken == taken and weighing.short == []
  }
}
