// Weighs the clay that a plan's steps add, and works out what to take from the shelf.
import ./section { ColorId }

pub type Grams = Decimal(2)
pub type Stock = Grams where 0 <= it <= 1_000_000

pub type GramsPerMl = Decimal(2)
pub type Density = GramsPerMl where 0.1 <= it <= 20

const units_per_ml = 1000

pub data Shelf {
  density: Density = 1.3,
  stock: Map<ColorId, Stock> = Map(),  // What the `have` lines say.
}

pub data Weighing {
  taken: List<Grams>,    // How much of each color comes from the shelf.
  short: List<ColorId>,  // The colors of which that's more than there is, in order.
}

pub fn Shelf.weight_of(self, units: Size) -> Grams {
  hundredths = units.mul_div(@density.units, units_per_ml, :ceiling) else never
  Grams.units(hundredths)
}

// `added` has, for each color, the units that each step adds.
pub fn Shelf.weigh_out(self, added: [List<Size>]) -> Weighing {
  taken = added.map(by_step => by_step.sum(units => @weight_of(units)))
  Weighing { taken, short: @short_colors(taken) }
}

fn Shelf.short_colors(self, taken: [Grams]) -> List<ColorId> {
  var short = List<ColorId>()
  for color, weight in taken {
    if @stock.get(color) is some(stock) and weight > stock { short.push(color) }
  }

  short
}
