// Weighs the clay that a plan's steps add, and works out what to mix and to take from the shelf.
import ./section { ColorId }

pub type Grams = Decimal(2)
pub type Stock = Grams where 0 <= it <= 1_000_000

pub type GramsPerMl = Decimal(2)
pub type Density = GramsPerMl where 0.1 <= it <= 20

const units_per_ml = 1000

pub const most_parts = 1000
pub type Parts = Int where 1 <= it <= most_parts

pub data Ingredient { color: ColorId, parts: Parts }
pub data Mix { color: ColorId, ingredients: List<Ingredient> }

pub data Shelf {
  density: Density = 1.3,
  stock: Map<ColorId, Stock> = Map(),  // What the `have` lines say.
  mixes: List<Mix> = [],  // A color is mixed at most once, and before it's an ingredient.
}

// `part` is the weight of one part, which is 0 if nothing has to be mixed.
pub data Batch { mix: Mix, part: Grams, spare: Grams }

pub data Weighing {
  batches: List<Batch>,  // One for each mix.
  taken: List<Grams>,    // How much of each color comes from the shelf.
  short: List<ColorId>,  // The colors of which that's more than there is, in order.
}

pub fn Mix.total_parts(self) -> Int { @ingredients.sum(ingredient => ingredient.parts) }

pub fn Shelf.weight_of(self, units: Size) -> Grams {
  hundredths = units.mul_div(@density.units, units_per_ml, :ceiling) else never
  Grams.units(hundredths)
}

// `added` has, for each color, the units that each step adds.
pub fn Shelf.weigh_out(self, added: [List<Size>]) -> Weighing {
  var taken = added.map(by_step => by_step.sum(units => @weight_of(units)))
  var batches = @mixes.map(mix => Batch { mix, part: 0, spare: 0 })

  // Only later mixes use a mixed color, so going backward, its whole need is known in time.
  for at, mix in reverse @mixes { batches[at] = @make_up(mix, edit taken) }
  Weighing { batches, taken, short: @short_colors(taken) }
}

// Mixes as much of a color as the shelf lacks, and takes the ingredients in its place.
fn Shelf.make_up(self, mix: Mix, edit taken: List<Grams>) -> Batch {
  lacking = max(taken[mix.color] - (@stock.get(mix.color) else 0), 0)
  part = lacking.div(mix.total_parts(), :ceiling)
  taken[mix.color] -= lacking
  for ingredient in mix.ingredients { taken[ingredient.color] += part * ingredient.parts }
  Batch { mix, part, spare: part * mix.total_parts() - lacking }
}

// Whether any unmixed color that goes into these, directly or through mixes, has a `have` line.
pub fn Shelf.can_run_out(self, colors: [ColorId]) -> Bool {
  var unmixed = Set.of(colors)
  for mix in reverse @mixes {
    if unmixed.swap_remove(mix.color) {
      for ingredient in mix.ingredients { unmixed.add(ingredient.color) }
    }
  }

  unmixed.any(color => @stock.has(color))
}

fn Shelf.short_colors(self, taken: [Grams]) -> List<ColorId> {
  var short = List<ColorId>()
  for color, weight in taken {
    if @stock.get(color) is some(stock) and weight > stock { short.push(color) }
  }

  short
}
