// Weighs the clay that a plan's steps add, and works out what to mix and to take from the shelf.
part proofs/shelf

import ./section { ColorId }
import ./weights {
  adds_no_more, all_parts, are_in_order, can_show, can_show_all, divides_all, in_steps, is_balanced,
  is_enough_percent, is_in_lowest_terms, is_least_part, is_short, just_makes_up, left_after,
  made_by, meets_each_need, meets_need, need_of, never_runs_out, no_mix_is_short, notch_of,
  parts_of, rounded_weight, used_by, weighable_stock,
}

pub type Grams = Decimal(2)
pub type Stock = Grams where 0 <= it <= 1_000_000
pub type Scale = Grams where 0.01 <= it <= 10

pub type GramsPerMl = Decimal(2)
pub type Density = GramsPerMl where 0.1 <= it <= 20

const units_per_ml = 1000

pub const most_parts = 1000
pub type Parts = Int where 1 <= it <= most_parts

pub data Ingredient { color: ColorId, parts: Parts }

// The parts are in lowest terms, so the numbers that the recipe writes them in make no difference.
pub data Mix { color: ColorId, ingredients: List<Ingredient> }

pub data Shelf {
  density: Density = 1.3,
  scale: Scale? = none,  // How finely the scale reads, if the recipe says.
  stock: Map<ColorId, Stock> = Map(),  // What the `have` lines say.
  mixes: List<Mix> = [],  // A color is mixed at most once, and before it's an ingredient.
}

// `part` is the weight of one part, which is 0 if nothing has to be mixed.
pub data Batch { mix: Mix, part: Grams, spare: Grams }

pub data Weighing {
  batches: List<Batch>,  // One for each mix.
  taken: List<Grams>,    // How much of each color comes from the shelf.
  short: List<ColorId>,  // The colors of which that's more than there is, in order.
}

pub fn Mix.new(color: ColorId, written: [Ingredient]) -> Mix {
  require not written.is_empty()
  claim result.color == color and result.ingredients.size == written.size
  claim is_in_lowest_terms(result)
  claim every at, ingredient in result.ingredients {
    ingredient.color == written[at].color
      and ingredient.parts * written[0].parts == written[at].parts * result.ingredients[0].parts
  }

  var factor = written[0].parts
  for ingredient in written { factor = factor.gcd(ingredient.parts) }

  ingredients = written.map(given => Ingredient { ..given, parts: given.parts / factor })
  proof dividing_leaves_lowest_terms(written, factor, Mix { color, ingredients })
  Mix { color, ingredients }
}

pub fn Mix.total_parts(self) -> Int { @ingredients.sum(ingredient => ingredient.parts) }

// Every weight that's weighed out is a multiple of this many hundredths of a gram.
fn Shelf.notch(self) -> Int { @scale?.units else 1 }

// What a ml weighs, in hundredths of a gram.
fn Shelf.hundredths_per_ml(self) -> Int { @density.units }

// `volume` is in units of clay. It isn't called `units`, since a Decimal's are its hundredths.
pub fn Shelf.weight_of(self, volume: Size) -> Grams {
  claim result.units == rounded_weight(self, volume)

  hundredths = volume.mul_div(@hundredths_per_ml(), units_per_ml, :ceiling) else never
  Grams.units(hundredths.round_up(@notch()))
}

// Returns how much of its rounded weight this volume really weighs, rounded up to a whole percent.
pub fn Shelf.percent_needed(self, volume: Size) -> Int {
  require volume > 0
  claim 1 <= result <= 100
  claim is_enough_percent(self, volume, result) and not is_enough_percent(self, volume, result - 1)

  rounded_hundredths = @weight_of(volume).units
  volume.mul_div(100 * @hundredths_per_ml(), units_per_ml * rounded_hundredths, :ceiling) else never
}

// `added` has, for each color, the units that each step adds.
pub fn Shelf.weigh_out(self, added: [List<Size>]) -> Weighing {
  proved require are_in_order(@mixes)
  claim meets_each_need(self, added, result)
  claim is_balanced(self, added, result)
  claim never_runs_out(self, added, result) by { meeting_needs_is_enough(self, added, result) }
  claim can_show_all(self, added, result) by { meeting_needs_can_be_shown(self, added, result) }
  claim no_mix_is_short(self, result)

  var taken = added.map(by_step => @weight_in_steps(by_step))
  var batches = @mixes.map(mix => Batch { mix, part: 0, spare: 0 })

  // Only later mixes use a mixed color, so going backward, its whole need is known in time.
  for at, mix in reverse @mixes {
    invariant every index, batch in batches { batch.mix == @mixes[index] and batch.part >= 0 }
    invariant every done in at..batches.size { @mixes[done].color < added.size }
    invariant every color, weight in taken {
      meets_need(self, batches[at..], color, need_of(self, added[color], batches, color), weight)
    }

    // Each batch adds just its spare to what's taken.
    invariant taken.sum(weight => weight.units)
      == added.sum(by_step => in_steps(self, by_step)) + batches.sum(batch => batch.spare.units)

    spec before = batches
    spec needs = taken
    batches[at] = @make_up(mix, edit taken)
    prove every color, weight in taken {
      meets_need(self, batches[at..], color, need_of(self, added[color], batches, color), weight)
    } by {
      one_more_batch(self, added[color], before, at, batches[at], color, needs[color], weight)
    }
  }

  Weighing { batches, taken, short: @short_colors(taken) }
}

// Using less clay never makes a color short, despite the rounding of weights and batches.
pub proof fn less_is_never_short(
  shelf: Shelf,
  less: [List<Size>],
  light: Weighing,
  more: [List<Size>],
  heavy: Weighing,
) {
  require are_in_order(shelf.mixes), adds_no_more(less, more)
  require meets_each_need(shelf, less, light), meets_each_need(shelf, more, heavy)
  claim if heavy.short.is_empty() { light.short.is_empty() }

  batches_grow(shelf, less, light, more, heavy, 0)
  if light.short.first() is some(color) {
    need_grows(shelf, less[color], light.batches, more[color], heavy.batches, color)
  }
}

fn Shelf.weight_in_steps(self, by_step: [Size]) -> Grams {
  claim result.units == in_steps(self, by_step)

  var total: Grams = 0
  for units in by_step {
    // Most steps add none of a color, and passing over those is quicker than weighing them.
    if units > 0 { total += @weight_of(units) }
  }

  total
}

// Mixes as much of a color as the shelf lacks, and takes the ingredients in its place.
fn Shelf.make_up(self, mix: Mix, edit taken: List<Grams>) -> Batch {
  proved require parts_of(mix, mix.color) == 0
  claim result.mix == mix and mix.color < taken.size and taken.size == old taken.size
  claim just_makes_up(self, result, (old taken)[mix.color].units, taken[mix.color])
  claim every color, weight in taken {
    if color != mix.color {
      weight.units == (old taken)[color].units + used_by(result, color)
    }
  }

  claim taken.sum(weight => weight.units)
    == (old taken).sum(weight => weight.units) + result.spare.units

  lacking = max(taken[mix.color] - @weighable(mix.color), 0)
  part = @part_to_make(mix, lacking)
  taken[mix.color] -= lacking
  spec before = taken
  for at, ingredient in mix.ingredients {
    spec so_far = Mix { ..mix, ingredients: mix.ingredients[..at] }

    invariant every color, weight in taken {
      weight.units == before[color].units + part.units * parts_of(so_far, color)
    }

    invariant taken.sum(weight => weight.units)
      == before.sum(weight => weight.units) + part.units * all_parts(so_far)

    taken[ingredient.color] += part * ingredient.parts
  }

  Batch { mix, part, spare: part * mix.total_parts() - lacking }
}

// What's on the shelf can only be weighed out as far as the scale's last whole notch.
fn Shelf.weighable(self, color: ColorId) -> Grams {
  claim result.units == weighable_stock(self, color)

  (@stock.get(color) else 0).div(@notch(), :floor) * @notch()
}

// Rounding the ingredients to the scale one by one would change the color, so the part is rounded.
fn Shelf.part_to_make(self, mix: Mix, lacking: Grams) -> Grams {
  require lacking >= 0
  claim result >= 0 and is_least_part(self, mix, result.units, lacking.units)

  Grams.units(lacking.units.ceil_div(mix.total_parts()).round_up(@notch()))
}

// Whether any unmixed color that goes into these, directly or through mixes, has a `have` line.
pub fn Shelf.can_run_out(self, colors: [ColorId]) -> Bool {
  var unmixed = Set.of(colors)
  for mix in reverse @mixes {
    if unmixed.swap_remove(mix.color) {
      for ingredient in mix.ingredients { unmixed.add(ingredient.color) }
    }
  }

  unmixed.any(color => @stock.has(color))
}

fn Shelf.short_colors(self, taken: [Grams]) -> List<ColorId> {
  claim every color: ColorId { result.has(color) == is_short(self, taken, color) }

  var short = List<ColorId>()
  for color, weight in taken {
    if @stock.get(color) is some(stock) and weight > stock { short.push(color) }
  }

  short
}
