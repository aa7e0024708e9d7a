// Reads the text of a recipe. README.md describes the language.
import codec
import ./section { ColorId }
import ./shapes { Shape }
import ./shelf { Density, Grams, GramsPerMl, Ingredient, Mix, Scale, Shelf, Stock, most_parts }
import ./weights { are_in_order }
import ./words { Mistake, Width, Words }

const most_pieces = 1000
const usual_finest: Width = 0.1
const usual_ends = 5

pub data Color { name: Text, rgb: [u8; 3] }

// Pieces of one cane, which are flipped first, and then turned clockwise.
pub data Portion { cane: Text, count: Size = 1, is_flipped: Bool = false, degrees: Int = 0 }

pub type Action =
  | rod(color: ColorId, diameter: Width)
  | blend(middle: ColorId, edge: ColorId, diameter: Width)
  | wrap(color: ColorId, thickness: Width)
  | press(Shape)
  | stretch(Width)
  | cut(Size)
  | row
  | stack
  | ring(core: Portion?, packing: ColorId?)
  | keep(length: Size?)  // `keep most` has no length.

// A step takes the portions in `takes`, `times` times over, and makes the cane called `name`.
pub data Step {
  line: Size,
  text: Text,
  name: Text,
  action: Action,
  takes: List<Portion>,
  times: Size,
}

pub data Recipe {
  colors: List<Color>,
  finest: Width,      // A detail that's thinner than this vanishes.
  ends: Size,         // Stretching ruins this much of each end, in millimeters before the stretch.
  steps: List<Step>,  // The last one, and no other, is a `keep`.
  shelf: Shelf,
  is_weighed: Bool,  // Any line about the shelf asks for weights on the worksheet.
}

pub fn Recipe.color_names(self, colors: [ColorId]) -> Text {
  colors.map(color => @colors[color].name).join(", ")
}

type ShelfLine = density | scale | have | mix

type Draft {
  colors: List<Color> = [],
  finest: Width? = none,
  ends: Size? = none,
  steps: List<Step> = [],
  shelf: Shelf = Shelf {},

  // The shelf alone doesn't show which of these were read, since `density 1.3` leaves it as it was.
  shelf_lines: Set<ShelfLine> = Set(),
}

pub fn parse(text: Str) -> Recipe {
  claim if succeeds { are_in_order(result.shelf.mixes) }

  var draft = Draft {}, last_line = 1
  for at, line in text.trim_prefix("\u{feff}").lines() {
    statement = line.cut_text("//").0
    if statement.is_blank() { continue }
    last_line = at + 1
    draft.add(last_line, statement)
  }

  if not draft.is_finished() {
    message = "a recipe ends by saying how much to keep, as in `keep 100mm of flower`"
    fail Mistake { line: last_line, message }
  }

  Recipe {
    colors: draft.colors,
    finest: draft.finest else usual_finest,
    ends: draft.ends else usual_ends,
    steps: draft.steps,
    shelf: draft.shelf,
    is_weighed: not draft.shelf_lines.is_empty(),
  }
}

fn Draft.is_finished(self) -> Bool { @steps.last() is some(step) and step.action is :keep(_) }

fn Draft.add(edit self, line: Size, statement: Str) {
  claim if are_in_order(old @shelf.mixes) { are_in_order(@shelf.mixes) }

  var input = Words(line, statement)
  if @is_finished() { fail input.mistake("nothing can follow `keep`") }
  text = statement.words().list().join(" ")
  if input.second_is("=") {
    name = input.name("a name for the cane")
    input.demand("=")
    @steps.push(@read_step(edit input, text, name))
  } else if input.accept("color") {
    name = input.name("a name for the color")
    if @colors.any(color => color.name == name) { fail input.mistake("{name} is already a color") }
    @colors.push(Color { name, rgb: input.read("a color such as #e8638c", word => rgb(word)) })
  } else if input.accept("finest") {
    if @finest is not none { fail input.mistake("`finest` is already set") }
    @finest = input.width()
  } else if input.accept("ends") {
    if @ends is not none { fail input.mistake("`ends` is already set") }
    @ends = input.length(0)
  } else if input.try_read(word => ShelfLine.from_name(word)) is some(kind) {
    @read_shelf_line(edit input, kind)
  } else {
    @steps.push(@read_step(edit input, text, none))
  }

  input.finish()
}

fn rgb(word: Str) -> [u8; 3]? {
  [red, green, blue] = try codec.from_hex(try word.strip_prefix("#")) else return none
  [red, green, blue]
}

fn Draft.read_shelf_line(edit self, edit input: Words, kind: ShelfLine) {
  claim if are_in_order(old @shelf.mixes) { are_in_order(@shelf.mixes) }

  match kind {
    :density => @read_density(edit input)
    :scale => @read_scale(edit input)
    :have => @read_stock(edit input)
    :mix => @read_mix(edit input)
  }

  @shelf_lines.add(kind)
}

fn Draft.read_density(edit self, edit input: Words) {
  if @shelf_lines.has(:density) { fail input.mistake("`density` is already set") }
  @shelf.density = input.read("grams per ml from 0.1 to 20, with up to two decimals", word => {
    Density.of(try GramsPerMl.read(word))
  })
}

fn Draft.read_scale(edit self, edit input: Words) {
  if @shelf_lines.has(:scale) { fail input.mistake("`scale` is already set") }
  @shelf.scale = input.read("a weight from 0.01g to 10g, with up to two decimals", word => {
    Scale.of(try Grams.read(try word.strip_suffix("g")))
  })
}

fn Draft.read_stock(edit self, edit input: Words) {
  weight = input.read("a weight from 0g to 1000000g, with up to two decimals", word => {
    Stock.of(try Grams.read(try word.strip_suffix("g")))
  })

  input.demand("of")
  color = @read_color(edit input)
  if @shelf.stock.has(color) {
    fail input.mistake("{@colors[color].name} already has a `have` line")
  }

  @shelf.stock[color] = weight
}

fn Draft.read_mix(edit self, edit input: Words) {
  claim if are_in_order(old @shelf.mixes) { are_in_order(@shelf.mixes) }

  color = @read_color(edit input)
  name = @colors[color].name
  for earlier in @shelf.mixes {
    if earlier.color == color { fail input.mistake("{name} already has a `mix` line") }
    if earlier.ingredients.any(ingredient => ingredient.color == color) {
      user = @colors[earlier.color].name
      fail input.mistake("{name} is already an ingredient of {user}, so mix it before that")
    }
  }

  input.demand("from")
  @shelf.mixes.push(Mix(color, @read_ingredients(edit input, color)))
}

fn Draft.read_ingredients(self, edit input: Words, mixed: ColorId) -> List<Ingredient> {
  claim if succeeds {
    every ingredient in result { ingredient.color != mixed }
  }

  var ingredients = List<Ingredient>()
  loop {
    parts = input.number(1, most_parts)
    color = @read_color(edit input)
    name = @colors[color].name
    if color == mixed { fail input.mistake("{name} can't be mixed from itself") }
    if ingredients.any(earlier => earlier.color == color) {
      fail input.mistake("{name} is in this mix twice")
    }

    ingredients.push(Ingredient { color, parts })
    if not input.accept(",") { break }
  }

  if ingredients.size < 2 {
    fail input.mistake("a mix needs at least two ingredients, with commas between them")
  }

  ingredients
}

type Verb = rod | blend | wrap | press | stretch | cut | row | stack | ring | keep

fn Draft.read_step(self, edit input: Words, text: Str, new_name: Text?) -> Step {
  verbs = Verb.all.map(verb => verb.name).join(", ")
  verb = input.read("a step ({verbs})", word => Verb.from_name(word))
  var takes = List<Portion>(), times: Size = 1
  match verb {
    :rod | :blend | :keep => {}
    :wrap | :press | :stretch | :cut => takes.push(read_piece(edit input))
    :row | :stack | :ring => (takes, times) = read_bundle(edit input)
  }

  action = @read_action(edit input, verb)
  if verb is :keep { takes.push(read_piece(edit input)) }

  // A step that works on a single cane passes its name on, unless it's given a new one.
  if new_name is none and verb is :rod | :blend | :row | :stack | :ring {
    fail input.mistake("this makes a new cane, so name it, as in `flower = {verb.name} ...`")
  }

  Step { line: input.line, text, name: new_name else takes[0].cane, action, takes, times }
}

fn Draft.read_action(self, edit input: Words, verb: Verb) -> Action {
  match verb {
    :rod => :rod(@read_color(edit input), input.width())
    :blend => {
      middle = @read_color(edit input)
      input.demand("to")
      :blend(middle, @read_color(edit input), input.width())
    }
    :wrap => {
      input.demand("in")
      :wrap(@read_color(edit input), input.width())
    }
    :press => {
      input.demand("into")
      :press(read_shape(edit input))
    }
    :stretch => {
      input.demand("to")
      :stretch(input.width())
    }
    :cut => {
      input.demand("into")
      :cut(input.number(2, most_pieces))
    }
    :row => :row
    :stack => :stack
    :ring => {
      core: Portion? = if input.accept("around") { read_piece(edit input) } else { none }
      if not input.accept("packed") { return :ring(core, none) }
      input.demand("with")
      :ring(core, @read_color(edit input))
    }
    :keep => {
      length: Size? = if input.accept("most") { none } else { input.length(1) }
      input.demand("of")
      :keep(length)
    }
  }
}

fn Draft.read_color(self, edit input: Words) -> ColorId {
  name = input.name("the name of a color")
  @colors.find_where(color => color.name == name)
    else fail input.mistake("{name} isn't a color yet, so add a line like `color {name} #e8638c`")
}

fn read_shape(edit input: Words) -> Shape {
  if input.accept("wedge") { return :wedge(input.number(2, 360)) }
  input.read("a shape (round, square, triangle, hexagon, petal, leaf, wedge)", word => named(word))
}

table named(word: Str) -> Shape? {
  "round"    => :round
  "square"   => :square
  "triangle" => :triangle
  "hexagon"  => :hexagon
  "petal"    => :petal
  "leaf"     => :leaf
  else       => none
}

fn read_piece(edit input: Words) -> Portion {
  cane = input.name("the name of a cane")
  is_flipped = input.accept("flipped")
  degrees = if input.accept("turned") { input.number(-360, 360) } else { 0 }
  Portion { cane, is_flipped, degrees }
}

// Returns the portions of a bundle, and how many times they're repeated.
fn read_bundle(edit input: Words) -> (List<Portion>, Size) {
  var portions = List<Portion>(), times: Size = 1
  loop {
    count = if input.next_is_number() { input.number(1, most_pieces) } else { 1 }
    portions.push(Portion { ..read_piece(edit input), count })
    if not input.accept(",") { break }
  }

  if input.second_is("times") and input.next_is_number() {
    times = input.number(1, most_pieces)
    input.demand("times")
  }

  if times == 1 and portions is [only] and only.count == 1 {
    fail input.mistake("a bundle needs at least two pieces, not counting one in the middle")
  }

  (portions, times)
}
