// Follows a recipe forward, to find the cross section after each step and where each piece goes.
// Nothing here has a length yet.
part proofs/bench

import ./bundles
import ./lengths { nearest_picometer }
import ./recipe { Action, Portion, Recipe, Step }
import ./routing {
  adds_what_is_named, are_named, colors_named, is_latest, one_by_one, pieces_made, pieces_named,
  repetition, takes_what_is_named, uses_each_piece_once,
}
import ./section { Allowance, ColorId, Section, TooIntricate }
import ./words { Mistake, Width, widest }

// Each bundle of bundles multiplies the drawing, so a short recipe could otherwise fill any memory.
const most_corners = 20_000_000

// A piece that's a smaller share of a bundle than this has a space too thin for floats to describe.
const least_share = 1e-9

// Widths are written and printed in hundredths of a millimeter. With this slack, a cane whose width
// rounds to the limit is within it, though floats may measure it as a hair more.
const half_a_hundredth = 0.005

// Floats may measure a 10 mm rod as a hair more, and stretching it to 10 mm still has to be
// refused. So a stretch has to take off this many millimeters, which is far more than that error.
const least_narrowing = 1e-6

// Clay that a step takes from the shelf, by the area that it covers in square millimeters.
pub data Addition { color: ColorId, area: F64 }

pub data Stage {
  step: Step,
  section: Section,
  additions: List<Addition>,
  takers: List<Size> = [],  // The later stage that takes each piece of this one.
  spare: Size,              // How many pieces nothing has taken.
  sources: List<Size>,      // The earlier stage that each of its own pieces came from.
  width_before: Size,       // That of its first piece, once turned, in picometers. A new rod has 0.
}

// A piece that a step takes: the stage that it's from, and the portion of the step that names it.
data Piece { source: Size, portion: Portion }

// All that a step takes. Only a ring can have a middle.
data Taken { listed: List<Piece>, middle: Piece? }

// A ring's middle comes last.
fn Taken.sources(self) -> List<Size> {
  claim result == sources_of(@in_order())

  var sources = @listed.map(piece => piece.source)
  if @middle is some(piece) { sources.push(piece.source) }
  sources
}

type Bench { stages: List<Stage> = [], by_name: Map<Text, Size> = Map(), corners_left: Int }

// Returns a stage for each step. Every stage but the last has a taker.
pub fn follow(recipe: Recipe, corner_limit: Int = most_corners) -> List<Stage> {
  claim if succeeds { result.map(stage => stage.step) == recipe.steps }
  claim if succeeds { uses_each_piece_once(result) }
  claim if succeeds { takes_what_is_named(result) }
  claim if succeeds { result.all(stage => adds_what_is_named(stage)) }

  var bench = Bench { corners_left: corner_limit }
  for at, step in recipe.steps {
    invariant bench.stages.size == at

    // The rules hold after every step, and not only at the end.
    invariant uses_each_piece_once(bench.stages) and takes_what_is_named(bench.stages)

    bench.perform(step)
  }

  for stage in working_stages(bench.stages) {
    if stage.takers.is_empty() {
      fail mistake(stage.step, "{stage.step.name} never goes into the cane that's kept")
    }
  }

  bench.stages
}

// The last stage is the one that keeps the finished cane.
pub fn last_stage(stages: [Stage]) -> read Stage { stages[stages.size - 1] }

// Returns the stages that work the clay, which are all but the last.
pub fn working_stages(stages: [Stage]) -> [Stage] { stages[..stages.size - 1] }

fn mistake(step: Step, message: Str) -> Mistake { Mistake { line: step.line, message } }

fn Bench.perform(edit self, step: Step) {
  proved require uses_each_piece_once(@stages), takes_what_is_named(@stages), @has_latest_names()
  claim if succeeds {
    @stages.size == old @stages.size + 1 and @stages[@stages.size - 1].step == step
  }

  claim if succeeds {
    every at, stage in old @stages { is_same_cane(stage, @stages[at]) }
  }

  claim if succeeds { uses_each_piece_once(@stages) }
  claim if succeeds { takes_what_is_named(@stages) }
  claim if succeeds { @has_latest_names() }
  claim if succeeds { adds_what_is_named(@stages[@stages.size - 1]) }

  taken = @gather(step)
  sources = taken.sources()
  @check_room_to_lay_out(step, sources)
  pieces = taken.listed.map(piece => @lay_out(piece))
  middle = taken.middle.map(piece => @lay_out(piece))
  @check_name_is_free(step)
  check_shares(step, pieces, middle)
  width_before = nearest_picometer(pieces.first()?.width() else 0.0)
  made = section_made(step, @stages.size, pieces, middle, @corners_left) catch TooIntricate(_) {
    fail too_intricate(step)
  }

  check_width(step, made)
  @spend_corners(step, made)
  @by_name[step.name] = @stages.size
  spare = if step.action is :cut(count) { count } else { 1 }
  additions = additions_of(step.action, made)
  @stages.push(Stage { step, section: made, additions, spare, sources, width_before })
  proof new_stage_uses_each_once(old @stages, @stages)
  proof new_stage_takes_what_is_named(old @stages, @stages)
}

// Laying out copies every piece, so their corners are counted first.
fn Bench.check_room_to_lay_out(self, step: Step, sources: [Size]) {
  var corners = 0
  for source in sources {
    corners += @stages[source].section.corner_count()
    if corners > @corners_left { fail too_intricate(step) }
  }
}

// Giving a name to a new cane would lose any pieces that still go by it.
fn Bench.check_name_is_free(self, step: Step) {
  if step.action is not :keep(_) and @by_name.get(step.name) is some(at) and @stages[at].spare > 0 {
    left = @stages[at].spare.with_noun("piece", "pieces")
    fail mistake(step, "{step.name} still has {left}, so start this line with a new name and `=`")
  }
}

fn check_shares(step: Step, pieces: [Section], middle: Section?) {
  var areas = pieces.map(piece => piece.area())
  if middle is some(piece) { areas.push(piece.area()) }
  if areas.min() is some(least) and least < areas.sum() * least_share {
    fail mistake(step, "one of these pieces is less than a billionth of the bundle")
  }
}

fn check_width(step: Step, made: Section) {
  if made.width() > F64(widest) + half_a_hundredth {
    fail mistake(step, "{step.name} would be more than ten meters across")
  }
}

fn Bench.spend_corners(edit self, step: Step, made: Section) {
  @corners_left -= made.corner_count()
  if @corners_left < 0 { fail too_intricate(step) }
}

fn too_intricate(step: Step) -> Mistake {
  mistake(step, "by now the pattern has too many parts to draw")
}

// Takes a step's pieces off the bench.
fn Bench.gather(edit self, step: Step) -> Taken {
  proved require @has_latest_names()
  claim @stages.size == old @stages.size
  claim if succeeds { portions_of(result.in_order()) == pieces_named(step) }
  claim if succeeds { have_been_taken(old @stages, @stages, result.in_order(), 1) }

  listed = @gather_listed(step)
  :ring(some(core), _) = step.action else return Taken { listed, middle: none }
  source = @reserve(step, Portion { ..core, count: 1 }, 1)
  Taken { listed, middle: Piece { source, portion: core } }
}

// Takes the pieces in a step's list, as many times over as it says.
fn Bench.gather_listed(edit self, step: Step) -> List<Piece> {
  proved require @has_latest_names()
  claim @stages.size == old @stages.size
  claim if succeeds {
    portions_of(result) == repetition(one_by_one(step.takes), step.times)
  }

  claim if succeeds { have_been_taken(old @stages, @stages, result, 1) }

  var once = List<Piece>()
  for done, portion in step.takes {
    invariant portions_of(once) == one_by_one(step.takes[..done])
    invariant have_been_taken(old @stages, @stages, once, step.times)

    piece = Piece { source: @reserve(step, portion, step.times), portion }
    once.grow_by(portion.count, piece)
    proof repetition_of_one(portion, portion.count)
  }

  proof taken_in_repetition(old @stages, @stages, once, step.times)
  repeated(once, step.times)
}

fn repeated<T: Copy>(items: [T], times: Size) -> List<T> {
  claim identical(result, repetition(items, times))

  var all = List<T>()
  for done in 0..times {
    invariant identical(all, repetition(items, done))

    all.extend(items)
  }

  all
}

// Returns a piece's cross section, flipped and turned as its portion says.
fn Bench.lay_out(self, piece: Piece) -> Section {
  var placed = copy @stages[piece.source].section
  if piece.portion.is_flipped { placed.flip() }
  if piece.portion.degrees != 0 { placed.turn(-F64(piece.portion.degrees).to_radians()) }
  placed
}

// Hands pieces to the stage that's about to be made, and returns the stage that they're from.
fn Bench.reserve(edit self, step: Step, portion: Portion, times: Size) -> Size {
  claim @stages.size == old @stages.size
  claim if succeeds {
    result < @stages.size and @by_name.get(portion.cane) == result
  }

  claim if succeeds {
    every at, stage in old @stages {
      has_handed_over(
        stage,
        @stages[at],
        if at == result { portion.count * times } else { 0 },
        @stages.size,
      )
    }
  }

  source = @by_name.get(portion.cane) else fail mistake(step, "no cane is called {portion.cane}")
  taker = @stages.size
  count = portion.count * times
  if not @stages[source].hand_over(count, taker) {
    stage = @stages[source]
    (wanted, made) = (stage.takers.size + count, stage.takers.size + stage.spare)
    shortage = "the recipe needs {wanted} pieces of {portion.cane} by now"
    fail mistake(step, "{shortage}, but line {stage.step.line} only makes {made}")
  }

  source
}

// Returns false if too few pieces are left.
fn Stage.hand_over(edit self, count: Size, taker: Size) -> Bool {
  claim result == (count <= old @spare)
  claim @takers.size == old @takers.size + if result { count } else { 0 }

  // No piece is used twice, and none is lost.
  claim @takers.size + @spare == old @takers.size + old @spare

  if count > @spare { return false }
  @spare -= count
  @takers.grow_by(count, taker)
  true
}

// Returns the cross section that a step makes. `number` is its position, which names its detail.
fn section_made(
  step: Step,
  number: Size,
  take pieces: List<Section>,
  take middle: Section?,
  corners_left: Int,
) -> Section {
  var allowance = Allowance { corners: corners_left }
  match step.action {
    :rod(color, diameter) => section.rod(color, F64(diameter), number)
    :blend(inner, outer, diameter) => section.blend(inner, outer, F64(diameter), number)
    :wrap(color, thickness) => section.wrapped(pieces.remove(0), color, F64(thickness), number)
    :press(shape) => {
      pieces[0].press(shape, edit allowance)
      pieces.remove(0)
    }
    :stretch(width) => {
      check_narrows(step, pieces[0], width)
      pieces[0].stretch(F64(width))
      pieces.remove(0)
    }
    :cut(_) | :keep(_) => pieces.remove(0)
    :row => bundles.row(pieces, edit allowance)
    :stack => bundles.stack(pieces, edit allowance)
    :ring(_, some(packing)) => bundles.packed_ring(pieces, middle, packing)
    :ring(_, none) => bundles.ring(pieces, middle, edit allowance)
  }
}

fn check_narrows(step: Step, piece: Section, wanted: Width) {
  now = piece.width()
  if F64(wanted) > now - least_narrowing {
    sizes = "{step.takes[0].cane} is {now.round_to(2)} mm across"
    fail mistake(step, "stretching makes a cane narrower, and {sizes}")
  }
}

fn additions_of(action: Action, made: Section) -> List<Addition> {
  claim result.map(addition => addition.color) == colors_named(action)

  match action {
    :rod(color, _) | :wrap(color, _) | :ring(_, some(color)) => {
      [Addition { color, area: made.bare_area() }]
    }
    :blend(middle, edge, _) =>
      [middle, edge].map(color => Addition { color, area: made.area() / 2.0 })
    :press(_) | :stretch(_) | :cut(_) | :row | :stack | :ring(_, none) | :keep(_) => []
  }
}
