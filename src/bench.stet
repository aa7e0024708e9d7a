// Follows a recipe forward, to find the cross section after each step and where each piece goes.
// Nothing here has a length yet.
part proofs/bench

import ./bundles
import ./lengths { nearest_picometer }
import ./recipe { Action, Portion, Recipe, Step }
import ./routing {
  adds_what_is_named, are_named, colors_named, is_latest, one_by_one, pieces_made, pieces_named,
  repetition, takes_what_is_named, uses_each_piece_once,
}
import ./section { Allowance, ColorId, Section, TooIntricate }
import ./words { Mistake, Width, widest }

// Each bundle of bundles multiplies the drawing, so a short recipe could otherwise fill any memory.
const most_corners = 20_000_000

// A piece that's a smaller share of a bundle than this has a space too thin for floats to describe.
const least_share = 1e-9

// Widths are written and printed in hundredths of a millimeter. With this slack, a cane whose width
// rounds to the limit is within it, though floats may measure it as a hair more.
const half_a_hundredth = 0.005

// Floats may measure a 10 mm rod as a hair more, and stretching it to 10 mm still has to be
// refused. So a stretch has to take off this many millimeters, which is far more than that error.
const least_narrowing = 1e-6

// Clay that a step takes from the shelf, by the area that it covers in square millimeters.
pub data Addition { color: ColorId, area: F64 }

pub data Stage {
  step: Step,
  section: Section,
  additions: List<Addition>,
  takers: List<Size> = [],  // The later stage that takes each piece of this one.
  spare: Size,              // How many pieces nothing has taken.
  sources: List<Size>,      // The earlier stage that each of its own pieces came from.
  width_before: Size,       // That of its first piece, once turned, in picometers. A new rod has 0.
}

type Bench { stages: List<Stage> = [], by_name: Map<Text, Size> = Map(), corners_left: Int }

// Returns a stage for each step. Every stage but the last has a taker.
pub fn follow(recipe: Recipe, corner_limit: Int = most_corners) -> List<Stage> {
  claim if succeeds { result.map(stage => stage.step) == recipe.steps }
  claim if succeeds { uses_each_piece_once(result) }
  claim if succeeds { takes_what_is_named(result) }
  claim if succeeds { result.all(stage => adds_what_is_named(stage)) }

  var bench = Bench { corners_left: corner_limit }
  for at, step in recipe.steps {
    invariant bench.stages.size == at

    // The rules hold after every step, and not only at the end.
    invariant uses_each_piece_once(bench.stages) and takes_what_is_named(bench.stages)

    bench.perform(step)
  }

  for stage in working_stages(bench.stages) {
    if stage.takers.is_empty() {
      fail mistake(stage.step, "{stage.step.name} never goes into the cane that's kept")
    }
  }

  bench.stages
}

// The last stage is the one that keeps the finished cane.
pub fn last_stage(stages: [Stage]) -> read Stage { stages[stages.size - 1] }

// Returns the stages that work the clay, which are all but the last.
pub fn working_stages(stages: [Stage]) -> [Stage] { stages[..stages.size - 1] }

fn mistake(step: Step, message: Str) -> Mistake { Mistake { line: step.line, message } }

fn Bench.perform(edit self, step: Step) {
  proved require uses_each_piece_once(@stages), takes_what_is_named(@stages), @has_latest_names()
  claim if succeeds {
    @stages.size == old @stages.size + 1 and @stages[@stages.size - 1].step == step
  }

  claim if succeeds {
    every at, stage in old @stages { is_same_cane(stage, @stages[at]) }
  }

  claim if succeeds { uses_each_piece_once(@stages) }
  claim if succeeds { takes_what_is_named(@stages) }
  claim if succeeds { @has_latest_names() }
  claim if succeeds { adds_what_is_named(@stages[@stages.size - 1]) }

  (sources, portions) = @gather(step)
  pieces = @lay_out(step, sources, portions)
  @check_name_is_free(step)
  check_shares(step, pieces)
  width_before = nearest_picometer(pieces.first()?.width() else 0.0)
  made = section_made(step, @stages.size, pieces, @corners_left) catch TooIntricate(_) {
    fail too_intricate(step)
  }

  check_width(step, made)
  @spend_corners(step, made)
  @by_name[step.name] = @stages.size
  spare = if step.action is :cut(count) { count } else { 1 }
  additions = additions_of(step.action, made)
  @stages.push(Stage { step, section: made, additions, spare, sources, width_before })
  proof new_stage_uses_each_once(old @stages, @stages)
  proof new_stage_takes_what_is_named(old @stages, @stages)
}

// Giving a name to a new cane would lose any pieces that still go by it.
fn Bench.check_name_is_free(self, step: Step) {
  if step.action is not :keep(_) and @by_name.get(step.name) is some(at) and @stages[at].spare > 0 {
    left = @stages[at].spare.with_noun("piece", "pieces")
    fail mistake(step, "{step.name} still has {left}, so start this line with a new name and `=`")
  }
}

fn check_shares(step: Step, pieces: [Section]) {
  areas = pieces.map(piece => piece.area())
  if areas.min() is some(least) and least < areas.sum() * least_share {
    fail mistake(step, "one of these pieces is less than a billionth of the bundle")
  }
}

fn check_width(step: Step, made: Section) {
  if made.width() > F64(widest) + half_a_hundredth {
    fail mistake(step, "{step.name} would be more than ten meters across")
  }
}

fn Bench.spend_corners(edit self, step: Step, made: Section) {
  @corners_left -= made.corner_count()
  if @corners_left < 0 { fail too_intricate(step) }
}

fn too_intricate(step: Step) -> Mistake {
  mistake(step, "by now the pattern has too many parts to draw")
}

// Takes a step's pieces off the bench. For each piece, it returns the stage that it came from and
// the portion that it's in. The middle of a ring comes last.
fn Bench.gather(edit self, step: Step) -> (List<Size>, List<Portion>) {
  proved require @has_latest_names()
  claim if succeeds { result.1 == pieces_named(step) }
  claim if succeeds { are_named(old @stages, @stages.size, result.0, result.1) }
  claim @stages.size == old @stages.size
  claim if succeeds {
    every source in result.0 { source < @stages.size }
  }

  claim if succeeds {
    every at, stage in old @stages {
      has_handed_over(stage, @stages[at], result.0.count(source => source == at), @stages.size)
    }
  }

  var sources = List<Size>(), portions = List<Portion>()
  for done, portion in step.takes {
    invariant portions == one_by_one(step.takes[..done])
    invariant are_named(old @stages, @stages.size, sources, portions)
    invariant @stages.size == old @stages.size
    invariant every source in sources { source < @stages.size }
    invariant every at, stage in old @stages {
      has_handed_over(
        stage,
        @stages[at],
        sources.count(source => source == at) * step.times,
        @stages.size,
      )
    }

    sources.grow_by(portion.count, @reserve(step, portion, step.times))
    portions.grow_by(portion.count, portion)
    proof repetition_of_one(portion, portion.count)
  }

  prove every at in 0..@stages.size {
    repetition(sources, step.times).count(source => source == at)
      == sources.count(source => source == at) * step.times
  } by {
    count_in_repetition(sources, step.times, at)
  }

  proof named_in_repetition(old @stages, sources, portions, step.times)
  (sources, portions) = (repeated(sources, step.times), repeated(portions, step.times))
  if step.action is :ring(some(core), _) {
    sources.push(@reserve(step, Portion { ..core, count: 1 }, 1))
    portions.push(core)
  }

  (sources, portions)
}

fn repeated<T: Copy>(items: [T], times: Size) -> List<T> {
  claim identical(result, repetition(items, times))

  var all = List<T>()
  for done in 0..times {
    invariant identical(all, repetition(items, done))

    all.extend(items)
  }

  all
}

// Returns the cross section of each piece, flipped and turned as its portion says.
fn Bench.lay_out(self, step: Step, sources: [Size], portions: [Portion]) -> List<Section> {
  var pieces = List<Section>(), corners = 0
  for at, portion in portions {
    corners += @stages[sources[at]].section.corner_count()
    if corners > @corners_left { fail too_intricate(step) }
    var piece = copy @stages[sources[at]].section
    if portion.is_flipped { piece.flip() }
    if portion.degrees != 0 { piece.turn(-F64(portion.degrees).to_radians()) }
    pieces.push(piece)
  }

  pieces
}

// Hands pieces to the stage that's about to be made, and returns the stage that they're from.
fn Bench.reserve(edit self, step: Step, portion: Portion, times: Size) -> Size {
  claim @stages.size == old @stages.size
  claim if succeeds {
    result < @stages.size and @by_name.get(portion.cane) == result
  }

  claim if succeeds {
    every at, stage in old @stages {
      has_handed_over(
        stage,
        @stages[at],
        if at == result { portion.count * times } else { 0 },
        @stages.size,
      )
    }
  }

  source = @by_name.get(portion.cane) else fail mistake(step, "no cane is called {portion.cane}")
  taker = @stages.size
  count = portion.count * times
  if not @stages[source].hand_over(count, taker) {
    stage = @stages[source]
    (wanted, made) = (stage.takers.size + count, stage.takers.size + stage.spare)
    shortage = "the recipe needs {wanted} pieces of {portion.cane} by now"
    fail mistake(step, "{shortage}, but line {stage.step.line} only makes {made}")
  }

  source
}

// Returns false if too few pieces are left.
fn Stage.hand_over(edit self, count: Size, taker: Size) -> Bool {
  claim result == (count <= old @spare)
  claim @takers.size == old @takers.size + if result { count } else { 0 }

  // No piece is used twice, and none is lost.
  claim @takers.size + @spare == old @takers.size + old @spare

  if count > @spare { return false }
  @spare -= count
  @takers.grow_by(count, taker)
  true
}

// Returns the cross section that a step makes. `number` is its position, which names its detail.
fn section_made(
  step: Step,
  number: Size,
  take pieces: List<Section>,
  corners_left: Int,
) -> Section {
  var allowance = Allowance { corners: corners_left }
  match step.action {
    :rod(color, diameter) => section.rod(color, F64(diameter), number)
    :blend(middle, edge, diameter) => section.blend(middle, edge, F64(diameter), number)
    :wrap(color, thickness) => section.wrapped(pieces.remove(0), color, F64(thickness), number)
    :press(shape) => {
      pieces[0].press(shape, edit allowance)
      pieces.remove(0)
    }
    :stretch(width) => {
      check_narrows(step, pieces[0], width)
      pieces[0].stretch(F64(width))
      pieces.remove(0)
    }
    :cut(_) | :keep(_) => pieces.remove(0)
    :row => bundles.row(pieces, edit allowance)
    :stack => bundles.stack(pieces, edit allowance)
    :ring(core, packing) => {
      middle = if core is none { none } else { pieces.pop() }
      if packing is some(color) { return bundles.packed_ring(pieces, middle, color) }
      bundles.ring(pieces, middle, edit allowance)
    }
  }
}

fn check_narrows(step: Step, piece: Section, wanted: Width) {
  now = piece.width()
  if F64(wanted) > now - least_narrowing {
    sizes = "{step.takes[0].cane} is {now.round_to(2)} mm across"
    fail mistake(step, "stretching makes a cane narrower, and {sizes}")
  }
}

fn additions_of(action: Action, made: Section) -> List<Addition> {
  claim result.map(addition => addition.color) == colors_named(action)

  match action {
    :rod(color, _) | :wrap(color, _) | :ring(_, some(color)) => {
      [Addition { color, area: made.bare_area() }]
    }
    :blend(middle, edge, _) =>
      [middle, edge].map(color => Addition { color, area: made.area() / 2.0 })
    :press(_) | :stretch(_) | :cut(_) | :row | :stack | :ring(_, none) | :keep(_) => []
  }
}
