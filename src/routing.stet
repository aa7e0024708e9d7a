// What it means for a recipe's clay to go where it says. The claims in bench.stet and plan.stet
// use these terms, and none of this runs.
import ./bench { Stage }
import ./recipe { Action, Portion, Step }
import ./section { ColorId }

pub spec fn pieces_made(action: Action) -> Int {
  if action is :cut(count) { count } else { 1 }
}

// Each piece that a stage makes is either spare or has one later taker, and a stage is made of just
// the pieces that it's the taker of. So none is used twice.
pub spec fn uses_each_piece_once(stages: [Stage]) -> Bool {
  every at, stage in stages {
    stage.takers.size + stage.spare == pieces_made(stage.step.action)
      and (every taker in stage.takers { at < taker < stages.size })
      and (every source in stage.sources { source < at })
      and every later, other in stages {
        stage.takers.count(taker => taker == later) == other.sources.count(source => source == at)
      }
  }
}

pub spec fn repetition<T: Exact>(items: [T], times: Int) -> [T] {
  if times <= 0 { [] } else { repetition(items, times - 1) + items }
}

// The portion that each of a step's pieces is in.
pub spec fn pieces_named(step: Step) -> [Portion] {
  listed = repetition(one_by_one(step.takes), step.times)
  if step.action is :ring(some(core), _) { listed + [core] } else { listed }
}

pub spec fn one_by_one(portions: [Portion]) -> [Portion] {
  last = portions.last() else return []
  one_by_one(portions[..portions.size - 1]) + repetition([last], last.count)
}

// Of the first `count` stages, `source` is the last that makes a cane with this name.
pub spec fn is_latest(stages: [Stage], count: Int, source: Int, name: Text) -> Bool {
  0 <= source < count <= stages.size
    and stages[source].step.name == name
    and every later in source + 1..count { stages[later].step.name != name }
}

pub spec fn are_named(stages: [Stage], count: Int, sources: [Size], portions: [Portion]) -> Bool {
  sources.size == portions.size
    and every at, source in sources { is_latest(stages, count, source, portions[at].cane) }
}

// Each stage is made of the pieces that its step names, in that order.
pub spec fn takes_what_is_named(stages: [Stage]) -> Bool {
  every at, stage in stages {
    are_named(stages, at, stage.sources, pieces_named(stage.step))
  }
}

// The colors that a stage takes from the shelf are those in its step.
pub spec fn adds_what_is_named(stage: Stage) -> Bool {
  stage.additions.map(addition => addition.color) == colors_named(stage.step.action)
}

pub spec fn colors_named(action: Action) -> [ColorId] {
  match action {
    :rod(color, _) | :wrap(color, _) | :ring(_, some(color)) => [color]
    :blend(middle, edge, _) => [middle, edge]
    :press(_) | :stretch(_) | :cut(_) | :row | :stack | :ring(_, none) | :keep(_) => []
  }
}
