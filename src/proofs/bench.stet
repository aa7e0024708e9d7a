// Why each step keeps the rules in routing.stet.
part of bench

spec fn Bench.has_latest_names(self) -> Bool {
  every name, at in @by_name { is_latest(@stages, @stages.size, at, name) }
}

// Nothing differs but where its pieces are.
spec fn is_same_cane(a: Stage, b: Stage) -> Bool {
  identical(b, Stage { ..a, takers: b.takers, spare: b.spare })
}

spec fn has_handed_over(before: Stage, after: Stage, count: Int, taker: Int) -> Bool {
  is_same_cane(before, after)
    and after.spare == before.spare - count
    and after.takers.size == before.takers.size + count
    and before.takers.is_prefix_of(after.takers)
    and every at in before.takers.size..after.takers.size { after.takers[at] == taker }
}

spec fn Taken.in_order(self) -> [Piece] {
  if @middle is some(piece) { @listed + [piece] } else { @listed }
}

spec fn sources_of(pieces: [Piece]) -> [Size] { pieces.map(piece => piece.source) }

spec fn portions_of(pieces: [Piece]) -> [Portion] { pieces.map(piece => piece.portion) }

// Each piece is from the cane that it names, and they've all been handed over `times` times.
spec fn have_been_taken(before: [Stage], after: [Stage], pieces: [Piece], times: Int) -> Bool {
  after.size == before.size
    and are_named(before, before.size, sources_of(pieces), portions_of(pieces))
    and every at, stage in before {
      count = sources_of(pieces).count(source => source == at)
      has_handed_over(stage, after[at], count * times, before.size)
    }
}

proof fn new_stage_uses_each_once(before: [Stage], after: [Stage]) {
  require uses_each_piece_once(before), after.size == before.size + 1

  spec new = after[before.size]

  require new.takers.size == 0, new.spare == pieces_made(new.step.action)
  require every source in new.sources { source < before.size }
  require every at, stage in before {
    has_handed_over(stage, after[at], new.sources.count(source => source == at), before.size)
  }

  claim uses_each_piece_once(after)

  prove every at in 0..before.size, later in 0..after.size {
    after[at].takers.count(taker => taker == later)
      == after[later].sources.count(source => source == at)
  } by {
    takers_after_handing_over(
      before[at],
      after[at],
      new.sources.count(source => source == at),
      before.size,
      later,
    )
  }
}

proof fn takers_after_handing_over(before: Stage, after: Stage, count: Int, new: Int, later: Int) {
  require has_handed_over(before, after, count, new)
  claim after.takers.count(taker => taker == later)
    == before.takers.count(taker => taker == later) + if later == new { count } else { 0 }
}

proof fn new_stage_takes_what_is_named(before: [Stage], after: [Stage]) {
  require takes_what_is_named(before), after.size == before.size + 1
  require every at, stage in before { is_same_cane(stage, after[at]) }
  require are_named(
    before,
    before.size,
    after[before.size].sources,
    pieces_named(after[before.size].step),
  )
  claim takes_what_is_named(after)
}

proof fn repetition_of_one(portion: Portion, times: Size) {
  claim repetition([portion], times).size == times
  claim every each in repetition([portion], times) { each == portion }
}

proof fn taken_in_repetition(before: [Stage], after: [Stage], once: [Piece], times: Size) {
  require have_been_taken(before, after, once, times)
  claim have_been_taken(before, after, repetition(once, times), 1)
  claim portions_of(repetition(once, times)) == repetition(portions_of(once), times)

  parts_of_repetition(once, times)
  named_in_repetition(before, sources_of(once), portions_of(once), times)
  prove every at in 0..before.size {
    repetition(sources_of(once), times).count(source => source == at)
      == sources_of(once).count(source => source == at) * times
  } by {
    count_in_repetition(sources_of(once), times, at)
  }
}

proof fn parts_of_repetition(pieces: [Piece], times: Size) {
  claim sources_of(repetition(pieces, times)) == repetition(sources_of(pieces), times)
  claim portions_of(repetition(pieces, times)) == repetition(portions_of(pieces), times)

  if times > 0 { parts_of_repetition(pieces, times - 1) }
}

proof fn named_in_repetition(stages: [Stage], sources: [Size], portions: [Portion], times: Size) {
  require are_named(stages, stages.size, sources, portions)
  claim are_named(stages, stages.size, repetition(sources, times), repetition(portions, times))
}

proof fn count_in_repetition(items: [Size], times: Size, at: Int) {
  claim repetition(items, times).count(item => item == at)
    == items.count(item => item == at) * times
  claim every item in repetition(items, times) { items.has(item) }
}
