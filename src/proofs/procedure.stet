// Why lengths that cover the links are enough for the recipe, and why a shorter cane never
// needs more.
part of procedure

spec fn describes(link: Link, stage: Stage, ends: Int) -> Bool {
  if link.takers != stage.takers or link.spare != stage.spare { return false }
  :stretch(width) = stage.step.action else return link.ruined_end == 0 and link.gain == no_gain
  link.ruined_end == ends
    and is_rounded_down(link.gain, squared(stage.width_before), squared(in_picometers(width)))
}

proof fn covering_is_enough(link: Link, stage: Stage, ends: Int, length: Int, wanted: Int) {
  require describes(link, stage, ends), just_covers(link, length, wanted), wanted >= 1
  claim is_just_enough(stage, ends, length, wanted)
}

pub proof fn measures_less(procedure: Procedure, shorter: Length, longer: Length) {
  require shorter <= longer, procedure.measure(longer) succeeds
  require procedure.measure(shorter) succeeds or procedure.measure(shorter) fails _
  claim procedure.measure(shorter) succeeds
    and adds_no_more(procedure.measure(shorter).added, procedure.measure(longer).added)

  (long, more) = (procedure.measure(longer).lengths, procedure.measure(longer).added)
  prove would_make(procedure.links, long, shorter)
  short = lengths.work_backward(procedure.links, shorter)
  working = working_stages(procedure.stages)
  less = List.filled_by(procedure.recipe.colors.size, color => units_by_step(working, color, short))
  prove every color in 0..less.size, at in 0..working.size {
    less[color][at] <= more[color][at]
  } by {
    units_grow(working[at], color, short[at], long[at])
  }

  totals_grow(less, more)
}

proof fn totals_grow(less: [List<Size>], more: [List<Size>]) {
  require adds_no_more(less, more)
  claim less.sum(by_step => by_step.sum()) <= more.sum(by_step => by_step.sum())
}

proof fn units_grow(stage: Stage, color: ColorId, shorter: Length, longer: Length) {
  require shorter <= longer
  require units_added(stage, color, shorter) returns _, units_added(stage, color, longer) returns _
  claim units_added(stage, color, shorter) <= units_added(stage, color, longer)

  // Rounding never reverses the order of two floats. Nothing here says that the area is positive.
  area = area_added(stage, color)
  if area >= 0.0 {
    prove area * F64(shorter) <= area * F64(longer)
    prove (area * F64(shorter)).ceil() <= (area * F64(longer)).ceil()
  } else if area < 0.0 {
    prove area * F64(shorter) <= 0.0
    prove (area * F64(shorter)).ceil() <= 0.0
  } else {
    prove (area * F64(shorter)).is_nan()
  }
}
