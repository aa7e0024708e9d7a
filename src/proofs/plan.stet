// Why lengths that cover the links are enough for the recipe.
part of plan

spec fn describes(link: Link, stage: Stage, ends: Int) -> Bool {
  if link.takers != stage.takers or link.spare != stage.spare { return false }
  :stretch(width) = stage.step.action else return link.ruined_end == 0 and link.gain == no_gain
  link.ruined_end == ends
    and is_rounded_down(link.gain, squared(stage.width_before), squared(in_picometers(width)))
}

proof fn covering_is_enough(link: Link, stage: Stage, ends: Int, length: Int, wanted: Int) {
  require describes(link, stage, ends), just_covers(link, length, wanted), wanted >= 1
  claim is_just_enough(stage, ends, length, wanted)

  if stage.step.action is :stretch(width) {
    (old_area, new_area) = (squared(stage.width_before), squared(in_picometers(width)))
    volume_is_tight(link.gain, old_area, new_area, length - 2 * ends - 1, wanted)
  }
}

proof fn volume_is_tight(gain: Gain, old_area: Int, new_area: Int, middle: Int, wanted: Int) {
  require is_rounded_down(gain, old_area, new_area), new_area >= 1, middle >= 0
  require middle * gain.to < wanted * gain.from
  claim middle * old_area * 1_000_000 < wanted * new_area * 1_000_001
}
