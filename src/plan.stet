// Works out everything about a recipe: its pictures, lengths, amounts and warnings.
import ./bench { Stage }
import ./blame { Reading, Warning }
import ./ledger { Account }
import ./lengths { Gain, Length, Link, no_gain }
import ./recipe { Recipe }
import ./section { ColorId, Section }
import ./words { Mistake }

pub data Plan {
  recipe: Recipe,
  stages: List<Stage>,
  links: List<Link>,        // One for each stage but the last.
  lengths: List<Length>,    // The length that each stage starts with.
  accounts: List<Account>,  // One for each color.
  warnings: List<Warning>,
}

pub fn make(text: Str) -> Plan {
  parsed = recipe.parse(text)
  stages = bench.follow(parsed)
  :keep(order) = stages[stages.size - 1].step.action else panic("a recipe ends with `keep`")
  making = stages[..stages.size - 1]
  links = making.map(stage => link_for(stage, parsed.ends))
  needed = lengths.work_backward(links, order) catch e {
    message = "this step would need more than a kilometer of cane"
    fail Mistake { line: stages[e.step].step.line, message }
  }

  accounts = List.filled_by(parsed.colors.size, color => {
    added = List<Size>.filled_by(making.size, at => units_added(making[at], color, needed[at]))
    ledger.account_for(links, needed, added)
  })

  readings = stages.map(stage => readings_of(stage.section))
  warnings = blame.vanishing(readings, microns(F64(parsed.finest)))
  Plan { recipe: parsed, stages, links, lengths: needed, accounts, warnings }
}

pub fn Plan.slice(self) -> read Section { @stages[@stages.size - 1].section }

fn link_for(stage: Stage, ends: Size) -> Link {
  unchanged = Link { ruined_end: 0, gain: no_gain, takers: stage.takers, spare: stage.spare }
  :stretch(width) = stage.step.action else return unchanged
  Link { ..unchanged, ruined_end: ends, gain: Gain.of_stretch(stage.width_before, width) }
}

// Returns how much of a color a step takes from the packet, rounded up to whole units.
pub fn units_added(stage: Stage, color: ColorId, length: Length) -> Size {
  var area = 0.0
  for addition in stage.additions {
    if addition.color == color { area += addition.area }
  }

  (area * F64(length)).ceil().to_int() else panic("widths and lengths are limited")
}

fn readings_of(cane: Section) -> List<Reading> {
  cane.thinnest_details()
    .map((detail, thickness) => Reading { detail, microns: microns(thickness) })
}

// Half a micron rounds down. Left to the rounding of floats, it could go up at the step that thins
// a detail, and down at a later one that only turns it.
fn microns(millimeters: F64) -> Size {
  (millimeters * 1000.0 - 1e-6).round().to_int() else panic("widths are limited")
}
