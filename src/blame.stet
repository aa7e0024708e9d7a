// Finds the step that's to blame for each detail that vanishes.
import ./section { Section }
import ./words { Width }

const microns_per_hundredth = 10

// The thickness of a detail's thinnest copy. A detail is named by the step that made it.
pub data Reading { detail: Size, microns: Size }

pub data Warning { step: Size, reading: Reading }

pub spec fn is_too_thin(detail: Int, readings: [Reading], finest: Int) -> Bool {
  any reading in readings { reading.detail == detail and reading.microns < finest }
}

// No detail vanishes without a warning.
spec fn misses_none(warnings: [Warning], readings: [List<Reading>], finest: Int) -> Bool {
  every found in readings {
    every reading in found {
      if reading.microns < finest { warnings.any(w => w.reading.detail == reading.detail) }
    }
  }
}

// The step that's blamed did leave the detail too thin, and no earlier one did.
spec fn is_fair(warning: Warning, readings: [List<Reading>], finest: Int) -> Bool {
  warning.step < readings.size
    and readings[warning.step].has(warning.reading)
    and warning.reading.microns < finest
    and every earlier in 0..warning.step {
      not is_too_thin(warning.reading.detail, readings[earlier], finest)
    }
}

// No detail is reported twice.
spec fn repeats_none(warnings: [Warning]) -> Bool {
  every a in 0..warnings.size, b in 0..a {
    warnings[a].reading.detail != warnings[b].reading.detail
  }
}

pub spec fn blames_the_first_step(
  warnings: [Warning],
  readings: [List<Reading>],
  finest: Int,
) -> Bool {
  misses_none(warnings, readings, finest)
    and repeats_none(warnings)
    and every warning in warnings { is_fair(warning, readings, finest) }
}

// `readings` has the details in the result of each step.
pub fn vanishing(readings: [List<Reading>], finest: Size) -> List<Warning> {
  claim blames_the_first_step(result, readings, finest)

  var warnings = List<Warning>()
  for step, found in readings {
    invariant misses_none(warnings, readings[..step], finest) and repeats_none(warnings)
    invariant every warning in warnings { is_fair(warning, readings, finest) }

    for reading in found {
      invariant misses_none(warnings, readings[..step], finest) and repeats_none(warnings)

      if reading.microns < finest and not warnings.any(w => w.reading.detail == reading.detail) {
        warnings.push(Warning { step, reading })
      }
    }
  }

  warnings
}

// Returns a reading for each detail in a cross section.
pub fn readings_of(cane: Section) -> List<Reading> {
  cane.thinnest_details()
    .map((detail, thickness) => Reading { detail, microns: nearest_micron(thickness) })
}

// Half a micron rounds down. Left to the rounding of floats, it could go up at the step that thins
// a detail, and down at a later one that only turns it.
fn nearest_micron(millimeters: F64) -> Size {
  (millimeters * 1000.0 - 1e-6).round().to_int() else panic("widths are limited")
}

pub fn in_microns(width: Width) -> Size { width.units * microns_per_hundredth }
