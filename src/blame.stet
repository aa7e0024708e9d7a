// Finds the step that's to blame for each detail that vanishes.

// The thickness of a detail's thinnest copy. A detail is named by the step that made it.
pub data Reading { detail: Size, microns: Size }

pub data Warning { step: Size, reading: Reading }

pub spec fn is_too_thin(detail: Int, readings: [Reading], finest: Int) -> Bool {
  any reading in readings { reading.detail == detail and reading.microns < finest }
}

// `readings` has the details in the result of each step.
pub fn vanishing(readings: [List<Reading>], finest: Size) -> List<Warning> {
  // No detail vanishes without a warning.
  claim every found in readings {
    every reading in found {
      if reading.microns < finest { result.any(w => w.reading.detail == reading.detail) }
    }
  }

  // The step that's blamed did leave the detail too thin, and no earlier one did.
  claim every warning in result {
    warning.step < readings.size
      and readings[warning.step].has(warning.reading)
      and warning.reading.microns < finest
      and every earlier in 0..warning.step {
        not is_too_thin(warning.reading.detail, readings[earlier], finest)
      }
  }

  // No detail is reported twice.
  claim every a in 0..result.size, b in 0..a {
    result[a].reading.detail != result[b].reading.detail
  }

  var warnings = List<Warning>()
  for step, found in readings {
    for reading in found {
      if reading.microns < finest and not warnings.any(w => w.reading.detail == reading.detail) {
        warnings.push(Warning { step, reading })
      }
    }
  }

  warnings
}
