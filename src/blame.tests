// Returns the step that's blamed for a single detail that has these thicknesses.
fn steps_blamed(thicknesses: [Size]) -> List<Size> {
  readings: List<List<Reading>> = thicknesses.map(microns => [Reading { detail: 0, microns }])
  vanishing(readings, 100).map(warning => warning.step)
}

expect steps_blamed([]) == []
expect steps_blamed([400, 100]) == []
expect steps_blamed([400, 99, 50]) == [1]
expect steps_blamed([0, 0]) == [0]

// Clay that has smeared doesn't come apart again when it's pressed thicker.
expect steps_blamed([400, 90, 120, 80]) == [1]

test "one step can be blamed for several details" {
  (first, second) = (Reading { detail: 0, microns: 20 }, Reading { detail: 1, microns: 10 })
  expect vanishing([[], [first, second]], 100)
    == [Warning { step: 1, reading: first }, Warning { step: 1, reading: second }]
}
