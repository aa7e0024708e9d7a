import math { pi }
import ./samples { Degrees, plenty }

const red = 0
const white = 1
const black = 2

fn twice_wrapped() -> Section {
  wrapped(wrapped(rod(red, 10.0, 0), white, 2.0, 1), black, 1.0, 2)
}

fn shares(cane: Section) -> List<F64> {
  [red, white, black].map(color => cane.area_of(color) / cane.area())
}

fn thickness_of(cane: Section, step: Size) -> F64 {
  cane.thinnest_details().get(step) else panic("the cane has that detail")
}

test "wraps add rings of the right area" {
  cane = twice_wrapped()
  expect cane.width().is_near(16.0, 1e-9)
  for color, exact in [25.0 * pi, 24.0 * pi, 15.0 * pi] {
    expect cane.area_of(color).is_near(exact, 0.05)
  }
}

test "a blend is half of each color" {
  cane = blend(white, red, 12.0, 0)
  expect cane.area_of(white).is_near(cane.area() / 2.0, 1e-9)
  expect cane.area_of(red).is_near(cane.area() / 2.0, 1e-9)
  expect thickness_of(cane, 0).is_near(12.0, 1e-9)
}

type Reshaping = press(Shape) | turn(Degrees) | flip | halve

test "reshaping keeps each color's share" (steps: List<Reshaping>) {
  var allowance = plenty
  var cane = twice_wrapped()
  for step in steps {
    match step {
      :press(shape) => cane.press(shape, edit allowance)
      :turn(degrees) => cane.turn(F64(degrees).to_radians())
      :flip => cane.flip()
      :halve => cane.stretch(cane.width() / 2.0)
    }
  }

  for color, share in shares(cane) { expect share.is_near(shares(twice_wrapped())[color], 1e-6) }
}

test "pressing keeps the area" (shape: Shape) {
  var allowance = plenty
  var cane = twice_wrapped()
  cane.press(shape, edit allowance)
  expect cane.area().is_near(twice_wrapped().area(), 1e-9)
}

test "details shrink with the cane" {
  var cane = twice_wrapped()
  cane.stretch(4.0)
  expect cane.width().is_near(4.0, 1e-9)
  for step, exact in [2.5, 0.5, 0.25] { expect thickness_of(cane, step).is_near(exact, 1e-9) }
}

test "pressing a cane flat thins its details" {
  var allowance = plenty
  var cane = twice_wrapped()
  cane.press_into(shapes.rectangle(cane.area() / 2.0, 2.0), edit allowance)
  expect thickness_of(cane, 0).is_near(2.0 * 10.0 / 16.0, 1e-6)
  expect thickness_of(cane, 2) < 0.3
}
