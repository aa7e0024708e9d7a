// Works backward from the finished cane to the length of clay that each step has to start with.
import ./words { Width, longest }

// In whole millimeters.
pub type Length = Int where 1 <= it <= longest

// A step turns every `from` millimeters of cane into `to`.
pub data Gain { from: Int, to: Int } where 1 <= from <= to

pub const no_gain = Gain { from: 1, to: 1 }

pub fn Gain.ratio(self) -> F64 { F64(@to) / F64(@from) }

// A picometer is a billionth of a millimeter. That's coarse enough to hide the rounding of floats
// in a measured width, and finer than an atom.
const picometers_per_millimeter = 1_000_000_000
const picometers_per_hundredth = picometers_per_millimeter / 100

pub fn nearest_picometer(millimeters: F64) -> Size {
  (millimeters * F64(picometers_per_millimeter)).round().to_int() else panic("widths are limited")
}

pub spec fn in_picometers(width: Width) -> Int { width.units * picometers_per_hundredth }

pub spec fn squared(size: Int) -> Int { size * size }

// The gain never promises more cane than there's clay for, and is less than a millionth too low.
pub spec fn is_rounded_down(gain: Gain, old_area: Int, new_area: Int) -> Bool {
  gain.to * new_area <= gain.from * old_area < (gain.to + 1) * new_area and gain.from >= 1_000_000
}

// Clay keeps its volume, so a cane gains in length what it loses in area. `before` is the cane's
// width in picometers.
pub fn Gain.of_stretch(before: Size, after: Width) -> Gain {
  require before >= after.units * picometers_per_hundredth
  claim is_rounded_down(result, squared(before), squared(in_picometers(after)))

  // `from` is a multiple of the new area, so the gain between two of a recipe's sizes is exact.
  new_area = after.units * after.units
  scale = 1_000_000.ceil_div(new_area)
  to = i128(before) * before * scale / (picometers_per_hundredth * picometers_per_hundredth)
  proof scaling_keeps_the_floor(to, squared(before), new_area, scale)
  Gain { from: new_area * scale, to: Int(to) }
}

proof fn scaling_keeps_the_floor(to: Int, old_area: Int, new_area: Int, scale: Int) {
  spec unit = picometers_per_hundredth * picometers_per_hundredth

  require new_area >= 1, to * unit <= old_area * scale < (to + 1) * unit

  claim to * (new_area * unit) <= new_area * scale * old_area < (to + 1) * (new_area * unit)
}

// What a step does to a cane's length, and where the result goes.
pub data Link {
  ruined_end: Size,  // This much is lost at each end, measured before the gain.
  gain: Gain,
  takers: List<Size>,  // The later step that takes each piece.
  spare: Size,         // How many more pieces are cut, each as long as the shortest.
}

pub data TooLong { step: Size }

// Every step feeds later ones. The step that keeps the finished cane is the last, and has no link.
pub fn flows_forward(links: [Link]) -> Bool {
  every at, link in links {
    link.takers.size > 0 and link.takers.all(taker => at < taker <= links.size)
  }
}

// Whether `length` makes at least `wanted` millimeters, once its ends are trimmed.
pub spec fn covers(link: Link, length: Int, wanted: Int) -> Bool {
  wanted * link.gain.from <= (length - 2 * link.ruined_end) * link.gain.to
}

// All the pieces that are cut from a step's result, end to end, in millimeters.
pub spec fn demand(link: Link, lengths: [Length]) -> Int {
  link.takers.sum(taker => length_at(lengths, taker))
    + link.spare * shortest_piece(link.takers, lengths)
}

pub spec fn shortest_piece(takers: [Size], lengths: [Length]) -> Int {
  claim every taker in takers { result <= length_at(lengths, taker) }
  claim takers.size == 0 or any taker in takers { result == length_at(lengths, taker) }

  takers.map(taker => length_at(lengths, taker)).min() else 0
}

pub spec fn length_at(lengths: [Length], step: Int) -> Int {
  if 0 <= step < lengths.size { lengths[step] } else { 0 }
}

// The length is enough, and a millimeter less wouldn't be.
pub spec fn just_covers(link: Link, length: Int, wanted: Int) -> Bool {
  covers(link, length, wanted) and not covers(link, length - 1, wanted)
}

// Starting with these lengths would make at least `order` millimeters.
pub spec fn would_make(links: [Link], lengths: [Length], order: Int) -> Bool {
  lengths.size == links.size + 1
    and lengths[links.size] >= order
    and every at, link in links { covers(link, lengths[at], demand(link, lengths)) }
}

// Returns the length of each piece that each step starts with.
pub fn work_backward(links: [Link], order: Length) -> List<Length> {
  require flows_forward(links)
  claim if succeeds {
    result.size == links.size + 1 and result[links.size] == order
  }

  claim if succeeds {
    every at, link in links { just_covers(link, result[at], demand(link, result)) }
  }

  // No other lengths would do with less.
  claim every other: List<Length> {
    if would_make(links, other, order) {
      succeeds and every at, length in result { length <= other[at] }
    }
  }

  var lengths = List<Length>.filled(links.size + 1, order)
  for at in reverse 0..links.size {
    // A step only feeds later ones, so setting its length never disturbs those that are done.
    invariant every done in at..links.size {
      just_covers(links[done], lengths[done], demand(links[done], lengths))
    }

    invariant every other: List<Length> {
      if would_make(links, other, order) {
        every done in at..lengths.size { lengths[done] <= other[done] }
      }
    }

    wanted = links[at].total_cut(lengths)
    prove every other: List<Length> {
      if would_make(links, other, order) { covers(links[at], other[at], wanted) }
    } by {
      shorter_pieces_need_less(links[at], lengths, other)
    }

    lengths[at] = length_for(links[at], wanted) else fail TooLong { step: at }
  }

  lengths
}

proof fn shorter_pieces_need_less(link: Link, shorter: [Length], longer: [Length]) {
  require link.takers.size > 0
  require every taker in link.takers { length_at(shorter, taker) <= length_at(longer, taker) }
  claim demand(link, shorter) <= demand(link, longer)
}

pub fn Link.total_cut(self, lengths: [Length]) -> Int {
  require @takers.size > 0, every taker in @takers { taker < lengths.size }
  claim result == demand(self, lengths) and result >= 1

  var total = @spare * @spare_length(lengths)
  for taker in @takers { total += lengths[taker] }
  total
}

pub fn Link.spare_length(self, lengths: [Length]) -> Length {
  require @takers.size > 0, every taker in @takers { taker < lengths.size }
  claim result == shortest_piece(@takers, lengths)

  lengths[@takers.min_by(taker => lengths[taker]) else never]
}

// Returns the least length that yields `wanted`, or none if that's over the limit.
fn length_for(link: Link, wanted: Int) -> Length? {
  require wanted >= 1
  claim if result is some(length) { just_covers(link, length, wanted) }
  claim if result is none { not covers(link, longest, wanted) }
  claim every other: Length {
    if covers(link, other, wanted) { result is some(length) and length <= other }
  }

  middle = try wanted.mul_div(link.gain.from, link.gain.to, :ceiling)
  Length.of(middle + 2 * link.ruined_end)
}
