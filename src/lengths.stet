// Works backward from the finished cane to the length of clay that each step has to start with.
import ./words { longest }

// In whole millimeters.
pub type Length = Int where 1 <= it <= longest

pub const million = 1_000_000

// How many times longer a step makes a cane, in millionths.
pub type Gain = Int where it >= million

// What a step does to a cane's length, and where the result goes.
pub data Link {
  ruined_end: Size,  // This much is lost at each end, measured before the gain.
  gain: Gain,
  takers: List<Size>,  // The later step that takes each piece.
  spare: Size,         // How many more pieces are cut, each as long as the first.
}

pub data TooLong { step: Size }

// Every step feeds later ones. The step that keeps the finished cane is the last, and has no link.
pub fn flows_forward(links: [Link]) -> Bool {
  every at, link in links {
    link.takers.size > 0 and link.takers.all(taker => at < taker <= links.size)
  }
}

// The cane that's left of `length` once its ends are trimmed, in millionths of a millimeter.
pub spec fn usable(link: Link, length: Int) -> Int { (length - 2 * link.ruined_end) * link.gain }

// All the pieces that are cut from a step's result, end to end, in millimeters.
pub spec fn demand(link: Link, lengths: [Length]) -> Int {
  link.takers.sum(taker => length_at(lengths, taker))
    + link.spare * length_at(lengths, link.takers.first() else -1)
}

pub spec fn length_at(lengths: [Length], step: Int) -> Int {
  if 0 <= step < lengths.size { lengths[step] } else { 0 }
}

// The length is enough, and a millimeter less wouldn't be.
pub spec fn just_covers(link: Link, length: Int, wanted: Int) -> Bool {
  usable(link, length - 1) < wanted * million <= usable(link, length)
}

// Returns the length of each piece that each step starts with.
pub fn work_backward(links: [Link], order: Length) -> List<Length> {
  require flows_forward(links)
  claim if succeeds {
    result.size == links.size + 1 and result[links.size] == order
  }

  claim if succeeds {
    every at, link in links { just_covers(link, result[at], demand(link, result)) }
  }

  var lengths = List<Length>.filled(links.size + 1, order)
  for at in reverse 0..links.size {
    // A step only feeds later ones, so setting its length never disturbs those that are done.
    invariant every done in at..links.size {
      just_covers(links[done], lengths[done], demand(links[done], lengths))
    }

    wanted = links[at].total_cut(lengths)
    lengths[at] = length_for(links[at], wanted) else fail TooLong { step: at }
  }

  lengths
}

pub fn Link.total_cut(self, lengths: [Length]) -> Int {
  require @takers.size > 0, every taker in @takers { taker < lengths.size }
  claim result == demand(self, lengths) and result >= 1

  var total = @spare * lengths[@takers[0]]
  for taker in @takers { total += lengths[taker] }
  total
}

// Returns the least length that yields `wanted`, or none if that's over the limit.
fn length_for(link: Link, wanted: Int) -> Length? {
  require wanted >= 1
  claim if result is some(length) { just_covers(link, length, wanted) }
  claim if result is none { usable(link, longest) < wanted * million }

  middle = try wanted.mul_div(million, link.gain, :ceiling)
  Length.of(middle + 2 * link.ruined_end)
}
