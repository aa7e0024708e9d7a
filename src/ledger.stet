// Follows the clay of one color forward through a plan, in whole units of one cubic millimeter.
import ./lengths { Length, Link, flows_forward }

// A cubic kilometer. Any sum of up to this many units fits in an Int.
pub const most_units = 1_000_000_000_000_000_000

pub data Account { start: Int, cane: Int, scrap: Int, leftovers: Int }

// `added` has, for each color, the units that each step takes from the shelf.
pub fn can_count(added: [List<Size>]) -> Bool {
  claim result == (added.sum(by_step => by_step.sum()) <= most_units)
  claim if result {
    every by_step in added { by_step.sum() <= most_units }
  }

  var total: i128 = 0
  for by_step in added {
    for units in by_step { total += units }
  }

  total <= most_units
}

// `added` has the units that each step takes from the shelf, and `lengths` are the plan's.
pub fn account_for(links: [Link], lengths: [Length], added: [Size]) -> Account {
  require flows_forward(links), lengths.size == links.size + 1, added.size == links.size
  proved require added.sum() <= most_units
  claim result.start == added.sum()
  claim result.start == result.cane + result.scrap + result.leftovers
  claim result.cane >= 0 and result.scrap >= 0 and result.leftovers >= 0
  claim if every link in links { link.ruined_end == 0 } { result.scrap == 0 }

  var waiting = List<Int>.filled(lengths.size, 0), start = 0, scrap = 0, leftovers = 0
  for at, link in links {
    invariant every done in 0..at { waiting[done] == 0 }
    invariant start == added[..at].sum() and start == waiting.sum() + scrap + leftovers

    start += added[at]
    held = replace(edit waiting[at], 0) + added[at]
    trimmed = portion(held, 2 * link.ruined_end, lengths[at])
    scrap += trimmed

    var units_left = held - trimmed
    var length_left = (lengths[at] - 2 * link.ruined_end) * link.gain.to

    // Each piece is rounded, so going in the recipe's order would let that order move a unit.
    for taker in link.takers.sorted_by(later => lengths[later]) {
      invariant units_left >= 0 and start == waiting.sum() + scrap + leftovers + units_left

      piece = portion(units_left, lengths[taker] * link.gain.from, length_left)
      waiting[taker] += piece
      units_left -= piece
      length_left -= lengths[taker] * link.gain.from
    }

    leftovers += units_left
  }

  Account { start, cane: waiting[links.size], scrap, leftovers }
}

// Returns the units in `part` of a cane whose length is `whole`, to the nearest unit.
fn portion(units: Int, part: Int, whole: Int) -> Int {
  require units >= 0, 0 <= part <= whole, whole >= 1
  claim 0 <= result <= units
  claim -whole <= 2 * (result * whole - units * part) <= whole

  units.mul_div(part, whole, :half_even) else never
}
