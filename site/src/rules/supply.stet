// What is at home and how fast it goes, and from those, how many packs it takes to last.
import ./sizes { Amount }

// The household gets through `amount` in `days` days at home. It stays a fraction so that rounding
// never adds a pack or drops one.
pub data Pace { amount: Amount, days: Size } where amount > 0 and days > 0

pub data Supply { pace: Pace, left: Amount }

pub fn Pace.used_in(self, days: Size) -> Amount { @amount * days / @days }

// Returns the number of whole days at home that `amount` lasts.
pub fn Pace.days_from(self, amount: Amount) -> Size { amount * @days / @amount }

// Whether what is left, and `extra` on top of it, is enough for this many days at home.
pub spec fn lasts(supply: Supply, extra: Int, days: Int) -> Bool {
  (supply.left + extra) * supply.pace.days >= supply.pace.amount * days
}

// Whether what is left, and then `extra`, is all gone within this many days at home.
pub spec fn is_used_up(supply: Supply, extra: Int, days: Int) -> Bool {
  (supply.left + extra) * supply.pace.days <= supply.pace.amount * days
}

// Returns the fewest packs that make the supply last for this many days at home.
pub fn Supply.packs_to_last(self, pack: Amount, days: Size) -> Size {
  require pack > 0
  claim lasts(self, result * pack, days)
  claim result == 0 or not lasts(self, (result - 1) * pack, days)

  @shortfall(days).ceil_div(pack * @pace.days)
}

// Returns the most packs that would be finished within this many days at home. What is already
// there is used first.
pub fn Supply.packs_used_up(self, pack: Amount, days: Size) -> Size {
  require pack > 0
  claim result == 0 or is_used_up(self, result * pack, days)
  claim not is_used_up(self, (result + 1) * pack, days)

  @shortfall(days) / (pack * @pace.days)
}

// Returns the amount that is missing, multiplied by the pace's days to keep it whole.
fn Supply.shortfall(self, days: Size) -> Int { max(0, @pace.amount * days - @left * @pace.days) }
