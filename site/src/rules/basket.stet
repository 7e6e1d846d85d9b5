// The whole order: its lines, what it costs, and how it can earn free delivery.
import json { Json }
import ./cover { Offer }
import ./lines { Line }
import ./products { Money }

pub type Charge = Money where 0 <= it <= 500, "Enter an amount from 0 to 500."

// The shop charges `fee` for delivery, unless the goods come to `free_from` or more.
pub data Terms { fee: Charge = 6.95, free_from: Charge = 80 }
Terms is Json

// Every product has a line, even if it has no packs.
pub data Basket { lines: List<Line>, terms: Terms }

// What the goods come to, in cents.
spec fn Basket.cents(self) -> Int { @lines.sum(line => line.cents()) }

// The fee is owed if anything at all is ordered, and the goods fall short of free delivery.
spec fn Basket.fee_cents(self) -> Int {
  is_owed = @lines.any(line => line.quantity() > 0) and @cents() < @terms.free_from.units
  if is_owed { @terms.fee.units } else { 0 }
}

pub fn Basket.packs(self) -> Int {
  claim result == @lines.sum(line => line.quantity())
  claim (result == 0) == @lines.all(line => line.quantity() == 0)

  @lines.sum(line => line.packs())
}

pub fn Basket.goods(self) -> Money {
  claim result.units == @cents()

  @lines.sum(line => line.cost())
}

pub fn Basket.forward_cost(self) -> Money {
  claim result.units == @lines.sum(line => line.forward * line.pack.price.units)

  @lines.sum(line => line.pack.price * line.forward)
}

pub fn Basket.delivery(self) -> Money {
  claim result.units == @fee_cents()

  if @packs() == 0 or @goods() >= @terms.free_from { 0 } else { @terms.fee }
}

pub fn Basket.total(self) -> Money {
  claim result.units == @cents() + @fee_cents()

  // She never pays for an empty basket, or pays more than the goods once they earn free delivery.
  claim if @lines.is_empty() { result == 0 }
  claim if @cents() >= @terms.free_from.units { result.units == @cents() }

  @goods() + @delivery()
}

// Returns the basket with the cheapest set of packs brought forward that makes delivery free.
// Returns none if there is no fee to save, or too little that may be brought forward.
pub fn Basket.topped_up(self) -> Basket? {
  // She is never made to buy early for nothing.
  claim if result is some(topped) { @goods() < @terms.free_from <= topped.goods() }

  // Nothing else about the basket changes.
  claim if result is some(topped) {
    topped.lines.size == @lines.size and every i, line in topped.lines {
      (line.pack, line.needed, line.chosen) == (@lines[i].pack, @lines[i].needed, @lines[i].chosen)
    }
  }

  if @delivery() == 0 { return none }

  offers = @lines.map(line => Offer { price: line.pack.price.units, most: line.forward_limit() })
  counts = try cover.cheapest(offers, (@terms.free_from - @goods()).units)

  var topped = self
  for position, edit line in topped.lines { line.bring_forward(counts[position]) }

  if topped.goods() >= @terms.free_from { topped } else { none }
}
