// Package sizes, put on one scale so that they can be added up.
import json { Json }

// An amount of a product, in thousandths of a gram, of a milliliter or of an item.
pub type Amount = Size

pub const one_item = 1_000

// Weights and volumes share a scale, on which a milliliter is a gram. Shops label the same yogurt
// or shampoo both ways, and such things weigh about as much as water.
pub type Scale = unlabeled | counted | measured
pub Scale is Json

// Gallons, quarts, pints and fluid ounces are the American ones.
pub table Unit | symbol: Str | amount: Amount | scale: Scale {
  gram         | "g"         | 1_000          | :measured
  kilogram     | "kg"        | 1_000_000      | :measured
  ounce        | "oz"        | 28_350         | :measured
  pound        | "lb"        | 453_600        | :measured
  milliliter   | "ml"        | 1_000          | :measured
  centiliter   | "cl"        | 10_000         | :measured
  liter        | "L"         | 1_000_000      | :measured
  fluid_ounce  | "fl oz"     | 29_574         | :measured
  pint         | "pt"        | 473_184        | :measured
  quart        | "qt"        | 946_368        | :measured
  gallon       | "gal"       | 3_785_472      | :measured
  item         | ""          | 1_000          | :counted
  pack         | ""          | 1_000          | :unlabeled
}

pub data PackSize {
  // The size as it's shown, such as "12 × 85 g". It's empty if the order gave none.
  label: Text,
  unit: Unit,
  amount: Amount,
  // What one piece holds, for a multipack that says so.
  piece: Amount? = none,
} where amount > 0

pub const unlabeled = PackSize { label: "", unit: :pack, amount: one_item }

// Returns what this pack holds on the scale of `reference`, or none if the labels don't tell.
pub fn PackSize.measured_like(self, reference: PackSize) -> Amount? {
  if @unit.scale == reference.unit.scale { return @amount }
  if @unit.scale != :counted { return none }
  piece = try reference.piece
  @amount * piece / one_item
}

// Returns what this pack adds to a supply that is measured like `reference`. A pack that can't be
// compared with the reference is taken to be the same size.
pub fn PackSize.amount_like(self, reference: PackSize) -> Amount {
  claim result > 0
  claim if @unit.scale == reference.unit.scale { result == @amount }

  max(1, @measured_like(reference) else reference.amount)
}
