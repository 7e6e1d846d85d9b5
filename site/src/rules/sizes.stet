// Package sizes, put on one scale so that they can be added up.
import json { Json }

// An amount of a product, in thousandths of a gram, of a milliliter or of an item.
pub type Amount = Size

pub const one_item = 1_000

// Weights and volumes share a scale, on which a milliliter is a gram. Shops label the same yogurt
// or shampoo both ways, and such things weigh about as much as water.
pub type Scale = unlabeled | counted | measured
pub Scale is Json

// A unit that isn't marked as British is the American one.
pub table Unit   | symbol: Str | amount: Amount | scale: Scale {
  gram           | "g"         | 1_000          | :measured
  kilogram       | "kg"        | 1_000_000      | :measured
  ounce          | "oz"        | 28_350         | :measured
  pound          | "lb"        | 453_600        | :measured
  milliliter     | "ml"        | 1_000          | :measured
  centiliter     | "cl"        | 10_000         | :measured
  liter          | "L"         | 1_000_000      | :measured
  fluid_ounce    | "fl oz"     | 29_574         | :measured
  pint           | "pt"        | 473_184        | :measured
  quart          | "qt"        | 946_368        | :measured
  gallon         | "gal"       | 3_785_472      | :measured
  british_pint   | "pt"        | 568_261        | :measured
  british_quart  | "qt"        | 1_136_522      | :measured
  british_gallon | "gal"       | 4_546_088      | :measured
  item           | ""          | 1_000          | :counted
  pack           | ""          | 1_000          | :unlabeled
}

pub Unit is Json

// Whose pints, quarts and gallons a history means.
pub type Pints = american | british

pub table unit_meant(unit: Unit, pints: Pints) -> Unit {
  :pint   | :british => :british_pint
  :quart  | :british => :british_quart
  :gallon | :british => :british_gallon
  _       | _        => unit
}

// The legal definition of each weight or volume, in billionths of a gram or of a milliliter. A
// pound is 453.59237 g, an American gallon is 231 cubic inches, and a British pint is 568.26125 ml.
spec fn defined_size(unit: Unit) -> Int? {
  (gram, pound, gallon) = (1_000_000_000, 453_592_370_000, 231 * 254 * 254 * 254 * 1_000)
  british_pint = 568_261_250_000
  match unit {
    :gram | :milliliter => gram
    :centiliter => 10 * gram
    :kilogram | :liter => 1_000 * gram
    :pound => pound
    :ounce => pound / 16
    :gallon => gallon
    :quart => gallon / 4
    :pint => gallon / 8
    :fluid_ounce => gallon / 128
    :british_pint => british_pint
    :british_quart => 2 * british_pint
    :british_gallon => 8 * british_pint
    :item | :pack => none
  }
}

pub proof fn units_convert(unit: Unit) {
  // All weights and volumes are on one scale, and are right to within 0.002%.
  claim if defined_size(unit) is some(exact) {
    unit.scale == :measured and (unit.amount * 1_000_000 - exact).abs() * 50_000 <= exact
  } else {
    unit.scale != :measured and unit.amount == one_item
  }

  // Their rounding never makes two labels for the same amount differ.
  claim Unit.kilogram.amount == 1_000 * Unit.gram.amount
    and Unit.liter.amount == 1_000 * Unit.milliliter.amount
    and Unit.liter.amount == 100 * Unit.centiliter.amount
    and Unit.pound.amount == 16 * Unit.ounce.amount
    and Unit.pint.amount == 16 * Unit.fluid_ounce.amount
    and Unit.quart.amount == 2 * Unit.pint.amount
    and Unit.gallon.amount == 4 * Unit.quart.amount
    and Unit.british_quart.amount == 2 * Unit.british_pint.amount
    and Unit.british_gallon.amount == 4 * Unit.british_quart.amount
}

// What a pack is counted in, as far as that matters: sheets can't be compared with rolls.
pub type Noun = rolls | sheets | other
pub Noun is Json

pub data PackSize {
  // The size as it's shown, such as "12 × 85 g". It's empty if the order gave none.
  label: Text,
  unit: Unit,
  amount: Amount,
  // What one piece holds, for a multipack that says so.
  piece: Amount? = none,
  noun: Noun = :other,
} where amount > 0 and (noun == :other or unit == :item)

pub PackSize is Json

pub const unlabeled = PackSize { label: "", unit: :pack, amount: one_item }

// What a pack adds to a supply. On the supply's scale it adds what its label says, and a count of
// pieces adds what they hold, if that's known. Any other pack counts as the reference does.
pub spec fn held_by(size: PackSize, reference: PackSize) -> Int {
  match (size.unit.scale, reference.piece) {
    (scale, _) if scale == reference.unit.scale => size.amount
    (:counted, some(piece)) => max(1, piece * size.amount / 1_000)
    else => reference.amount
  }
}

// Returns what this pack holds on the scale of `reference`, or none if the labels don't tell.
pub fn PackSize.measured_like(self, reference: PackSize) -> Amount? {
  if @unit.scale == reference.unit.scale { return @amount }
  if @unit.scale != :counted { return none }
  piece = try reference.piece
  @amount * piece / one_item
}

// Returns what this pack adds to a supply that is measured like `reference`. A pack that can't be
// compared with the reference is taken to be the same size.
pub fn PackSize.amount_like(self, reference: PackSize) -> Amount {
  claim result > 0
  claim if @unit.scale == reference.unit.scale { result == @amount }
  claim result == held_by(self, reference)

  max(1, @measured_like(reference) else reference.amount)
}
