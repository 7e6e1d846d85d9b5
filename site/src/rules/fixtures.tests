// Short ways to write the values that the rules' tests need.
import ./calendar { Day }
import ./products { Money, Purchase }
import ./sizes { PackSize }

pub fn grams(count: Size) -> PackSize {
  PackSize { label: "{count} g", unit: :gram, amount: count * 1_000 }
}

pub fn bought(
  day: Day,
  size: PackSize,
  packs: Size = 1,
  price: Money = 5,
  name: Str = "coffee",
) -> Purchase {
  Purchase { day, product: name, name, size, packs, price }
}
