// The orders of a made-up household, which the page shows until someone pastes their own.
import ./rules/calendar { Day, date_of }

// Each row is an item with its quantity and price, and how many days ago it was ordered.
const rows: List<(Text, List<Int>)> = [
  ("Coffee beans 250 g,2,6.80", [150, 131, 75, 15]),
  ("Coffee beans 1 kg,1,22.50", [115, 53]),
  ("Cat food 12 x 85 g,3,8.40", [150, 131, 92, 53]),
  ("Cat food 40 x 85 g,1,24.90", [115, 75, 36, 15]),
  ("Dish soap 500 ml,1,2.95", [150, 115, 36]),
  ("Dish soap 750 ml,1,3.95", [92]),
  ("Cat litter 10 L,1,9.50", [150, 115, 92, 53, 15]),
  ("Toilet paper 9 rolls,1,7.25", [150, 36]),
  ("Toilet paper 24 rolls,1,16.90", [115]),
  ("Free-range eggs 12 ct,1,4.60", [131, 115, 92, 75, 53, 36, 15]),
  ("Olive oil 750 ml,1,11.40", [150, 92, 15]),
  ("Laundry detergent 2 L,1,13.20", [115, 36]),
  ("Spaghetti 500 g,4,1.85", [150, 75, 15]),
  ("Salted butter 250 g,1,3.70", [131, 92, 53, 15]),
  ("Ginger tea 20 bags,1,3.10", [150, 131]),
  ("Birthday candles 24 ct,1,2.40", [92]),
  ("Truffle oil 100 ml,1,12.90", [53]),
]

pub fn orders(today: Day) -> Text {
  var lines = List<Text>()
  for (item, ages) in rows {
    for age in ages { lines.push("{date_of(today - age)},{item}") }
  }

  "Date,Item,Quantity,Price\n{lines.sorted().join("\n")}"
}
