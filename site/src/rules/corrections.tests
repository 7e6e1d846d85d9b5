import ./calendar { Calendar }
import ./fixtures { bought, grams }

fn supplies(corrections: Corrections, names: [Str]) -> List<(Text, Size)> {
  timeline = Timeline { calendar: Calendar {}, today: 0, last_order: 0 }
  items = corrections.items(names.map(name => bought(0, grams(1), name: name)), timeline)
  items.map(item => (item.product.key, item.product.purchases.size))
}

test "names follow the product that they stood for, and can be parted from it" {
  var corrections = Corrections {}
  corrections.set_other_names("b", ["a"])
  corrections.set_other_names("c", ["b"])
  expect supplies(corrections, ["a", "b", "c"]) == [("c", 3)]
  expect supplies(corrections, ["a", "b"]) == [("a", 1), ("b", 1)]

  corrections.set_other_names("c", ["a"])
  expect supplies(corrections, ["a", "b", "c"]) == [("c", 2), ("b", 1)]
}

test "joined products keep the shorter shelf life" {
  var corrections = Corrections {}
  corrections.set_shelf_life("a", 5)
  corrections.set_shelf_life("b", 500)
  corrections.set_other_names("b", ["a"])
  expect corrections.shelf_lives.get("b") == 5
}
