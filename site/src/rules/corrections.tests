import ./calendar { Calendar }
import ./fixtures { bought, grams }

fn supplies(corrections: Corrections, names: [Str]) -> List<(Text, Size)> {
  timeline = Timeline { calendar: Calendar {}, today: 0, last_order: 0 }
  items = corrections.items(names.map(name => bought(0, grams(1), name: name)), timeline)
  items.map(item => (item.product.key, item.product.purchases.size))
}

test "names follow the product that they stood for, and can be parted from it" {
  var corrections = Corrections {}
  corrections.set_other_names("b", ["a"])
  corrections.set_other_names("c", ["b"])
  expect supplies(corrections, ["a", "b", "c"]) == [("c", 3)]
  expect supplies(corrections, ["a", "b"]) == [("a", 1), ("b", 1)]

  corrections.set_other_names("c", ["a"])
  expect supplies(corrections, ["a", "b", "c"]) == [("c", 2), ("b", 1)]
}

test "joined products keep the shorter shelf life" {
  var corrections = Corrections {}
  corrections.set_shelf_life("a", 5)
  corrections.set_shelf_life("b", 500)
  corrections.set_other_names("b", ["a"])
  expect corrections.given_shelf_life("b") == 5
}

test "a name gets no shelf life from another once the product that they were joined to has gone" {
  var corrections = Corrections {}
  corrections.set_shelf_life("uht", 180)
  corrections.set_other_names("gone", ["uht", "fresh"])
  expect corrections.given_shelf_life("fresh") is none
    and corrections.given_shelf_life("uht") == 180
}

test "a shelf life that she gave after joining stays when she joins another name" {
  var corrections = Corrections {}
  corrections.set_shelf_life("a", 30)
  corrections.set_other_names("b", ["a"])
  corrections.set_shelf_life("b", 200)
  corrections.set_other_names("b", ["a", "c"])
  expect corrections.given_shelf_life("b") == 200
}

test "a name takes the shelf life of a product that has gone to the next one that it joins" {
  var corrections = Corrections {}
  corrections.set_other_names("gone", ["a"])
  corrections.set_shelf_life("gone", 30)
  (key, other) = each(("a", "b"), ("b", "a"))
  corrections.set_other_names(key, [other])
  expect corrections.given_shelf_life(key) == 30
}

type Name = Int where 0 <= it < 5

// What she may do in the dialog of the product that has the first name.
type Edit = join(Name, Name) | take_off(Name) | type_days(Name, ShelfLife?)

// A name in a plain model. `in_force` is what it says for its product, which changes only when she
// types over it.
data Named { product: Name, given: ShelfLife? = none, in_force: ShelfLife? = none }

test "each product goes by the shelf lives that she gave for the names that it has now" (
  edits: List<Edit>,
) {
  var corrections = Corrections {}
  var model = List.filled_by(5, name => Named { product: name })
  for step in edits {
    match step {
      :join(name, other) => {
        (key, joined) = (model[name].product, model[other].product)
        if key == joined { continue }
        corrections.set_other_names("{key}", other_names(model, key) + ["{joined}"])
        typed = model[joined].given
        for edit it in model {
          if it.product != joined { continue }
          it.product = key

          // A number that she typed over comes along as the one that she typed.
          if it.given is not none and it.in_force is none { it.in_force = typed }
        }
      }
      :take_off(name) => {
        key = model[name].product
        if key == name { continue }
        given = model[name].given
        model[name] = Named { product: name, given, in_force: given }
        corrections.set_other_names("{key}", other_names(model, key))
      }
      :type_days(name, days) => {
        key = model[name].product
        corrections.set_shelf_life("{key}", days)
        for edit it in model {
          if it.product == key { it.in_force = none }
        }

        model[key] = Named { product: key, given: days, in_force: days }
      }
    }

    for key in model.map(it => it.product) {
      shortest = model.filter(it => it.product == key).filter_map(it => it.in_force).min()
      expect (key, corrections.given_shelf_life("{key}")) == (key, shortest)
    }
  }
}

fn other_names(model: [Named], key: Name) -> List<Text> {
  List
    .filled_by(5, name => name)
    .filter(name => name != key and model[name].product == key)
    .map(name => "{name}")
}

fn guessed_days(name: Str, other: Str) -> Int? {
  var corrections = Corrections {}
  corrections.set_other_names(name, [other])
  timeline = Timeline { calendar: Calendar {}, today: 0, last_order: 0 }
  items = corrections.items([other, name].map(it => bought(0, grams(1), name: it)), timeline)
  Int(try items[0].shelf_life)
}

test "a joined name can shorten a guessed shelf life, and never lengthens one" {
  goods: List<(Text, Int)> = [("dog food", 180), ("pasta", 365), ("coffee", 90), ("milk", 10)]
  (name, days) = goods[each(0..goods.size)]
  for (other, its_days) in goods {
    expect guessed_days(name, "acme {other}") == min(days, its_days)
  }

  for chilled in ["refrigerated {name}", "fresh {name}", "acme ready meal", "chicken with rice"] {
    expect guessed_days(name, chilled) == if days < 60 { some(days) } else { none }
  }

  // A name that says nothing leaves the guess as it was.
  expect guessed_days(name, "house blend") == days
  expect guessed_days("house blend", name) is none
}
