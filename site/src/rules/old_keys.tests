import ../reading/fixtures as reading_fixtures { Several, split_labels, today, with_quantity }
import ../reading/history
import ./fixtures { bought, grams }
import ./lines { ShelfLife }

test "a joined name that gets a new key still lends its shelf life, until it's taken off" {
  var corrections = Corrections {}
  corrections.set_shelf_life("fresh 1 ltr", 7)
  corrections.set_shelf_life("uht", 180)
  corrections.set_other_names("uht", ["fresh 1 ltr"])
  rekey(edit corrections, Map.of(["fresh 1 ltr"], key => (Text(key), Text("fresh"))))
  expect corrections.given_shelf_life("uht") == 7
  corrections.set_other_names("uht", [])
  expect corrections.given_shelf_life("uht") == 180 and corrections.given_shelf_life("fresh") == 7
}

test "corrections under names that had a size in them go to the product, and no others move" {
  purchases = [
    ("rice", "Rice 2 kgs"), ("rice", "Rice 500 gr"), ("basmati", "Basmati"), ("pilau", "Pilau"),
    ("milk", "Milk 2 L"),
  ].map(((name, label)) => Purchase {
    ..bought(0, grams(1), name: name),
    old_key_clues: Clues(label),
  })

  var corrections = Corrections {}
  corrections.set_other_names("basmati", ["rice 2 kgs"])
  corrections.set_other_names("rice 500 gr", ["pilau"])
  for (key, days) in [("rice 2 kgs", 20), ("rice 500 gr", 90), ("2 milk", 100)] {
    corrections.shelf_lives[key] = days
  }

  rekey(edit corrections, outdated_keys(corrections, purchases))
  expect corrections.shelf_lives.map((key, days) => "{key}: {days}").sorted()
    == ["2 milk: 100", "basmati: 90", "rice: 20"]
  expect corrections.same_as.map((name, key) => "{name}: {key}").sorted()
    == ["pilau: basmati", "rice: basmati"]
  expect outdated_keys(corrections, purchases).is_empty()
}

test "two sizes that were joined by hand need no joining once they're one product" {
  var corrections = Corrections {}
  corrections.set_other_names("rice 2 kgs", ["rice 500 gr"])
  rekey(edit corrections, Map.of(["rice 2 kgs", "rice 500 gr"], key => (Text(key), Text("rice"))))
  expect corrections.same_as.is_empty()
}

type Name = Int where 0 <= it < 5

test "new keys join just the names that they link, and never lengthen a shelf life" (
  given_apart: List<(Name, ShelfLife)>,
  joins: List<(Name, Name)>,
  given: List<(Name, ShelfLife)>,
  moves: List<(Name, Bool)>,
) {
  var before = Corrections {}
  for (name, days) in given_apart { before.set_shelf_life("{name}", days) }

  for (name, other) in joins {
    if name != other {
      before.set_other_names(before.stands_for("{name}"), ["{other}"])
    }
  }

  for (name, days) in given { before.set_shelf_life(before.stands_for("{name}"), days) }

  new_keys = Map.of(moves, ((name, is_tea)) => ("{name}", Text(if is_tea { "tea" } else { "oil" })))
  var after = copy before
  rekey(edit after, new_keys)

  // Two names are linked if they were one product, or have the same new key, or by way of others.
  names = List.filled_by(5, name => "{name}")
  keys = names.map(name => Text(new_keys.get(name) else name))
  var groups = List.filled_by(5, name => name)
  for a in 0..5 {
    for b in 0..5 {
      if keys[a] == keys[b] or before.stands_for(names[a]) == before.stands_for(names[b]) {
        groups = groups.map(group => if group == groups[a] { groups[b] } else { group })
      }
    }
  }

  for a in 0..5 {
    product = after.stands_for(keys[a])
    for b in 0..5 {
      expect (after.stands_for(keys[b]) == product) == (groups[a] == groups[b])
    }

    if before.given_shelf_life(before.stands_for(names[a])) is some(days) {
      expect after.given_shelf_life(product) is some(kept) and kept <= days
    }
  }
}

test "what was saved for a product that has gone doesn't go to one whose Qty looks like its name" {
  var corrections = Corrections {}
  corrections.set_shelf_life("2 milk", 30)
  found = history.read("Jan 4, 2027\nQty 2 Milk 1 L $3", today, false).purchases
  expect found.map(it => it.product) == ["milk"] and outdated_keys(corrections, found).is_empty()
}

test "what was saved under any name with Qty in it goes to that line's product" (
  picks: List<(u8, u8, Several)>,
) {
  lines = picks.map(((label, place, packs)) => {
    "{with_quantity(split_labels[label % split_labels.size], "Qty {packs}", place % 3)} $6.00"
  })

  found = history.read("Jan 4, 2027\n{lines.join("\n")}", today, false).purchases
  expect found.size == lines.size
  for at, line in lines {
    // A word that means nothing is read as Qty used to be.
    former = history.read("Jan 4, 2027\n{line.replace("Qty", "Qtz")}", today, false).purchases
        .first()
      else continue
    key = former.product.replace("qtz", "qty")
    var corrections = Corrections {}
    corrections.set_shelf_life(key, 30)
    rekey(edit corrections, outdated_keys(corrections, found))
    expect (line, corrections.shelf_lives.keys()) == (line, [found[at].product])
  }
}
