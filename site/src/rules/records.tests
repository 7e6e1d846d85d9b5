import ./fixtures { bought, grams }

// Each letter is a product.
fn order(id: Int, day: Day, letters: Str) -> RecordedOrder {
  lines = letters.bytes.map(letter => {
    name = "{Char(letter)}"
    RecordedLine { product: name, name, size: grams(1), packs: 1, price: 1, press: id }
  })

  RecordedOrder { id, day, lines }
}

fn pasted_on(day: Day, letters: Str) -> List<Purchase> {
  letters.bytes.map(letter => bought(day, grams(1), name: "{Char(letter)}"))
}

fn replaced(orders: List<RecordedOrder>, pasted: [Purchase]) -> List<Day?> {
  Records { orders }.replaced_on(pasted, Corrections {
    same_as: Map.of(["z"], it => (Text(it), Text("a"))),
  })
}

test "a copy is dated that day or up to six days later" {
  day = each(9..=17)
  expect (replaced([order(1, 10, "a")], pasted_on(day, "a")) == [day]) == (10 <= day <= 16)
}

test "a copy has at least half of the products, and joined names are one" {
  (recorded, pasted, is_copy) = each(
    ("ab", "a", true),
    ("abc", "a", false),
    ("abc", "aaa", false),
    ("aaabc", "a", false),
    ("abbb", "a", true),
    ("a", "abcdef", true),
    ("a", "z", true),
    ("z", "a", true),
    ("azb", "b", true),
    ("azbc", "az", false),
  )

  expect (replaced([order(1, 10, recorded)], pasted_on(11, pasted)) == [11]) == is_copy
}

test "each pasted order, oldest first, replaces the latest that's left" {
  orders = [order(1, 10, "a"), order(2, 11, "a"), order(3, 12, "b")]
  expect replaced(orders, pasted_on(13, "a")) == [none, 13, none]
  expect replaced(orders, pasted_on(14, "a") + pasted_on(13, "a")) == [14, 13, none]
}

test "after Keep both, that pasted order replaces no other, but another may replace this one" {
  var records = Records { orders: [order(1, 10, "a"), order(2, 11, "a")] }
  records.set_kept(2, 13, true)
  expect replaced(records.orders, pasted_on(13, "a")) == [none, none]
  expect replaced(records.orders, pasted_on(13, "a") + pasted_on(14, "a")) == [none, 14]
}

test "an order that's dated after today, since the clock went back, waits for its day" {
  records = Records { orders: [order(1, 10, "a")] }
  expect [9, 10].map(day => records.purchases_with([], Corrections {}, day).size) == [0, 1]
}

type Date = Int where 0 <= it < 12
type Letters = Int where 1 <= it < 16

fn letters_of(bits: Letters) -> Text {
  var letters = ""
  for at, letter in ["a", "b", "c", "d"] {
    if (bits >> at) % 2 == 1 { letters.add(letter) }
  }

  letters
}

test "what counts agrees with crossing off the recorded orders by hand" (
  recorded: List<(Date, Letters, Bool)>,
  pasted: List<(Date, Letters)>,
) {
  orders = List.filled_by(recorded.size, id => {
    (day, bits, follows_days_order) = recorded[id]
    RecordedOrder { ..order(id, day, letters_of(bits)), follows_days_order }
  })

  purchases = pasted.flat_map(((day, bits)) => pasted_on(day, letters_of(bits)))
  var standing = copy orders
  for day in 0..12 {
    copied = standing.filter(it => {
      shared =
        it.lines.count(line => purchases.any(other => other.day == day and other.name == line.name))
      is_in_time = if it.day == day { not it.follows_days_order } else { day - 7 < it.day < day }
      is_in_time and shared >= it.lines.size - shared
    })

    gone = copied.max_by(it => (it.day, it.id))?.id
    standing.retain(it => it.id != gone)
  }

  counted = Records { orders }.purchases_with(purchases, Corrections {}, 12)
  expect counted.map(it => (it.day, it.name, it.is_recorded()))
    == purchases.map(it => (it.day, it.name, false))
      + standing.flat_map(it => it.lines.map(line => (it.day, line.name, true)))
}
