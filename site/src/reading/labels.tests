import ./fixtures { Several, today }
import ./history

// Returns the name, the size as it's shown, and the whole grams, milliliters or items.
fn summary(text: Str) -> Text {
  label = read(text) else return "unread"
  "{label.name}|{label.size.label}|{label.size.amount / 1_000}"
}

test "weights and volumes" {
  expect summary(each("Coffee 250g", "Coffee, 250 G", "250g Coffee", "Coffee (250 g)"))
    == "Coffee|250 g|250"
  expect summary(each("Rice - 1.5kg bag", "1,5 kg bag of Rice")) == "Rice|1.5 kg|1500"
  expect summary("Coffee 12 oz. (340 g)") == "Coffee|12 oz|340"
  expect summary("Soap 16 fl. oz") == "Soap|16 fl oz|473"
  expect summary(each("2% Milk half gallon", "2% Milk 1/2 gal")) == "2% Milk|0.5 gal|1892"
  expect summary("Crème 20cl") == "Crème|20 cl|200"
}

test "multipacks" {
  labels = ["12x85g", "12 × 85 g pouches", "85g x 12", "85 g (Pack of 12)", "12-pack, 85g"]
  for label in labels {
    expect summary("Cat food {label}") == "Cat food|12 × 85 g|1020"
  }
}

test "a count is trusted over a weight that may be for one piece or for all" {
  expect summary("Tea 80 bags 250 g") == "Tea|80 bags|80"
  expect summary("Yogurt 5.3 oz, 12 ct") == "Yogurt|12 ct|12"
  expect summary("13 gallon Trash bags 40 ct") == "Trash bags|40 ct|40"
}

test "counts" {
  expect summary("Toilet paper, 6 Mega Rolls") == "Toilet paper|6 mega rolls|6"
  expect summary("Toilet paper 9 rolls") == "Toilet paper|9 rolls|9"
  expect summary(each("Eggs 12", "12 Eggs", "Eggs, dozen", "Eggs x12", "Eggs 12 pack"))
    == "Eggs|12 ct|12"
}

test "a number that is part of the name stays there" {
  name = each("Diapers size 4", "7 Up", "Vitamin B12", "Trash bags", "Cream of wheat")
  expect summary(name) == "{name}||1"
}

test "a label needs a name and a possible size" {
  expect summary(each("", "250 g", "Rice 101 kg", "Rice 999999 x 999999 gal", "Rice 0 x 1 kg"))
    == "unread"
  expect summary("Rice 0.001 x 100000 kg") == "unread"
}

test "no label makes the reader panic" (picks: List<u8>, noise: Text) {
  words = [
    "2",
    "0",
    "999999",
    ".001",
    "x",
    "gal",
    "pack",
    "of",
    "bags",
    "rolls",
    "sheets",
    "/",
    "1l/",
    "size",
    "dozen",
    "()",
    "é",
    noise[..],
  ]
  _ = read(picks.map(pick => words[pick % words.size]).join(" "))
}

test "a number before a word and a noun stays in the name if the label has another count" {
  expect summary("Acme 3 Fish Capsules {each("60 ct", "60", "x60", "60 pack")}")
    == "Acme 3 Fish Capsules|60 ct|60"
}

test "a number before a unit, or one that belongs to the name, isn't a count" {
  expect summary("Bin {each("30 ltr", "30L")} bags") == "Bin|30 L|30000"
  name = each(
    "Vitamin C 500 mg tablets",
    "Acme 3 1000mg capsules",
    "Acme 3 ply rolls",
    "Vacuum size 4 dust bags",
    "Omega 3 fish capsules",
    "Finish All in 1 Dishwasher Tablets",
    "Acme 2.5 strength pods",
    "Acme 0 calorie tablets",
  )

  expect summary(name) == "{name}||1"
}

test "a count may follow the package's size, or come before a word with a number in it" {
  expect summary("Family Size 24 Toilet Rolls") == "Family Size Toilet Rolls|24 rolls|24"
  expect summary("Andrex (9 2-ply rolls)") == "Andrex (2-ply rolls)|9 rolls|9"
}

test "a slash that doesn't join two measures stays in the name" {
  name = each("Shampoo/conditioner", "Bread 50/50", "Salt / pepper", "Protein 20g/bar")
  expect summary("{name} 500 g") == "{name}|500 g|500"
}

test "sheets are counted if no rolls are, and rolls may come in several packs" {
  expect summary("Kitchen roll 100 sheets") == "Kitchen roll|100 sheets|100"
  expect summary("Paper 6 rolls, 200 sheets {each("x 2", "(Pack of 2)")}") == "Paper|2 × 6 rolls|12"
  expect summary("Paper 6 rolls (6 x 200 sheets)") == "Paper|6 rolls|6"
  expect summary("Paper 6 rolls (200 sheets{each(" each", " per roll", "/roll")})")
    == "Paper|6 rolls|6"
  expect summary("Kitchen rolls 2 {each("x", "pack,")} 100 sheets") == "Kitchen rolls|2 ct|2"
  expect summary("24 Toilet Paper Rolls, 200 sheets") == "Toilet Paper Rolls|24 ct|24"
}

test "every word for a unit gives that unit's grams or milliliters" {
  for (spellings, in_eight) in [
    ("g, gr, gram, grams, ml, milliliter, milliliters, millilitre, millilitres", 8),
    ("kg, kgs, kilo, kilos, kilogram, kilograms", 8_000),
    ("l, ltr, ltrs, liter, liters, litre, litres", 8_000),
    ("cl", 80),
    ("oz, ounce, ounces", 226),
    ("lb, lbs, pound, pounds", 3_628),
    ("fl oz, floz, fluid ounces, fluid-ounce, fluid-ounces", 236),
    ("pt, pint, pints", 3_785),
    ("qt, quart, quarts", 7_570),
    ("gal, gallon, gallons", 30_283),
  ] {
    for unit in spellings.split_text(", ") {
      label = read("Acme 8 {unit}") else panic("{unit} wasn't read")
      expect (unit, label.name, label.size.amount / 1_000) == (unit, "Acme", in_eight)
    }
  }
}

test "every word for a container multiplies what one holds" {
  containers = "pack packs pk box boxes can cans tin tins jar jars bottle bottles carton tub "
    + "pouch pouches bar bars"
  for word in containers.split(' ') {
    expect summary("Acme 330 ml, 6 {word}") == "Acme|6 × 330 ml|1980"
    expect read("Acme 330 ml, 6 {word}")?.size.piece == 330_000
  }
}

type Few = Int where 2 <= it <= 15

fn expect_holds(labels: [Text], name: Str, amount: Int) {
  for text in labels {
    label = read(text) else panic("{text} wasn't read")
    expect (text, label.name, label.size.amount) == (text, name, amount)
  }
}

test "a multipack holds the same whichever way round it's written" (n: Few, m: Few, each_one: Few) {
  for (unit, amount) in [("g", 1_000), (" g", 1_000), (" fl oz", 29_574)] {
    one = "{each_one}{unit}"
    for boxes in ["", " cans", " pouches", " pack"] {
      labels: List<Text> = ["Acme {n}{boxes} x {one}", "Acme {one} x {n}{boxes}"]
      expect_holds(labels, "Acme", n * each_one * amount)
    }

    expect_holds(
      ["Acme {m} x {n} x {one}", "Acme {m}x{n}x{one}"],
      "Acme",
      m * n * each_one * amount,
    )
    for pieces in ["capsules", "bags", "ct"] {
      expect_holds(["Acme {n} {pieces} x {one}"], "Acme", n * 1_000)
    }

    for single in [", 1 ct", " (1 Count)", ", 1 Count (Pack of 1)"] {
      expect_holds(["Acme {one}{single}"], "Acme", each_one * amount)
    }
  }
}

test "pounds and ounces add up, unless one is the other again" (pounds: Few, ounces: Few) {
  all = 16 * pounds + ounces
  labels: List<Text> = [
    "Acme {pounds} lb {ounces} oz",
    "Acme {pounds}lb. {ounces}oz.",
    "Acme {all} oz ({pounds} lb {ounces} oz)",
    "Acme {pounds} lbs {ounces} oz ({all} oz)",
  ]
  expect_holds(labels, "Acme", all * 28_350)
  expect_holds(["Acme {pounds} lb ({16 * pounds} oz)"], "Acme", 16 * pounds * 28_350)
  expect_holds(["Acme 0.5 lb (8 oz)"], "Acme", 8 * 28_350)
}

test "a diaper's size stays in its name, however the count is written" (size: Few, n: Few) {
  counts: List<Text> = ["pack of {n}", "box of {n}", "{n} pack", "{n} ct"]
  expect_holds(counts.map(it => "Diapers size {size} {it}"), "Diapers size {size}", n * 1_000)
}

// In each of these, N is the pack's count.
const count_wordings = [
  "N ct", "(N count)", "x N", "xN", "x N pack", "pack of N", "N pack",
  "500 g, N tablets",
]

fn expect_read(text: Str, name: Str, amount: Int) { expect_holds([Text(text)], name, amount) }

test "a name keeps its number, and the pack has the label's other count" (number: Few, n: Few) {
  for start in ["Acme All in", "Acme 3 IN", "Omega", "Nappies size", "Nappies Jumbo Pack Size"] {
    for noun in ["", " Pods", " Capsules", " Bars", " Rolls", " Large Bags", " Fish Tablets"] {
      for count in count_wordings {
        name = "{start} {number}{noun}"
        expect_read("{name} {count.replace("N", "{n}")}", name, n * 1_000)
      }
    }

    name = "{start} {number}"
    for count in ["x{n}", " x {n} ct", " × {n} capsules"] {
      expect_read("{name}{count}", name, n * 1_000)
    }

    expect_read("{name} Pods {n}", "{name} Pods", n * 1_000)
    expect_read("{n} ct {name} Pods", "{name} Pods", n * 1_000)
    expect read("{name} x {n} Lemon Tablets")?.size.amount == n * 1_000
  }
}

test "with no other count, only a number after \"size\" is the pack's" (number: Few) {
  for noun in ["Pods", "Capsules", "Bars"] {
    for name in ["All in {number} {noun}", "Omega {number} {noun}"] {
      expect summary(name) == "{name}||1"
      expect_read("{name} 500 g", name, 500_000)
    }

    expect_read("Acme size {number} {noun}", "Acme size", number * 1_000)
  }

  expect_read("Acme size {number} dozen", "Acme size", number * 12_000)
}

test "a weight or a package's size is read whichever word it follows" (number: Few, n: Few) {
  for start in ["Tomatoes in", "Omega", "Acme size"] {
    expect_read("{start} {number} g", start, number * 1_000)
    expect_read("{start} {number} fl oz", start, number * 29_574)
    expect_read("{start} {number}g, {n} ct", start, n * 1_000)
  }

  for start in ["Tomatoes in", "Acme size"] {
    expect_read("{start} {number} x 400 g", start, number * 400_000)
  }

  for start in ["Shampoo 2 in 1", "Omega {number}"] {
    expect_read("{start} x 400 g", start, 400_000)
  }

  for kind in ["family", "value", "travel", "snack", "party"] {
    expect_read("Acme {kind} size {number} x {n} ct", "Acme {kind} size", number * n * 1_000)
  }

  // A mark sets the number off from the word.
  for label in ["Plates 9 in, {n} ct", "Plates 9 in. {n} ct", "Plates 9 in ({n} ct)"] {
    expect read(label)?.size.amount == n * 1_000
  }

  expect_read("Wipes 2 in 1 sheets {n} rolls", "Wipes 2 in 1 sheets", n * 1_000)
}

test "a package's size after \"size\" or \"in\" is still its size" {
  expect summary("Crisps family size 2 x 12 ct") == "Crisps family size|2 × 12 ct|24"
  expect summary("Raisins snack size 12 ct") == "Raisins snack size|12 ct|12"
  expect summary("Tomatoes in 400 g tin") == "Tomatoes in|400 g|400"
}

test "giving a multipack's total too never changes the pack" (n: Few, each_one: Few) {
  (grams, ounces) = (10 * each_one, n * each_one)
  in_grams: List<Text> = [
    "{n * grams} g",
    "{n * grams}g bag",
    "{n * grams}g/{ounces}oz",
    "{n * grams} g ({ounces} oz)",
  ]
  in_pounds: List<Text> = ["{ounces} oz", "{ounces / 16 + 1} lb"]
  for (totals, one) in [(in_grams, "{grams} g"), (in_pounds, "{each_one} oz")] {
    wordings: List<Text> = [
      "{n} x {one}",
      "{n}x{one}",
      "{one} x {n}",
      "{one} ×{n}",
      "{n} cans x {one}",
      "{one} cans x {n}",
      "{one} x {n} cans",
      "{one}/99 ml x {n}",
      "{one} (99 ml) x {n}",
      "{n} x {one}/99 ml",
    ]

    for pieces in wordings {
      alone = read("Acme {n} x {one}")
      for total in totals {
        labels: List<Text> = [
          "Acme {total} ({pieces})", "{total} Acme, {pieces}", "Acme {total} [{pieces}], {n} ct",
          "Acme {n} pack, {total} ({pieces})", "Acme {pieces} ({total})",
        ]

        for label in labels { expect (label, read(label)) == (label, alone) }
      }
    }
  }
}

test "a piece's measure may be given again in other units" (n: Few) {
  for one in [
    "12 oz (340 g)", "12 oz bag (340g),", "12oz/340g", "12 oz / 340 g", "(12 oz, 340 g)",
  ] {
    expect_holds(["Acme {one} x {n}", "Acme {n} x {one}"], "Acme", n * 12 * 28_350)
  }

  labels: List<Text> = ["Acme {n} x 12 oz ({n} x 340 g)", "Acme 12 oz x {n} (340 g x {n})"]
  expect_holds(labels, "Acme", n * 12 * 28_350)
  expect_holds(["Acme 2 lb 12 oz x {n}", "Acme (2 lb 12 oz x {n})"], "Acme", n * 44 * 28_350)
}

test "a count of something other than a multipack's pieces is for the whole pack" {
  expect summary("Tea 160 bags 500 g (2 x 250 g)") == "Tea|160 bags|160"
  expect summary("Tea 500 g (2 x 250 g), 2 x 80 bags") == "Tea|2 × 80 bags|160"
}

test "a measure that's given again, or that a number of cans follows, is no total" {
  expect summary("Coffee 12 oz (340 g) x 2") == "Coffee|2 × 12 oz|680"
  expect summary("Coffee 2kg/4 x 500g") == "Coffee|2 kg|2000"
  expect summary("Cola 330 ml 6 cans") == "Cola|6 × 330 ml|1980"
  expect summary("Wipes 250 g, 80 ct (8.8 oz) x 2") == "Wipes|2 × 80 ct|160"
  expect summary("Tea 12 ct/250g/tin") == "Tea 250g/tin|12 ct|12"
}

test "a count is of rolls, of sheets or of something else" {
  for (noun, labels) in [
    (Noun.rolls, "Paper 1 roll; Paper 6 Mega Rolls; Paper 2 x 9 rolls; Andrex 16 Toilet Rolls"),
    (Noun.rolls, "Paper 6 rolls, 200 sheets; Kitchen rolls 2 x 100 sheets; Kitchen roll 4 pack"),
    (Noun.sheets, "Kitchen roll 100 sheets; Toilet rolls 200 Sheets; Tissues 3 x 80 sheets"),
    (Noun.other, "Tissues 200 ct; Tea 80 bags; Kitchen roll; Bread rolls 400 g"),
  ] {
    for label in labels.split_text("; ") {
      expect (label, read(label)?.size.noun) == (label, some(noun))
    }
  }
}

test "any two sizes of a product are one product" (first: u8, second: u8, picks: (u8, u8)) {
  units = ["g", " oz", " ml", " fl oz", " x 85 g", " pack", "-pack", " rolls", "cl bottle"]
  text = "2027-01-05,Cat food {Int(first) + 1}{units[picks.0 % units.size]},1\n"
    + "2027-02-05,cat food ({Int(second) + 1}{units[picks.1 % units.size]}),1"
  expect history.read(text, today, false).purchases.map(it => it.product)
    == ["cat food", "cat food"]
}

test "words for a package's size don't make another product, but other words do" {
  text = "1/5/2027\nOats, Family Size 2 kg $4\nSmall box oats $1\nJumbo oats $2"
  expect history.read(text, today, false).purchases.map(it => it.product)
    == ["oat", "oat", "jumbo oat"]
}

// Expects each label to be one pack of this product and amount, and two if its line says so.
fn expect_packs(labels: [Text], product: Str, amount: Int) {
  for label in labels {
    text = "Jan 4, 2027\n{label} $1\n2 x {label.upper_ascii()} $2\n2027-01-04\t{label}\t1"
    found = history.read(text, today, false).purchases
      .map(it => "{it.packs}|{it.product}|{it.size.amount}")
    expect (label, found) == (label, [1, 2, 1].map(packs => "{packs}|{product}|{amount}"))
  }
}

test "a measure is the same supply in any spelling, and with another after a slash" (drawn: u8) {
  units = [
    ("g, gr, grams", 1_000),
    ("kg, kgs, kilogram, kilograms", 1_000_000),
    ("ml, milliliter, milliliters, millilitre, millilitres", 1_000),
    ("L, ltr, litres", 1_000_000),
    ("fl oz, fl. oz., fluid ounce, fluid ounces, fluid-ounce", 29_574),
  ]

  // No pack holds over 100 kg.
  n = Int(drawn) % 100 + 1
  seconds = ["", "/4 pints", "/1.5lb", " / 16 fl oz", "/ 2 kg", "/1/2 gal", "/4 x 85g", "/1L/2pt"]
  for (spellings, amount) in units {
    for unit in spellings.split_text(", ") {
      second = seconds[(n + unit.size) % seconds.size]
      expect_packs(
        ["Oil {n} {unit}{second}", "Oil ({n}{unit}{second})", "{n} {unit}{second} Oil"],
        "oil",
        n * amount,
      )
    }
  }
}

test "a count is the same supply inside the name as after it" (drawn: u8) {
  n = Int(drawn) + 1
  for noun in ["rolls", "bags", "tablets", "pods", "capsules"] {
    labels: List<Text> = [
      "Acme lemon {noun} {n} ct", "Acme {n} lemon {noun}", "Acme ({n} lemon {noun})",
      "Acme {n} lemon {noun}, 500g", "Acme 1L/2pt {n} lemon {noun}",
    ]
    product = "acme lemon {noun[..noun.size - 1]}"
    expect_packs(labels, product, n * 1_000)
    expect_packs(["Acme 3 x {n} lemon {noun}"], product, 3 * n * 1_000)
  }
}

test "sheets never change a supply of rolls" (drawn: (u8, u8)) {
  (n, sheets) = (Int(drawn.0) + 1, "{Int(drawn.1) + 1} sheets")
  wordings = [
    ("rolls", "acme"), ("roll", "acme"), ("mega rolls", "acme"), ("soft rolls", "acme soft roll"),
  ]
  for (rolls, product) in wordings {
    for between in [" ", ", ", " x ", "/"] {
      labels: List<Text> = [
        "Acme {sheets}{between}{n} {rolls}",
        "Acme {n} {rolls}{between}{sheets}",
      ]
      expect_packs(labels, product, n * 1_000)
    }
  }
}

test "a volume is its legal size where the history's currency is used" (n: Several, many: Several) {
  // These are in millionths of a milliliter, for an American measure and then a British one.
  (pint, british_pint) = (473_176_473, 568_261_250)
  for (spellings, american, british) in [
    ("pt, pint, pints", pint, british_pint),
    ("qt, quart, quarts", 2 * pint, 2 * british_pint),
    ("gal, gallon, gallons", 8 * pint, 8 * british_pint),
    ("fl oz", pint / 16, pint / 16),
    ("L", 1_000_000_000, 1_000_000_000),
  ] {
    for unit in spellings.split_text(", ") {
      // Each label holds this many halves of the unit.
      var labels: List<(Text, Int)> = [
        ("Milk {n} {unit}", 2 * n),
        ("Milk half {unit}", 1),
        ("Milk {n} {unit}/9 L", 2 * n),
        ("Milk {many} x {n} {unit}", 2 * many * n),
      ]
      if unit == "gallon" { labels.push(("Milk gallon", 2)) }
      for (label, halves) in labels {
        for (sign, exact) in [("$", american), ("€", american), ("£", british)] {
          text = "Jan 4, 2027\n{label} {sign}1\nDate,Item,Price\n2027-01-05,{label},1"
          wanted = halves * exact / 2
          is_right = history.read(text, today, false).purchases
            .map(it => (1_000 * it.size.amount - wanted).abs() * 50_000 <= wanted)

          // No pack holds over 100 L.
          expected: List<Bool> = if wanted > 100_000_000_000 { [] } else { [true, true] }
          expect (text, is_right) == (text, expected)
        }
      }
    }
  }
}
