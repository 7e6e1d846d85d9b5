// Finds what the parts of a label say about the pack's size.
part of labels

// One thing that a label says about its size.
type Fact = measure(PackSize) | count(PackSize) | multiplier(Int)

fn sized(thousandths: Int, unit: Unit, noun: Str) -> PackSize? {
  // The number on a label is converted by its unit, and rounded down to a thousandth of a gram.
  claim match result {
    some(size) => size.unit == unit and 0 <= thousandths * unit.amount - 1_000 * size.amount < 1_000
    none => thousandths * unit.amount < 1_000
  }

  amount = thousandths * unit.amount / 1_000
  if amount <= 0 { return none }
  PackSize { label: "{number_text(thousandths)} {noun}", unit, amount }
}

fn number_text(thousandths: Int) -> Text {
  digits = (thousandths % 1_000).zero_pad(3)
  (fraction, _) = unicode.split_suffix_where(digits, c => c == '0')
  if fraction.is_empty() { "{thousandths / 1_000}" } else { "{thousandths / 1_000}.{fraction}" }
}

const longest_fact = 4

// Returns the fact that these parts begin with, and the number of parts that state it.
fn fact_at(parts: [Part]) -> (Fact, Size)? {
  match parts[..min(parts.size, longest_fact)].map(part => part.token) {
    [:number(n), :fluid, :unit(:ounce), ..] => (:measure(try sized(n, :fluid_ounce, "fl oz")), 3)
    // The ounces in "2 lb (8 oz x 4)" are a piece's.
    [:number(pounds), :unit(:pound), :number(n), :unit(:ounce)]
      if pounds % 1_000 == 0 and n < 16_000 and (parts[3].closes or not parts[2].opens) =>
        (:measure(try sized(16 * pounds + n, :ounce, "oz")), 4)
    [:number(n), :unit(unit), ..] => (:measure(try sized(n, unit, unit.symbol)), 2)
    [:unit(unit), ..] if unit is :gallon | :british_gallon =>
      (:measure(try sized(1_000, unit, unit.symbol)), 1)
    [:number(n), :pieces, ..] => (:count(try sized(n, :item, parts[1].text)), 2)
    [:number(n), :grade, :pieces, ..] =>
      (:count(try sized(n, :item, "{parts[1].text} {parts[2].text}")), 3)
    [:number(n), :dozen, ..] => (:count(try sized(12 * n, :item, "ct")), 2)
    [:dozen, ..] => (:count(try sized(12_000, :item, "ct")), 1)
    [:number(n), :times, :number(m), :times] => (:multiplier(n * m / 1_000), 4)
    // In "10 capsules x 5 g", what follows the x is the size of one piece.
    [:times, :number(_), :unit(_) | :fluid, ..] =>
      fact_at(parts[1..]).map(((fact, length)) => (fact, Size(length + 1)))
    [:times, :number(n), :containers, ..] if parts.get(3)?.token != :of => (:multiplier(n), 3)
    [:number(n), :containers | :times, ..] | [:times, :number(n), ..] => (:multiplier(n), 2)
    [:containers, :of, :number(_), :unit(_), ..] => none
    [:containers, :of, :number(n), ..] => (:multiplier(n), 3)
    else => none
  }
}

// A fact, the position of its first part, and the position after its last.
data Stated { fact: Fact, start: Size, end: Size }

fn find_stated(parts: [Part]) -> List<Stated> {
  var stated = List<Stated>(), at = 0
  while at < parts.size {
    start = at
    if is_x_after_name(at, parts) { at += 1 }

    found = if is_name_before_pack(parts[at..]) { none } else { fact_at(parts[at..]) }
    (fact, length) = found else {
      at += 1
      continue
    }

    // The packaging in "1 kg bag of rice" is no part of the name either.
    var end = at + length
    if fact is :measure(_) and is_packaging(parts[end..]) { end += 1 }
    if parts.get(end)?.token == :of { end += 1 }

    stated.push(Stated { fact, start, end })
    at = end
  }

  stated
}

fn is_packaging(parts: [Part]) -> Bool {
  first = parts.first() else return false
  first.token is :containers | :pieces and fact_at(parts) is none
}

// The second measure in "12 oz (340 g) x 2" is the first again, so the x goes with both.
fn without_restated(stated: [Stated], parts: [Part]) -> List<Stated> {
  var kept = List<Stated>(), has_measure = false
  for it in stated {
    is_aside = it.fact is :measure(_) and parts[it.start..it.end].any(part => part.closes)
    if is_aside and has_measure and kept[kept.size - 1].fact is not :multiplier(_) {
      kept[kept.size - 1].end = it.end
    } else {
      kept.push(it)
    }

    if it.fact is :measure(_) { has_measure = true }
  }

  kept
}

// Returns the position and the number of the multiplier that an "x" ties to this measure, as in
// "2 x 250 g" or "250 g x 2".
fn multiplier_of(at: Size, stated: [Stated], parts: [Part]) -> (Int, Int)? {
  if stated[at].fact is not :measure(_) { return none }
  for other in [at - 1, at + 1] {
    some(:multiplier(n)) = stated.get(other)?.fact else continue
    (end, start) = (stated[min(at, other)].end, stated[max(at, other)].start)
    if end == start and parts[end - 1..end + 1].any(part => part.token == :times) {
      return (other, n)
    }
  }

  none
}

// A measure that pieces follow, as in "500 g (2 x 250 g)", is their total, and the pack is the
// pieces. A count of something else, such as tea bags, is still trusted, and is for all of them.
fn without_total(stated: [Stated], parts: [Part]) -> List<Fact> {
  var facts = stated.map(it => it.fact)
  total = facts.find_where(fact => fact is :measure(_)) else return facts
  if multiplier_of(total, stated, parts) is not none { return facts }

  for at in total + 1..facts.size {
    (position, pieces) = multiplier_of(at, stated, parts) else continue
    if not facts.any(
      it => it is :count(size) and size.amount != pieces and size.amount != one_item
    ) {
      return [facts[position], facts[at]]
    }

    _ = facts.remove(position)
    break
  }

  facts
}

// These are units too, though no supply is measured in them.
const other_units = ["mg", "mcg", "µg", "iu", "ply", "sheet", "mm", "cm", "m", "in", "inch", "ft"]

// Reads the count from parts that begin as "16 Toilet Rolls" does.
fn inner_count_at(parts: [Part]) -> PackSize? {
  [Part { token: :number(n), .. }, middle, noun, ..] = parts else return none
  if noun.text is not "rolls" | "bags" | "tablets" | "pods" | "capsules" { return none }
  (_, letters) = unicode.split_prefix_where(middle.text, is_numeric)
  if middle.token is not :word | :fluid or other_units.has(letters) { return none }
  if n % one_item == 0 { sized(n, :item, noun.text) } else { none }
}

// Returns the count that's inside a name, and the position of its number among the words, unless
// the label gives another count. The 2 in "2 x 9 Toilet Rolls" multiplies it, and isn't another.
fn find_inner_count(words: [Str], parts: [Part], facts: [Fact]) -> (Fact, Size)? {
  for at in 0..parts.size {
    size = inner_count_at(parts[at..]) else continue
    if parts[at].tie != :untied { continue }

    is_multiplied = at >= 2 and parts[at - 2].token is :number(_) and parts[at - 1].token == :times
    if facts.count(fact => fact is not :measure(_)) > Int(is_multiplied) { return none }
    last = words.size - 1
    if bare_number(words[last], words[last - 1]) is not none { return none }
    return (:count(size), parts[at].word)
  }

  none
}

// A number by itself has to go with a plural, since the one in "Diapers size 4" or "7 Up" is part
// of the name.
fn bare_number(word: Str, noun: Str) -> Int? {
  [Part { token: :number(n), .. }] = parts_of(word, 0) else return none
  if tidy(noun).lower_ascii().ends_with("s") { n } else { none }
}

// Takes the number out of "12 eggs" or "Eggs 12".
fn take_bare_count(edit words: List<Text>) -> Fact? {
  if words.size < 2 { return none }
  last = words.size - 1
  for (at, noun) in [(last, last - 1), (0, last)] {
    n = bare_number(words[at], words[noun]) else continue
    _ = words.remove(at)
    return :count(try sized(n, :item, "ct"))
  }

  none
}
