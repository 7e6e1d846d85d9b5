// Splits an item's label, such as "Cat food 12 x 85g", into the product's name and the pack's size.
import unicode
import ../rules/sizes { Amount, Noun, PackSize, Pints, Unit, one_item }
import ./numbers

// This is 100 kg, 100 liters or 100,000 items.
const max_amount = 100_000_000

pub const size_adjectives = [
  "family", "value", "economy", "bulk", "jumbo", "big", "large", "small", "travel",
]

// These are units too, though no supply is measured in them.
const other_units = ["mg", "mcg", "µg", "iu", "ply", "sheet", "mm", "cm", "m", "in", "inch", "ft"]

// A number after one of these belongs to the name, as in "size 4" or "All in 1".
const numbered_words = ["size", "no", "omega", "in"]

// Like the size adjectives, these make "size" the package's, as in "Snack size 6 x 12 ct".
const portion_words = ["snack", "party", "fun", "bite", "king"]

pub data Label { name: Text, size: PackSize }

// Numbers are in thousandths. A number of containers multiplies the rest of the size, as in
// "330 ml, 6 cans", and a number of pieces doesn't, as in "250 g, 80 bags".
type Token =
  | number(Int)
  | unit(Unit)
  | containers
  | pieces
  | dozen
  | times
  | of
  | fluid
  | grade
  | word

table token_for(text: Str) -> Token {
  "g" or "gr" or "gram" or "grams"           => :unit(:gram)
  "kg" or "kgs" or "kilo" or "kilos"         => :unit(:kilogram)
  "kilogram" or "kilograms"                  => :unit(:kilogram)
  "oz" or "ounce" or "ounces"                => :unit(:ounce)
  "lb" or "lbs" or "pound" or "pounds"       => :unit(:pound)
  "ml" or "milliliter" or "milliliters"      => :unit(:milliliter)
  "millilitre" or "millilitres"              => :unit(:milliliter)
  "cl"                                       => :unit(:centiliter)
  "l" or "ltr" or "liter" or "liters"        => :unit(:liter)
  "ltrs" or "litre" or "litres"              => :unit(:liter)
  "floz" or "fluid-ounce" or "fluid-ounces"  => :unit(:fluid_ounce)
  "pt" or "pint" or "pints"                  => :unit(:pint)
  "qt" or "quart" or "quarts"                => :unit(:quart)
  "gal" or "gallon" or "gallons"             => :unit(:gallon)
  "pack" or "packs" or "pk" or "box" or "boxes" => :containers
  "can" or "cans" or "tin" or "tins" or "jar" or "jars" => :containers
  "bottle" or "bottles" or "carton" or "tub" => :containers
  "pouch" or "pouches" or "bar" or "bars"    => :containers
  "ct" or "count" or "pcs" or "pieces"       => :pieces
  "bag" or "bags" or "roll" or "rolls" or "sheets" => :pieces
  "pods" or "tablets" or "capsules" or "loads" => :pieces
  "dozen"                                    => :dozen
  "x"                                        => :times
  "of"                                       => :of
  "fl" or "fluid"                            => :fluid
  "double" or "mega" or "jumbo" or "large"   => :grade
  "half" or "1/2"                            => :number(500)
  else                                       => :word
}

// While a label is read, this stands for a slash before a second measure. It counts as a closing
// bracket, since "12 oz/340 g" means what "12 oz (340 g)" does. No font has a letter for it.
const joint = '\u{e000}'

// A token, with its text, the position of the word that it came from, and whether that word opens
// or closes a bracket.
data Part { token: Token, text: Text, word: Size, opens: Bool = false, closes: Bool = false }

fn is_numeric(c: Char) -> Bool { c is '0'..='9' | '.' | ',' | '/' }

// Splits "12x85g" into four parts. A word such as "B12" or "2%", which isn't all size, stays whole.
fn parts_of(word: Str, position: Size) -> List<Part> {
  bare =
    unicode.lower(unicode.trim_where(word, c => c == joint or c is '(' | ')' | '[' | ']' | ','))
  var rest = bare.strip_suffix(".") else bare[..]
  opens = word.chars.any(c => c is '(' | '[')
  closes = word.chars.any(c => c == joint or c is ')' | ']')
  var parts = List<Part>()
  while not rest.is_empty() {
    starts_numeric = is_numeric(Char(rest[0]))
    (run, after) = unicode.split_prefix_where(rest, c => is_numeric(c) == starts_numeric)
    text = run.strip_prefix("-") else run
    token = numbers.read_thousandths(text).map(n => Token.number(n)) else token_for(text)
    if token == :word { break }
    parts.push(Part { token, text, word: position, opens, closes })
    rest = after
  }

  if rest.is_empty() { parts } else { [Part { token: :word, text: bare, word: position }] }
}

fn all_parts(words: [Str]) -> List<Part> {
  var parts = List<Part>()
  for position, word in words { parts.append(parts_of(word, position)) }

  parts
}

// One thing that a label says about its size.
type Fact = measure(PackSize) | count(PackSize) | multiplier(Int)

fn sized(thousandths: Int, unit: Unit, noun: Str) -> PackSize? {
  // The number on a label is converted by its unit, and rounded down to a thousandth of a gram.
  claim match result {
    some(size) => size.unit == unit and 0 <= thousandths * unit.amount - 1_000 * size.amount < 1_000
    none => thousandths * unit.amount < 1_000
  }

  amount = thousandths * unit.amount / 1_000
  if amount <= 0 { return none }
  PackSize { label: "{number_text(thousandths)} {noun}", unit, amount }
}

fn number_text(thousandths: Int) -> Text {
  digits = (thousandths % 1_000).zero_pad(3)
  (fraction, _) = unicode.split_suffix_where(digits, c => c == '0')
  if fraction.is_empty() { "{thousandths / 1_000}" } else { "{thousandths / 1_000}.{fraction}" }
}

const longest_fact = 4

// Returns the fact that these parts begin with, and the number of parts that state it.
fn fact_at(parts: [Part]) -> (Fact, Size)? {
  match parts[..min(parts.size, longest_fact)].map(part => part.token) {
    [:number(n), :fluid, :unit(:ounce), ..] => (:measure(try sized(n, :fluid_ounce, "fl oz")), 3)
    // The ounces in "2 lb (8 oz x 4)" are a piece's.
    [:number(pounds), :unit(:pound), :number(n), :unit(:ounce)]
      if pounds % 1_000 == 0 and n < 16_000 and (parts[3].closes or not parts[2].opens) =>
        (:measure(try sized(16 * pounds + n, :ounce, "oz")), 4)
    [:number(n), :unit(unit), ..] => (:measure(try sized(n, unit, unit.symbol)), 2)
    [:unit(unit), ..] if unit is :gallon | :british_gallon =>
      (:measure(try sized(1_000, unit, unit.symbol)), 1)
    [:number(n), :pieces, ..] => (:count(try sized(n, :item, parts[1].text)), 2)
    [:number(n), :grade, :pieces, ..] =>
      (:count(try sized(n, :item, "{parts[1].text} {parts[2].text}")), 3)
    [:number(n), :dozen, ..] => (:count(try sized(12 * n, :item, "ct")), 2)
    [:dozen, ..] => (:count(try sized(12_000, :item, "ct")), 1)
    [:number(n), :times, :number(m), :times] => (:multiplier(n * m / 1_000), 4)
    // In "10 capsules x 5 g", what follows the x is the size of one piece.
    [:times, :number(_), :unit(_) | :fluid, ..] =>
      fact_at(parts[1..]).map(((fact, length)) => (fact, Size(length + 1)))
    [:times, :number(n), :containers, ..] if parts.get(3)?.token != :of => (:multiplier(n), 3)
    [:number(n), :containers | :times, ..] | [:times, :number(n), ..] => (:multiplier(n), 2)
    [:containers, :of, :number(_), :unit(_), ..] => none
    [:containers, :of, :number(n), ..] => (:multiplier(n), 3)
    else => none
  }
}

// Reads the count from parts that begin as "16 Toilet Rolls" does.
fn inner_count_at(parts: [Part]) -> PackSize? {
  [Part { token: :number(n), .. }, middle, noun, ..] = parts else return none
  if noun.text is not "rolls" | "bags" | "tablets" | "pods" | "capsules" { return none }
  (_, letters) = unicode.split_prefix_where(middle.text, is_numeric)
  if middle.token is not :word | :fluid or other_units.has(letters) { return none }
  if n % one_item == 0 { sized(n, :item, noun.text) } else { none }
}

// Whether a number after these parts belongs to the name. The one in "Family size 24" doesn't.
fn names_a_number(before: [Part]) -> Bool {
  last = before.last() else return false
  is_pack_size = before.size > 1 and size_adjectives.has(before[before.size - 2].text)
  numbered_words.has(last.text) and not is_pack_size
}

// The 4 in "size 4 pack of 120" is no number of packs.
fn is_size_before_pack(parts: [Part], at: Size) -> Bool {
  names_a_number(parts[..at])
    and parts[at..min(parts.size, at + 3)].map(part => part.token)
      is [:number(_), :containers, :of | :number(_)]
}

// Returns the parts of a label, where a number that belongs to the name, right after one of the
// `leading` words, is a word too.
fn parts_naming_numbers(words: [Str], leading: [Str]) -> List<Part> {
  var parts = all_parts(words)
  for at in 1..parts.size {
    if follows_one_of(leading, words, parts[at].word)
        and parts[at - 1].word != parts[at].word
        and parts[at].token is :number(_)
        and not is_package_size(parts, at) {
      parts[at].token = :word
    }
  }

  parts
}

// The 50 in "Plates 9 in, 50 ct" or "9 in (50 ct)" isn't right after the word.
fn follows_one_of(leading: [Str], words: [Str], position: Size) -> Bool {
  if position == 0 or not words[position][0].is_digit() { return false }
  (_, before) = unicode.split_prefix_where(words[position - 1], c => c is '(' | '[')
  leading.any(word => before.equals_no_case_ascii(word))
}

// Whether the number after "in", "omega" or "size" begins the size, as those in "in 400 g tin",
// "in 4 x 400 g tins" and "Family size 2 x 12 ct" do. The one in "2 in 1 x 400 ml" doesn't.
fn is_package_size(parts: [Part], at: Size) -> Bool {
  if fact_at(parts[at..]) is some((:measure(_), _)) { return true }
  next = parts.get(at + 1)?.token
  match parts[at - 1].text {
    "in" => parts[at].token != :number(1_000)
      and next == :times
      and fact_at(parts[at + 1..]) is some((:measure(_), _))
    "size" => next == :dozen
      or (at >= 2
        and (size_adjectives.has(parts[at - 2].text) or portion_words.has(parts[at - 2].text)))
    else => false
  }
}

// Whether an "x" only sets a count off from the name's number, as in "Size 4 x 44 ct".
fn is_x_before_count(parts: [Part], at: Size) -> Bool {
  at > 0
    and parts[at].token == :times
    and parts[at - 1].token == :word
    and numbers.read_thousandths(parts[at - 1].text) is not none
    and fact_at(parts[at + 1..]) is some((:count(_), _))
}

// Returns the count that's inside a name, and the position of its number among the words, unless
// the label gives another count. The 2 in "2 x 9 Toilet Rolls" multiplies it, and isn't another.
fn find_inner_count(words: [Str], parts: [Part], facts: [Fact]) -> (Fact, Size)? {
  for at in 0..parts.size {
    size = inner_count_at(parts[at..]) else continue
    if names_a_number(parts[..at]) { continue }

    is_multiplied = at >= 2 and parts[at - 2].token is :number(_) and parts[at - 1].token == :times
    if facts.count(fact => fact is not :measure(_)) > Int(is_multiplied) { return none }
    last = words.size - 1
    if bare_number(words[last], words[last - 1]) is not none { return none }
    return (:count(size), parts[at].word)
  }

  none
}

// Returns what a label says about the size, and the words that are left for the name. The number
// after "size" is the pack's count, as in "Snack size 12 ct", unless the label gives another.
fn find_facts(text: Str, pints: Pints) -> (List<Fact>, List<Text>) {
  words = unicode.words(text)
  if text.lower_ascii().contains("size") {
    found = facts_among(words, parts_naming_numbers(words, ["in", "omega", "size"]), pints)
    if found.0.any(fact => fact is not :measure(_)) { return found }
  }

  facts_among(words, parts_naming_numbers(words, ["in", "omega"]), pints)
}

fn facts_among(words: [Str], take parts: List<Part>, pints: Pints) -> (List<Fact>, List<Text>) {
  for edit part in parts {
    if part.token is :unit(unit) { part.token = :unit(sizes.unit_meant(unit, pints)) }
  }

  var stated = List<Stated>(), size_words = Set<Size>(), at = 0
  while at < parts.size {
    if is_x_before_count(parts, at) {
      size_words.add(parts[at].word)
      at += 1
    }

    found = if is_size_before_pack(parts, at) { none } else { fact_at(parts[at..]) }
    (fact, length) = found else {
      at += 1
      continue
    }

    // The packaging in "1 kg bag of rice" is no part of the name either.
    var end = at + length
    if fact is :measure(_) and is_packaging(parts[end..]) { end += 1 }
    if parts.get(end)?.token == :of { end += 1 }

    stated.push(Stated { fact, start: at, end })
    for part in parts[at..end] { size_words.add(part.word) }
    at = end
  }

  var facts = without_total(without_restated(stated, parts), parts)

  // Only the number of "(16 Toilet Rolls)" leaves the name, so its bracket moves to the next word.
  var spelled = words.map(word => Text(word))
  if find_inner_count(words, parts, facts) is some((count, position)) {
    facts.push(count)
    size_words.add(position)
    (bracket, _) = unicode.split_prefix_where(words[position], c => c is '(' | '[')
    spelled[position + 1] = bracket + words[position + 1]
  }

  // The name's number may share its word with the count, as in "Size 4x44".
  for part in parts {
    if part.token == :word and size_words.swap_remove(part.word) { spelled[part.word] = part.text }
  }

  var name = List<Text>()
  for position, word in spelled {
    if not size_words.has(position) { name.push(word) }
  }

  if facts.is_empty() and take_bare_count(edit name) is some(count) { facts.push(count) }
  (facts, name)
}

// A fact, the position of its first part, and the position after its last.
data Stated { fact: Fact, start: Size, end: Size }

// The second measure in "12 oz (340 g) x 2" is the first again, so the x goes with both.
fn without_restated(stated: [Stated], parts: [Part]) -> List<Stated> {
  var kept = List<Stated>(), has_measure = false
  for it in stated {
    is_aside = it.fact is :measure(_) and parts[it.start..it.end].any(part => part.closes)
    if is_aside and has_measure and kept[kept.size - 1].fact is not :multiplier(_) {
      kept[kept.size - 1].end = it.end
    } else {
      kept.push(it)
    }

    if it.fact is :measure(_) { has_measure = true }
  }

  kept
}

// Returns the position and the number of the multiplier that an "x" ties to this measure, as in
// "2 x 250 g" or "250 g x 2".
fn multiplier_of(at: Size, stated: [Stated], parts: [Part]) -> (Int, Int)? {
  if stated[at].fact is not :measure(_) { return none }
  for other in [at - 1, at + 1] {
    some(:multiplier(n)) = stated.get(other)?.fact else continue
    (end, start) = (stated[min(at, other)].end, stated[max(at, other)].start)
    if end == start and parts[end - 1..end + 1].any(part => part.token == :times) {
      return (other, n)
    }
  }

  none
}

// A measure that pieces follow, as in "500 g (2 x 250 g)", is their total, and the pack is the
// pieces. A count of something else, such as tea bags, is still trusted, and is for all of them.
fn without_total(stated: [Stated], parts: [Part]) -> List<Fact> {
  var facts = stated.map(it => it.fact)
  total = facts.find_where(fact => fact is :measure(_)) else return facts
  if multiplier_of(total, stated, parts) is not none { return facts }

  for at in total + 1..facts.size {
    (position, pieces) = multiplier_of(at, stated, parts) else continue
    if not facts.any(
      it => it is :count(size) and size.amount != pieces and size.amount != one_item
    ) {
      return [facts[position], facts[at]]
    }

    _ = facts.remove(position)
    break
  }

  facts
}

fn is_packaging(parts: [Part]) -> Bool {
  first = parts.first() else return false
  first.token is :containers | :pieces and fact_at(parts) is none
}

// A number by itself has to go with a plural, since the one in "Diapers size 4" or "7 Up" is part
// of the name.
fn bare_number(word: Str, noun: Str) -> Int? {
  [Part { token: :number(n), .. }] = parts_of(word, 0) else return none
  if tidy(noun).lower_ascii().ends_with("s") { n } else { none }
}

// Takes the number out of "12 eggs" or "Eggs 12".
fn take_bare_count(edit words: List<Text>) -> Fact? {
  if words.size < 2 { return none }
  last = words.size - 1
  for (at, noun) in [(last, last - 1), (0, last)] {
    n = bare_number(words[at], words[noun]) else continue
    _ = words.remove(at)
    return :count(try sized(n, :item, "ct"))
  }

  none
}

// Returns the number of parts in the measure or count that these begin with.
fn size_length(parts: [Part]) -> Size? {
  if fact_at(parts) is some((:measure(_) | :count(_), length)) { return length }
  if inner_count_at(parts) is none { none } else { 3 }
}

// Parts "2.27L/4 pints" into two sizes. Any other slash stays, as in "1/2 gal" or "20g/bar".
fn part_joined_sizes(text: Str) -> Text {
  pieces = text.split('/').list()
  var parted = Text(pieces[0])
  for at in 1..pieces.size {
    before = all_parts(unicode.words(pieces[at - 1]))
    ends_in_size = any start in 0..before.size {
      size_length(before[start..]) == before.size - start
    }

    // The 4 in "2kg/4 x 500g" belongs to the second size, and mustn't multiply the first.
    (_, rest) = unicode.split_prefix_where(pieces[at], c => c is '0'..='9' | ' ')
    second = rest.strip_prefix("x") else rest.strip_prefix("X") else pieces[at]

    // The second size may be a fraction, whose own slash was split too.
    readings: List<Text> = [second, "{second}/{pieces.get(at + 1) else ""}"]
    seconds = readings.map(it => all_parts(unicode.words(it)))
    if not ends_in_size or seconds.all(it => size_length(it) is none) {
      parted.add("/{pieces[at]}")
    } else if seconds.any(it => fact_at(it) is some((:measure(_), _))) {
      (_, measure) = unicode.split_prefix_where(second, c => unicode.trim("{c}").is_empty())
      parted.add(" {joint}{measure}")
    } else {
      parted.add(" {second}")
    }
  }

  parted
}

// Takes "200 sheets" out of a label, with any "x" that ties it to the rolls.
fn without_sheets(text: Str) -> Text {
  words = unicode.words(text)
  parts = parts_naming_numbers(words, ["in", "omega"])
  var kept = List<Part>(), changed_words = Set<Size>(), at = 0
  while at < parts.size {
    length = sheets_length(parts[at..])
    if length == 0 { kept.push(parts[at]) }
    for part in parts[at..at + length] { changed_words.add(part.word) }
    at += max(1, length)
  }

  var rest = List<Text>()
  for i, part in kept {
    if changed_words.has(part.word) {
      rest.push(part.text)
    } else if i == 0 or kept[i - 1].word != part.word {
      rest.push(words[part.word])
    }
  }

  rest.join(" ")
}

// Returns the number of parts in the "6 x 200 sheets" or "200 sheets x" that these begin with.
fn sheets_length(parts: [Part]) -> Size {
  noun = match parts[..min(parts.size, 3)].map(part => part.token) {
    [:number(_), :times, :number(_)] => 3
    [:times, :number(_), _] => 2
    [:number(_), ..] => 1
    else => return 0
  }

  end = noun + match parts[noun..min(parts.size, noun + 3)].map(part => part.text) {
    ["sheets", "per", "roll"] => 3
    ["sheets", "each", ..] => 2
    ["sheets" | "sheets/roll", ..] => 1
    else => return 0
  }

  is_tied = parts.get(end)?.token == :times and size_length(parts[end + 1..]) is not none
  if is_tied { end + 1 } else { end }
}

fn Fact.counts(self, noun: Str) -> Bool { self is :count(size) and size.label.contains(noun) }

fn ends_in_rolls(name: [Text]) -> Bool { tidy(name.last() else "").equals_no_case_ascii("rolls") }

// Returns the facts apart from the sheets, if a label gives both rolls and sheets.
fn find_facts_in_rolls(text: Str, pints: Pints) -> (List<Fact>, List<Text>)? {
  if not text.lower_ascii().contains("sheets") { return none }
  (facts, name) = find_facts(without_sheets(text), pints)
  if facts.any(fact => fact.counts("roll") or (ends_in_rolls(name) and fact is :count(_))) {
    return (facts, name)
  }

  // In "Kitchen rolls 2 x 100 sheets", the rolls are what multiplies the sheets.
  (all_facts, words) = find_facts(text, pints)
  if not ends_in_rolls(words) or not all_facts.any(fact => fact is :multiplier(_)) { return none }
  (all_facts.filter(fact => not fact.counts("sheets")), words)
}

// The first fact of each kind counts, so "12 oz (340 g)" is 12 oz.
fn combine(facts: [Fact]) -> PackSize? {
  var measure: PackSize? = none, count: PackSize? = none, multiplier: Int? = none
  for fact in reverse facts {
    match fact {
      :measure(size) => measure = size
      :count(size) => count = size
      :multiplier(n) => multiplier = n
    }
  }

  // "5 oz, 12 ct" may weigh 5 oz in all or 5 oz each, but it's twelve either way. Only
  // "1 ct" leaves no doubt about the weight.
  is_single = count is some(it) and it.label is "1 ct" | "1 count"
  piece = if count is none or (is_single and measure is not none) { measure } else { count }
  times = multiplier else return piece else sizes.unlabeled
  each_one = piece else return sized(times, :item, "ct")
  amount = (try times.checked_mul(each_one.amount)) / one_item
  if amount <= 0 { return none }
  label = "{number_text(times)} × {each_one.label}"
  PackSize { label, unit: each_one.unit, amount, piece: each_one.amount }
}

// A plain count is of what the name ends in, as in "Kitchen roll 4 pack".
fn noun_of(size: PackSize, name: Str) -> Noun {
  if size.unit != :item { return :other }
  if size.label.ends_with("sheets") { return :sheets }
  is_plain = size.label.ends_with(" ct") or size.label.ends_with(" count")
  last = tidy(unicode.words(if is_plain { name } else { size.label[..] }).last() else "")
  if last.lower_ascii() is "roll" | "rolls" { :rolls } else { :other }
}

fn tidy(name: Str) -> Str {
  unicode.trim_where(name, c => c is ' ' | ',' | '-' | '–' | ':')
}

// Whether this is a price with its currency, as "@$2.00", "(2,00 € each)" and "$9/kg" are.
fn is_price(text: Str) -> Bool {
  (amount, per) = unicode.trim_where(text, c => c is '(' | ')' | '@').cut('/')
  price = amount.strip_suffix(" each") else amount.strip_suffix(" ea") else amount
  numbers.currencies.any(sign => price.contains(sign))
    and numbers.read_price(price) is not none
    and not (per else "").has(' ')
}

const longest_price = 3

// A line may give the price of one pack before its total, and that is no part of the name.
fn without_price(text: Str) -> Text {
  words = unicode.words(text)
  for start in max(1, words.size - longest_price)..words.size {
    if is_price(words[start..].join(" ")) { return words[..start].join(" ") }
  }

  text
}

// Returns none if there is no name, or if no pack could be that size. `pints` matters only to
// the amount.
pub fn read(text: Str, pints: Pints = :american) -> Label? {
  spelled = part_joined_sizes(without_price(text).replace("×", "x"))
  (facts, words) = find_facts_in_rolls(spelled, pints) else find_facts(spelled, pints)

  joined = words.join(" ").replace("{joint}", "")
  name = tidy(joined)
  size = try combine(facts)
  is_too_large = max(size.amount, size.piece else 0) > max_amount
  if name.is_empty() or is_too_large { return none }
  Label { name, size: PackSize { ..size, noun: noun_of(size, name) } }
}
