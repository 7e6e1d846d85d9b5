// Splits an item's label, such as "Cat food 12 x 85g", into the product's name and the pack's size.
// The steps are here in order, and their details are in labels/.
import unicode
import ../rules/sizes { Amount, Noun, PackSize, Pints, Unit, one_item }
import ./numbers

part labels/asides, labels/parts, labels/name_numbers, labels/facts

// This is 100 kg, 100 liters or 100,000 items.
const max_amount = 100_000_000

pub data Label { name: Text, size: PackSize }

// Returns none if there is no name, or if no pack could be that size. `pints` matters only to
// the amount.
pub fn read(text: Str, pints: Pints = :american) -> Label? {
  spelled = part_joined_sizes(without_price(text).replace("×", "x"))
  (facts, words) = find_facts_in_rolls(spelled, pints) else find_facts(spelled, pints)

  joined = words.join(" ").replace("{joint}", "")
  name = tidy(joined)
  size = try combine(facts)
  is_too_large = max(size.amount, size.piece else 0) > max_amount
  if name.is_empty() or is_too_large { return none }
  Label { name, size: PackSize { ..size, noun: noun_of(size, name) } }
}

// Returns what a label says about the size, and the words that are left for the name.
fn find_facts(text: Str, pints: Pints) -> (List<Fact>, List<Text>) {
  words = unicode.words(text)
  parts = in_units_meant(tied_parts(words), pints)

  // Only reading the label shows whether it gives another count, so that's tried first.
  if tied_as_if_counted(parts) is some(tried) {
    found = facts_and_name(words, tried)
    if found.0.any(fact => fact is not :measure(_)) { return found }
  }

  facts_and_name(words, parts)
}

fn in_units_meant(take parts: List<Part>, pints: Pints) -> List<Part> {
  for edit part in parts {
    if part.token is :unit(unit) { part.token = :unit(sizes.unit_meant(unit, pints)) }
  }

  parts
}

// What's stated outright comes first, then a count inside the name, and then a number by itself.
fn facts_and_name(words: [Str], parts: [Part]) -> (List<Fact>, List<Text>) {
  stated = find_stated(parts)
  var facts = without_total(without_restated(stated, parts), parts)

  inner = find_inner_count(words, parts, facts)
  if inner is some((count, _)) { facts.push(count) }

  var name = words_left(words, parts, stated, inner.map(((_, position)) => position))
  if facts.is_empty() and take_bare_count(edit name) is some(count) { facts.push(count) }
  (facts, name)
}

// Returns the words that state no fact. `inner_count` is the position of a count inside the name.
fn words_left(words: [Str], parts: [Part], stated: [Stated], inner_count: Size?) -> List<Text> {
  var spelled = words.map(word => Text(word)), size_words = Set<Size>()
  for it in stated {
    for part in parts[it.start..it.end] { size_words.add(part.word) }
  }

  // Only the number of "(16 Toilet Rolls)" leaves the name, so its bracket moves to the next word.
  if inner_count is some(position) {
    size_words.add(position)
    (bracket, _) = unicode.split_prefix_where(words[position], c => c is '(' | '[')
    spelled[position + 1] = bracket + words[position + 1]
  }

  // The name's number may share its word with the count, as in "Size 4x44".
  for part in parts {
    if part.token == :word and size_words.swap_remove(part.word) { spelled[part.word] = part.text }
  }

  var name = List<Text>()
  for position, word in spelled {
    if not size_words.has(position) { name.push(word) }
  }

  name
}

// The first fact of each kind counts, so "12 oz (340 g)" is 12 oz.
fn combine(facts: [Fact]) -> PackSize? {
  var measure: PackSize? = none, count: PackSize? = none, multiplier: Int? = none
  for fact in reverse facts {
    match fact {
      :measure(size) => measure = size
      :count(size) => count = size
      :multiplier(n) => multiplier = n
    }
  }

  // "5 oz, 12 ct" may weigh 5 oz in all or 5 oz each, but it's twelve either way. Only
  // "1 ct" leaves no doubt about the weight.
  is_single = count is some(it) and it.label is "1 ct" | "1 count"
  piece = if count is none or (is_single and measure is not none) { measure } else { count }
  times = multiplier else return piece else sizes.unlabeled
  each_one = piece else return sized(times, :item, "ct")
  amount = (try times.checked_mul(each_one.amount)) / one_item
  if amount <= 0 { return none }
  label = "{number_text(times)} × {each_one.label}"
  PackSize { label, unit: each_one.unit, amount, piece: each_one.amount }
}

// A plain count is of what the name ends in, as in "Kitchen roll 4 pack".
fn noun_of(size: PackSize, name: Str) -> Noun {
  if size.unit != :item { return :other }
  if size.label.ends_with("sheets") { return :sheets }
  is_plain = size.label.ends_with(" ct") or size.label.ends_with(" count")
  last = tidy(unicode.words(if is_plain { name } else { size.label[..] }).last() else "")
  if last.lower_ascii() is "roll" | "rolls" { :rolls } else { :other }
}

fn tidy(name: Str) -> Str {
  unicode.trim_where(name, c => c is ' ' | ',' | '-' | '–' | ':')
}
