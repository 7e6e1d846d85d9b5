// Deals with what a label says beside its size: a price, the size again after a slash, and the
// sheets on its rolls.
part of labels

// Whether this is a price with its currency, as "@$2.00", "(2,00 € each)" and "$9/kg" are.
fn is_price(text: Str) -> Bool {
  (amount, per) = unicode.trim_where(text, c => c is '(' | ')' | '@').cut('/')
  price = amount.strip_suffix(" each") else amount.strip_suffix(" ea") else amount
  numbers.currencies.any(sign => price.contains(sign))
    and numbers.read_price(price) is not none
    and not (per else "").has(' ')
}

const longest_price = 3

// A line may give the price of one pack before its total, and that is no part of the name.
fn without_price(text: Str) -> Text {
  words = unicode.words(text)
  for start in max(1, words.size - longest_price)..words.size {
    if is_price(words[start..].join(" ")) { return words[..start].join(" ") }
  }

  text
}

// Returns the number of parts in the measure or count that these begin with.
fn size_length(parts: [Part]) -> Size? {
  if fact_at(parts) is some((:measure(_) | :count(_), length)) { return length }
  if inner_count_at(parts) is none { none } else { 3 }
}

// Parts "2.27L/4 pints" into two sizes. Any other slash stays, as in "1/2 gal" or "20g/bar".
fn part_joined_sizes(text: Str) -> Text {
  pieces = text.split('/').list()
  var parted = Text(pieces[0])
  for at in 1..pieces.size {
    before = all_parts(unicode.words(pieces[at - 1]))
    ends_in_size = any start in 0..before.size {
      size_length(before[start..]) == before.size - start
    }

    // The 4 in "2kg/4 x 500g" belongs to the second size, and mustn't multiply the first.
    (_, rest) = unicode.split_prefix_where(pieces[at], c => c is '0'..='9' | ' ')
    second = rest.strip_prefix("x") else rest.strip_prefix("X") else pieces[at]

    // The second size may be a fraction, whose own slash was split too.
    readings: List<Text> = [second, "{second}/{pieces.get(at + 1) else ""}"]
    seconds = readings.map(it => all_parts(unicode.words(it)))
    if not ends_in_size or seconds.all(it => size_length(it) is none) {
      parted.add("/{pieces[at]}")
    } else if seconds.any(it => fact_at(it) is some((:measure(_), _))) {
      (_, measure) = unicode.split_prefix_where(second, c => unicode.trim("{c}").is_empty())
      parted.add(" {joint}{measure}")
    } else {
      parted.add(" {second}")
    }
  }

  parted
}

// Returns the facts apart from the sheets, if a label gives both rolls and sheets.
fn find_facts_in_rolls(text: Str, pints: Pints) -> (List<Fact>, List<Text>)? {
  if not text.lower_ascii().contains("sheets") { return none }
  (facts, name) = find_facts(without_sheets(text), pints)
  if facts.any(fact => fact.counts("roll") or (ends_in_rolls(name) and fact is :count(_))) {
    return (facts, name)
  }

  // In "Kitchen rolls 2 x 100 sheets", the rolls are what multiplies the sheets.
  (all_facts, words) = find_facts(text, pints)
  if not ends_in_rolls(words) or not all_facts.any(fact => fact is :multiplier(_)) { return none }
  (all_facts.filter(fact => not fact.counts("sheets")), words)
}

fn Fact.counts(self, noun: Str) -> Bool { self is :count(size) and size.label.contains(noun) }

fn ends_in_rolls(name: [Text]) -> Bool { tidy(name.last() else "").equals_no_case_ascii("rolls") }

// Takes "200 sheets" out of a label, with any "x" that ties it to the rolls.
fn without_sheets(text: Str) -> Text {
  words = unicode.words(text)
  parts = tied_parts(words)
  var kept = List<Part>(), changed_words = Set<Size>(), at = 0
  while at < parts.size {
    length = sheets_length(parts[at..])
    if length == 0 { kept.push(parts[at]) }
    for part in parts[at..at + length] { changed_words.add(part.word) }
    at += max(1, length)
  }

  var rest = List<Text>()
  for i, part in kept {
    if changed_words.has(part.word) {
      rest.push(part.text)
    } else if i == 0 or kept[i - 1].word != part.word {
      rest.push(words[part.word])
    }
  }

  rest.join(" ")
}

// Returns the number of parts in the "6 x 200 sheets" or "200 sheets x" that these begin with.
fn sheets_length(parts: [Part]) -> Size {
  noun = match parts[..min(parts.size, 3)].map(part => part.token) {
    [:number(_), :times, :number(_)] => 3
    [:times, :number(_), _] => 2
    [:number(_), ..] => 1
    else => return 0
  }

  end = noun + match parts[noun..min(parts.size, noun + 3)].map(part => part.text) {
    ["sheets", "per", "roll"] => 3
    ["sheets", "each", ..] => 2
    ["sheets" | "sheets/roll", ..] => 1
    else => return 0
  }

  is_tied = parts.get(end)?.token == :times and size_length(parts[end + 1..]) is not none
  if is_tied { end + 1 } else { end }
}
