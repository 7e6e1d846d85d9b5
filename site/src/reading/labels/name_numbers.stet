// Decides whether a number belongs to the name, as the 1 in "All in 1 Pods" does. Any number that
// isn't read as part of the size stays in the name, so this is only about those that could be.
part of labels

// How firmly the word before a number ties it to the name.
//
// A weak tie only keeps the number from two readings that are guesses: a count inside the name, as
// in "No 5 Dust Bags", and a number of packs before another, as in "No 5 pack of 8". A firm tie
// makes the number a word of the name, even where it reads plainly as a count, as "1 Pods" does.
// Since that overrules more, it has more exceptions, and a number that meets one falls back to a
// weak tie.
type Tie = untied | weak | firm_if_counted | firm

// The number in "Snack size 12 ct" is the count, so "size" is firm only if the label gives another.
// "No" is never firm, so "No 5 Bags" is five bags.
table firmest_tie_after(word: Str) -> Tie {
  "in" or "omega" => :firm
  "size"          => :firm_if_counted
  "no"            => :weak
  else            => :untied
}

// These make "size" the package's, as in "Family size 24 Toilet Rolls", and so undo any tie.
pub const size_adjectives = [
  "family", "value", "economy", "bulk", "jumbo", "big", "large", "small", "travel",
]

// These undo only a firm tie. So "King size 2 x 12 ct" is 24, but "King Size 24 Toilet Rolls" has
// no count. They can't join the list above, since entries.stet leaves those out of a product's key.
const portion_words = ["snack", "party", "fun", "bite", "king"]

fn tie_at(at: Size, parts: [Part], words: [Str]) -> Tie {
  if at == 0 or parts[at].token is not :number(_) { return :untied }
  firmest = firmest_tie_after(parts[at - 1].text)
  if firmest == :untied { return :untied }
  if firmest != :weak and is_right_after_word(at, parts, words) and not begins_size(at, parts) {
    return firmest
  }

  if at >= 2 and size_adjectives.has(parts[at - 2].text) { :untied } else { :weak }
}

// The 50 in "Plates 9 in, 50 ct" or "9 in (50 ct)" isn't right after the word.
fn is_right_after_word(at: Size, parts: [Part], words: [Str]) -> Bool {
  position = parts[at].word
  (_, before) = unicode.split_prefix_where(words[position - 1], c => c is '(' | '[')
  words[position][0].is_digit() and before.equals_no_case_ascii(parts[at - 1].text)
}

// Whether a number begins the package's size, as those in "in 400 g tin", "in 4 x 400 g tins" and
// "Family size 2 x 12 ct" do. The one in "2 in 1 x 400 ml" doesn't.
fn begins_size(at: Size, parts: [Part]) -> Bool {
  if fact_at(parts[at..]) is some((:measure(_), _)) { return true }
  next = parts.get(at + 1)?.token
  match parts[at - 1].text {
    "in" => parts[at].token != :number(1_000)
      and next == :times
      and fact_at(parts[at + 1..]) is some((:measure(_), _))
    "size" => next == :dozen
      or (at >= 2
        and (size_adjectives.has(parts[at - 2].text) or portion_words.has(parts[at - 2].text)))
    else => false
  }
}

// Returns a label's parts, where each number has its tie, and one that's firmly tied is a word.
fn tied_parts(words: [Str]) -> List<Part> {
  var parts = all_parts(words)
  for at in 0..parts.size {
    parts[at].tie = tie_at(at, parts, words)
    if parts[at].tie == :firm { parts[at].token = :word }
  }

  parts
}

// Returns the parts as they are if the label gives another count, or none if that changes nothing.
fn tied_as_if_counted(parts: [Part]) -> List<Part>? {
  if not parts.any(part => part.tie == :firm_if_counted) { return none }
  parts.map(part => if part.tie == :firm_if_counted { Part { ..part, token: :word } } else { part })
}

// Whether these parts begin with a name's number, as "4 pack of 120" does after "size".
fn is_name_before_pack(parts: [Part]) -> Bool {
  parts[0].tie != :untied
    and parts[..min(parts.size, 3)].map(part => part.token)
      is [:number(_), :containers, :of | :number(_)]
}

// Whether an "x" only sets a count off from the name's number, as in "Size 4 x 44 ct".
fn is_x_after_name(at: Size, parts: [Part]) -> Bool {
  at > 0
    and parts[at].token == :times
    and parts[at - 1].token == :word
    and numbers.read_thousandths(parts[at - 1].text) is not none
    and fact_at(parts[at + 1..]) is some((:count(_), _))
}
