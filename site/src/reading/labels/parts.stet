// Splits the words of a label into numbers, units and other words.
part of labels

// Numbers are in thousandths. A number of containers multiplies the rest of the size, as in
// "330 ml, 6 cans", and a number of pieces doesn't, as in "250 g, 80 bags".
type Token =
  | number(Int)
  | unit(Unit)
  | containers
  | pieces
  | dozen
  | times
  | of
  | fluid
  | grade
  | word

table token_for(text: Str) -> Token {
  "g" or "gr" or "gram" or "grams"           => :unit(:gram)
  "kg" or "kgs" or "kilo" or "kilos"         => :unit(:kilogram)
  "kilogram" or "kilograms"                  => :unit(:kilogram)
  "oz" or "ounce" or "ounces"                => :unit(:ounce)
  "lb" or "lbs" or "pound" or "pounds"       => :unit(:pound)
  "ml" or "milliliter" or "milliliters"      => :unit(:milliliter)
  "millilitre" or "millilitres"              => :unit(:milliliter)
  "cl"                                       => :unit(:centiliter)
  "l" or "ltr" or "liter" or "liters"        => :unit(:liter)
  "ltrs" or "litre" or "litres"              => :unit(:liter)
  "floz" or "fluid-ounce" or "fluid-ounces"  => :unit(:fluid_ounce)
  "pt" or "pint" or "pints"                  => :unit(:pint)
  "qt" or "quart" or "quarts"                => :unit(:quart)
  "gal" or "gallon" or "gallons"             => :unit(:gallon)
  "pack" or "packs" or "pk" or "box" or "boxes" => :containers
  "can" or "cans" or "tin" or "tins" or "jar" or "jars" => :containers
  "bottle" or "bottles" or "carton" or "tub" => :containers
  "pouch" or "pouches" or "bar" or "bars"    => :containers
  "ct" or "count" or "pcs" or "pieces"       => :pieces
  "bag" or "bags" or "roll" or "rolls" or "sheets" => :pieces
  "pods" or "tablets" or "capsules" or "loads" => :pieces
  "dozen"                                    => :dozen
  "x"                                        => :times
  "of"                                       => :of
  "fl" or "fluid"                            => :fluid
  "double" or "mega" or "jumbo" or "large"   => :grade
  "half" or "1/2"                            => :number(500)
  else                                       => :word
}

// While a label is read, this stands for a slash before a second measure. It counts as a closing
// bracket, since "12 oz/340 g" means what "12 oz (340 g)" does. No font has a letter for it.
const joint = '\u{e000}'

// A token, with its text, the position of the word that it came from, and whether that word opens
// or closes a bracket. Only a number has a tie, which `tied_parts` gives it.
data Part {
  token: Token,
  text: Text,
  word: Size,
  opens: Bool = false,
  closes: Bool = false,
  tie: Tie = :untied,
}

fn is_numeric(c: Char) -> Bool { c is '0'..='9' | '.' | ',' | '/' }

// Splits "12x85g" into four parts. A word such as "B12" or "2%", which isn't all size, stays whole.
fn parts_of(word: Str, position: Size) -> List<Part> {
  bare =
    unicode.lower(unicode.trim_where(word, c => c == joint or c is '(' | ')' | '[' | ']' | ','))
  var rest = bare.strip_suffix(".") else bare[..]
  opens = word.chars.any(c => c is '(' | '[')
  closes = word.chars.any(c => c == joint or c is ')' | ']')
  var parts = List<Part>()
  while not rest.is_empty() {
    starts_numeric = is_numeric(Char(rest[0]))
    (run, after) = unicode.split_prefix_where(rest, c => is_numeric(c) == starts_numeric)
    text = run.strip_prefix("-") else run
    token = numbers.read_thousandths(text).map(n => Token.number(n)) else token_for(text)
    if token == :word { break }
    parts.push(Part { token, text, word: position, opens, closes })
    rest = after
  }

  if rest.is_empty() { parts } else { [Part { token: :word, text: bare, word: position }] }
}

fn all_parts(words: [Str]) -> List<Part> {
  var parts = List<Part>()
  for position, word in words { parts.append(parts_of(word, position)) }

  parts
}
