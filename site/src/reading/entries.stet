// What one line of a history says, whichever way it is laid out, and how that becomes a purchase.
import ../rules/calendar { Day }
import ../rules/horizon
import ../rules/old_keys { Clues }
import ../rules/products { Money, Purchase }
import ../rules/sizes { Pints }
import ./kinds
import ./labels

const max_packs = 999

// The reasons for leaving a line out.
pub table Problem | message: Str {
  no_date         | "It has no date that can be read. Try 2027-01-31 or Jan 31, 2027."
  future          | "Its date is after today."
  far_future      | "Its date is over ten weeks from today."
  deadline        | "Its date is for using or returning something, and isn't an order's."
  no_price        | "It has no price that can be read."
  bad_quantity    | "Its quantity isn't a whole number from 1 to 999."
  two_quantities  | "It gives more than one quantity."
  bad_label       | "It has no name, or a size that no pack could be."
  extra_cells     | "It has more cells than the header. A name with a comma needs quotes."
  not_goods       | "It looks like a heading, a charge or a total."
  repeat          | "It's a repeat of a purchase in an earlier table or email."
}

pub type Price = each(Money) | total(Money)

pub data Entry {
  day: Day?,
  label: Text,
  packs: Int?,
  price: Price?,
  is_charge: Bool = false,
  has_two_quantities: Bool = false,
  // The label with its "Qty 2" left in. It's only passed on to old_keys.stet.
  label_with_quantity: Text? = none,
}

// A name made of these words alone isn't a product, even if its line has a size or a quantity.
const billing_words = [
  "total", "subtotal", "sub", "grand", "order", "item", "delivery", "shipping", "handling",
  "service", "fee", "charge", "sale", "tax", "vat", "tip", "discount", "saving",
]

pub fn names_goods(label: Str) -> Bool {
  kinds.plain_words(label).any(word => not billing_words.has(word))
}

const size_nouns = ["size", "pack", "bag", "box", "bottle", "jar", "tub"]

// Leaves out phrases such as "family size" and "large bag", which describe only the package.
pub fn product_key(words: [Text]) -> Text {
  var kept = List<Text>()
  for word in words {
    if size_nouns.has(word) and kept.last() is some(before) and labels.size_adjectives.has(before) {
      _ = kept.pop()
    } else if word != "multipack" {
      kept.push(word)
    }
  }

  if kept.is_empty() { words.join(" ") } else { kept.join(" ") }
}

pub fn Entry.purchase(self, today: Day, pints: Pints) -> Purchase {
  // A purchase has its line's date, quantity and size, and is never a charge or still to come.
  claim if succeeds {
    not @is_charge
      and not @has_two_quantities
      and @day == result.day
      and result.day <= today
      and @packs == result.packs
      and labels.read(@label, pints: pints) is some(found)
      and result.size == found.size
  }

  claim if succeeds and @price is some(:each(amount)) { result.price == amount }

  if @is_charge { fail Problem.not_goods }
  label = labels.read(@label, pints: pints) else fail Problem.bad_label
  words = kinds.plain_words(label.name)
  if words.is_empty() { fail Problem.bad_label }
  if words.all(word => billing_words.has(word)) { fail Problem.not_goods }

  paid = @price else fail Problem.no_price
  day = @day else fail Problem.no_date
  if @has_two_quantities { fail Problem.two_quantities }
  packs = @packs else fail Problem.bad_quantity
  if not 1 <= packs <= max_packs { fail Problem.bad_quantity }
  if day - today > horizon.days { fail Problem.far_future }
  if day > today { fail Problem.future }

  price = match paid {
    :each(amount) => amount
    :total(amount) => amount.div(packs, :half_up)
  }

  Purchase {
    day,
    product: product_key(words),
    name: label.name,
    size: label.size,
    packs,
    price,
    old_key_clues: Clues.of_line(@label, @label_with_quantity),
  }
}
