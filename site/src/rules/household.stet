// Everything that the customer has told the page, apart from her orders.
import json { Json }
import ./basket { Terms }
import ./calendar { Calendar, Day }
import ./corrections { Corrections }
import ./lines { Choice }

pub data Household {
  next_delivery: Day? = none,
  calendar: Calendar = Calendar {},
  terms: Terms = Terms {},
  brings_forward: Bool = false,
  corrections: Corrections = Corrections {},
  // These are keyed by product.
  choices: Map<Text, Choice> = Map(),
}

Household is Json
