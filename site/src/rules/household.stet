// Everything that the customer has told the page, apart from her orders.
import json { Json }
import ./basket { Terms }
import ./calendar { Calendar, Day }
import ./lines { Choice }

// The maps are keyed by product.
pub data Household {
  next_delivery: Day? = none,
  calendar: Calendar = Calendar {},
  terms: Terms = Terms {},
  brings_forward: Bool = false,
  choices: Map<Text, Choice> = Map(),
}

Household is Json
