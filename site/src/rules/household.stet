// Everything that the customer has told the page, apart from her orders.
import json { Json }
import ./basket { Terms }
import ./calendar { Calendar, Day }
import ./corrections { Corrections }
import ./lines { Choice, SpareDays }

pub data Household {
  next_delivery: Day? = none,
  spare_days: SpareDays = 0,
  calendar: Calendar = Calendar {},
  terms: Terms = Terms {},
  // Whether packs are bought early to earn free delivery. Spare packs don't depend on this.
  brings_forward: Bool = false,
  corrections: Corrections = Corrections {},
  // These are keyed by product.
  choices: Map<Text, Choice> = Map(),
  // The day of the latest pasted order when the choices were made. An earlier version didn't save
  // it.
  chosen_after: Day? = none,
}

Household is Json

// What she set by hand was for one basket, so it ends once the day of the latest pasted order
// moves.
pub fn Household.current_choices(self, last_pasted: Day) -> Map<Text, Choice> {
  if @chosen_after is some(day) and day != last_pasted { Map() } else { @choices }
}

pub fn Household.choose(edit self, product: Str, choice: Choice, last_pasted: Day) {
  claim every key: Text {
    @current_choices(last_pasted).get(key)
      == if key == product {
        some(choice)
      } else {
        (old self).current_choices(last_pasted).get(key)
      }
  }

  claim @chosen_after == last_pasted

  @choices = @current_choices(last_pasted)
  @chosen_after = last_pasted
  @choices[product] = choice
}

// A recorded order may change her usual gap, which mustn't move the date that the basket was for.
pub fn Household.close_basket(edit self, until: Day) {
  claim @choices.is_empty() and @next_delivery == until
  claim identical(self, Household { ..old self, choices: @choices, next_delivery: @next_delivery })

  @choices.clear()
  @next_delivery = until
}
