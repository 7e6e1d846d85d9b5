// Everything that the customer has told the page, apart from her orders.
import json { Json }
import ./calendar { Calendar, Day }

pub data Household { next_delivery: Day? = none, calendar: Calendar = Calendar {} }
Household is Json
