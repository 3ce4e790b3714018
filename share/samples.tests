// Short ways to write the values that tests need, here and in src/.
import time
import ./fees { Amount, Fee }
import ./months { Month }
import ./negotiation { Terms }
import ./slots { ExclusiveMonths, Slot }

pub fn day(text: Str) -> time.Date { time.Date.parse(text) else panic("that isn't a date") }

// Reads a month such as "2027-06".
pub fn month(text: Str) -> Month { months.of(day("{text}-01")) }

// These make a slot in a month such as "2027-06".
pub fn first(when: Str, exclusive_months: ExclusiveMonths = 0) -> Slot {
  Slot { month: month(when), exclusive_months, is_first: true }
}

pub fn reprint(when: Str, exclusive_months: ExclusiveMonths = 0) -> Slot {
  Slot { month: month(when), exclusive_months, is_first: false }
}

pub fn terms_for(slot: Slot, dollars: Amount = 100) -> Terms {
  Terms { magazine: "Azalea", fee: Fee { amount: dollars, currency: :usd }, slot }
}
