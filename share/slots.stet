// When two printings of a poem get in each other's way. This is the rule that the app exists for.
import json { Json }
import time
import ./months { Month }

pub const most_exclusive_months = 36

pub type ExclusiveMonths = Int
  where 0 <= it <= most_exclusive_months, "Choose from 0 to 36 exclusive months."

// One printing of a poem, by a magazine or in the book. Its exclusive months begin with `month`.
pub data Slot { month: Month, exclusive_months: ExclusiveMonths, is_first: Bool }

// Every editor is sent the slots that have been promised, so never add a name or a fee to one.
pub Slot is Json

// Nobody promises a book that it will be first.
pub fn for_book(date: time.Date, exclusive_months: ExclusiveMonths) -> Slot {
  Slot { month: months.of(date), exclusive_months, is_first: false }
}

// If the slot has no exclusive months, this is the month before its own.
pub fn Slot.last_exclusive_month(self) -> Int { @month + @exclusive_months - 1 }

pub fn Slot.is_exclusive_in(self, month: Int) -> Bool { @month <= month <= @last_exclusive_month() }

// Whether nobody else may print in this month, once the slot is promised.
pub fn Slot.closes(self, month: Int) -> Bool {
  (@is_first and month <= @month) or @is_exclusive_in(month)
}

pub fn Slot.moved_to(self, month: Month) -> Slot { Slot { ..self, month } }

// Why "my" slot can't be promised along with "theirs".
pub type Clash =
  | both_first
  | before_their_first
  | inside_their_months
  | not_first
  | covers_their_month

pub fn clash(mine: Slot, theirs: Slot) -> Clash? {
  claim (result is none) == (respects(mine, theirs) and respects(theirs, mine))

  if mine.is_first and theirs.is_first { return :both_first }
  if theirs.is_exclusive_in(mine.month) { return :inside_their_months }
  if theirs.closes(mine.month) { return :before_their_first }
  if mine.is_first and theirs.month <= mine.month { return :not_first }
  if mine.closes(theirs.month) { return :covers_their_month }
  none
}

pub fn are_compatible(one: Slot, other: Slot) -> Bool { clash(one, other) is none }

// The brief's rule, written apart from the code that it checks: `printing` is neither before a
// promised first publication, nor inside another publisher's exclusive months.
pub spec fn respects(printing: Slot, promise: Slot) -> Bool {
  (if promise.is_first { printing.month > promise.month })
    and (printing.month < promise.month
      or printing.month - promise.month >= promise.exclusive_months)
}

// What would shame the translator: selling the same thing twice.
pub proof fn nothing_is_sold_twice(one: Slot, other: Slot, month: Int) {
  require are_compatible(one, other)

  claim not (one.is_first and other.is_first)
  claim not (one.is_exclusive_in(month) and other.is_exclusive_in(month))
}

// The months that the timeline draws as closed are the ones that the rule refuses.
pub proof fn closed_months_are_refused(printing: Slot, promise: Slot) {
  claim promise.closes(printing.month) == not respects(printing, promise)
}
