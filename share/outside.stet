// The translator's record of a printing that was arranged outside the desk. Whether its months are
// free is a matter for the schedule.
import json { Json }
import ./fees { Amount, Currency, Fee }
import ./months { Month }
import ./slots { ExclusiveMonths, Slot }

// For each poem, not counting those that have been removed.
pub const most_records = 20

pub type Magazine = Text
  where not it.is_blank() and it.char_count() <= 100,
    "Enter the magazine's name, in up to 100 characters."

pub type Note = Text where it.char_count() <= 1_000, "Keep the note to 1,000 characters."

pub data Details { magazine: Magazine, slot: Slot, fee: Fee?, note: Note }

pub type Change = recorded(Details) | corrected(was: Details, is_now: Details) | removed

// `is_mistaken` is the translator's word that the record was wrong, though its month had begun.
pub data Line { at: Moment, change: Change, is_mistaken: Bool = false }

pub data Record { details: Details, is_removed: Bool, history: List<Line> }

// The translator is sent the whole of a record, and editors none of it.
pub Record is Json

pub fn Record.new(details: Details, now: Moment) -> Record {
  Record { details, is_removed: false, history: [Line { at: now, change: :recorded(details) }] }
}

// The slot that nobody else may clash with.
pub fn Record.held_slot(self) -> Slot? {
  if @is_removed { none } else { @details.slot }
}

// This goes up with every change, so it tells whether a record has changed since someone saw it.
pub fn Record.revision(self) -> Int { @history.size }

// From then on the poem may be in print.
pub fn Record.has_begun(self, this_month: Month) -> Bool { @details.slot.month <= this_month }

pub fn Record.corrected(self, details: Details, now: Moment, is_mistaken: Bool) -> Record {
  line = Line { at: now, change: :corrected(was: @details, is_now: details), is_mistaken }
  Record { ..self, details, history: @history + [line] }
}

pub fn Record.removed(self, now: Moment, is_mistaken: Bool) -> Record {
  line = Line { at: now, change: :removed, is_mistaken }
  Record { ..self, is_removed: true, history: @history + [line] }
}

pub type Year = Int where 1900 <= it <= 9999, "Enter a year from 1900 on, in four digits."
pub type MonthOfYear = Int where 1 <= it <= 12, "Choose a month."

// What the record form holds.
pub data RecordInput {
  magazine: Magazine,
  month_of_year: MonthOfYear,
  year: Year,
  exclusive_months: ExclusiveMonths = 0,
  is_first: Bool = false,
  amount: Amount? = none,
  currency: Currency = :usd,
  note: Note = "",
}

pub fn RecordInput.new(details: Details) -> RecordInput {
  Details { magazine, slot, fee, note } = details
  RecordInput {
    magazine,
    month_of_year: slot.month % 12 + 1,
    year: months.year(slot.month),
    exclusive_months: slot.exclusive_months,
    is_first: slot.is_first,
    amount: fee?.amount,
    currency: fee?.currency else :usd,
    note,
  }
}
