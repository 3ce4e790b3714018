import ./samples { first, month, reprint }
import ./slots { ExclusiveMonths }

// It's March 2027, and the book comes out in March 2028.
fn schedule_with(promised: List<Slot>) -> Schedule {
  Schedule { this_month: month("2027-03"), book: reprint("2028-03"), promised }
}

test "an offer can be for this month or the next 35" {
  schedule = schedule_with([])
  expect schedule.obstacle(reprint("2027-02")) == :past
  expect schedule.allows(reprint(each("2027-03", "2030-02")))
  expect schedule.obstacle(reprint("2030-03")) == :too_far_ahead
}

test "the book is a printing like any other" {
  schedule = schedule_with([])
  expect schedule.allows(first("2028-02", 1))
  expect schedule.obstacle(first("2028-03")) == :book(:not_first)
  expect schedule.obstacle(first("2028-02", 2)) == :book(:covers_their_month)

  protected = Schedule { ..schedule, book: reprint("2028-03", 6) }
  expect protected.obstacle(reprint("2028-08")) == :book(:inside_their_months)
  expect protected.allows(reprint("2028-09"))
}

test "the months that work depend on what the offer asks for" {
  schedule = schedule_with([reprint("2027-12"), first("2027-05", 3)])
  before_the_book = schedule.months_for(reprint("2027-06", 3)).filter(it => it < month("2028-03"))
  expect before_the_book == [month("2027-08"), month("2027-09")]
  expect schedule.months_for(first("2027-04")).is_empty()
}

test "a long exclusive that would reach the book only fits after it" {
  months_that_work = schedule_with([]).months_for(reprint("2027-06", each(13..=36)))
  expect months_that_work == List.filled_by(23, ahead => month("2028-04") + ahead)
}

test "the nearest month is the earlier of two that are as close" {
  schedule = schedule_with([reprint("2027-06", 3)])
  expect schedule.nearest_month_for(reprint("2027-07")) == month("2027-05")
  expect schedule.nearest_month_for(reprint("2027-08")) == month("2027-09")
}

test "an offer that has no place already isn't ruled out again" {
  schedule = schedule_with([reprint("2027-05", 1)])
  expect schedule.would_rule_out(first("2027-04", 1), reprint("2027-03"))
  expect not schedule.would_rule_out(first("2027-04", 1), first("2027-08"))
}

// This marks each month on a calendar, as someone would by hand.
fn fits_on_paper(schedule: Schedule, slot: Slot) -> Bool {
  printings = schedule.promised + [schedule.book]
  for other in printings {
    for pair in [(slot, other), (other, slot)] {
      (holder, guest) = pair
      from = if holder.is_first { 0 } else { holder.month }
      until = max(holder.month + holder.exclusive_months, holder.month + Int(holder.is_first))
      if from <= guest.month < until { return false }
    }
  }

  true
}

data Sketch { ahead: u8, exclusive_months: ExclusiveMonths, is_first: Bool }

fn Sketch.slot(self) -> Slot {
  month = month("2027-03") + Int(@ahead) % 36
  Slot { month, exclusive_months: @exclusive_months, is_first: @is_first }
}

test "the months offered are those that fit on paper" (wanted: Sketch, promised: List<Sketch>) {
  schedule = schedule_with(promised[..min(promised.size, 3)].map(sketch => sketch.slot()))
  slot = wanted.slot()
  expect schedule.months_for(slot)
    == schedule.coming_months().filter(it => fits_on_paper(schedule, slot.moved_to(it)))
}
