// Which months are left for one poem. A Schedule has no names or fees, so editors are sent it too,
// and the page works out the same answers as the server.
import ./months { Month }
import ./slots { Clash, Slot }

// How many months an offer can choose from, counting this one.
pub const months_ahead = 36

pub data Schedule { this_month: Month, book: Slot, promised: List<Slot> }

pub type Obstacle = past | too_far_ahead | book(Clash) | magazine(Clash, Slot)

// Says why a slot can't be promised, or gives none if it can.
pub fn Schedule.obstacle(self, slot: Slot) -> Obstacle? {
  claim (result is none) == @has_room_for(slot)

  if slot.month < @this_month { return :past }
  @obstacle_to_record(slot)
}

// The same for a record of an outside printing, whose month may have passed.
pub fn Schedule.obstacle_to_record(self, slot: Slot) -> Obstacle? {
  claim (result is none) == (slot.month < @this_month + 36 and @is_clear_for(slot))

  if slot.month >= @this_month + months_ahead { return :too_far_ahead }
  for promise in @promised {
    if slots.clash(slot, promise) is some(clash) { return :magazine(clash, promise) }
  }

  :book(try slots.clash(slot, @book))
}

pub spec fn Schedule.has_room_for(self, slot: Slot) -> Bool {
  @this_month <= slot.month < @this_month + 36 and @is_clear_for(slot)
}

// Whether the slot clashes with neither the book nor a promise.
pub spec fn Schedule.is_clear_for(self, slot: Slot) -> Bool {
  slots.respects(slot, @book) and slots.respects(@book, slot) and every promise in @promised {
    slots.respects(slot, promise) and slots.respects(promise, slot)
  }
}

// Whether there's room for the same terms in another month.
pub spec fn Schedule.has_room_in(self, month: Month, slot: Slot) -> Bool {
  @has_room_for(Slot { ..slot, month })
}

pub fn Schedule.allows(self, slot: Slot) -> Bool {
  claim result == @has_room_for(slot)

  @obstacle(slot) is none
}

// The schedule as it would be if this slot were promised too.
pub fn Schedule.with_promise(self, slot: Slot) -> Schedule {
  claim every other: Slot {
    result.has_room_for(other)
      == (@has_room_for(other) and slots.respects(other, slot) and slots.respects(slot, other))
  }

  Schedule { ..self, promised: @promised + [slot] }
}

// Takes out just one copy, since another magazine may hold a slot that's exactly the same.
pub fn Schedule.without_promise(self, slot: Slot) -> Schedule {
  var rest = copy self
  if rest.promised.find(slot) is some(at) { _ = rest.promised.remove(at) }
  rest
}

// The months that an offer can ask for, whether or not they're free.
pub fn Schedule.coming_months(self) -> List<Month> {
  claim every month: Month {
    result.has(month) == (@this_month <= month < @this_month + 36)
  }

  claim every i in 1..result.size { result[i - 1] < result[i] }

  numbers = List.filled_by(months_ahead, ahead => @this_month + ahead)
  prove every month in @this_month..@this_month + 36 { numbers[month - @this_month] == month }
  numbers.filter_map(month => Month.of(month))
}

// The months to which this slot could move, soonest first.
pub fn Schedule.months_for(self, slot: Slot) -> List<Month> {
  claim every month: Month { result.has(month) == @has_room_in(month, slot) }
  claim every i in 1..result.size { result[i - 1] < result[i] }

  @coming_months().filter(month => @allows(slot.moved_to(month)))
}

// Gives the month closest to the slot's own in which it fits. Of two, the earlier wins.
pub fn Schedule.nearest_month_for(self, slot: Slot) -> Month? {
  claim if result is some(nearest) { @has_room_in(nearest, slot) }
  claim every month: Month {
    if @has_room_in(month, slot) {
      result is some(nearest)
        and ((nearest - slot.month).abs(), nearest) <= ((month - slot.month).abs(), month)
    }
  }

  @months_for(slot).min_by(month => (month - slot.month).abs())
}

// Whether promising `chosen` would take away the place that `other` has now.
pub fn Schedule.would_rule_out(self, chosen: Slot, other: Slot) -> Bool {
  claim result == (@allows(other) and not @with_promise(chosen).allows(other))

  @allows(other) and not slots.are_compatible(chosen, other)
}
