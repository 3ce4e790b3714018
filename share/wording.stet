// Sentences that both the server and the page use.
import ./months
import ./negotiation
import ./schedule { Obstacle, Schedule }
import ./slots { Clash, Slot }

pub const own_offer = "This is your own offer, so only another translator can make the deal."

pub const disabled_editor = "This editor's account is disabled. Until it's enabled, you can't accept their offer or suggest a month."

pub const rivals_changed =
  "The offers that this would rule out have changed. Look at them again first."

pub const own_month = "That's the month that they asked for."

pub const closed_poem = "This poem is closed to new offers."

pub const limit_reached =
  "You've sent {negotiation.most_proposals} offers for this poem, which is the limit."

// Says why a slot can't be promised. Only the translator's screens pass the `holder`'s name.
pub fn explain(obstacle: Obstacle, holder: Str = "Another magazine") -> Text {
  match obstacle {
    :past => "That month has passed."
    :too_far_ahead => "That's more than three years away."
    :book(:not_first | :both_first) => "A first publication has to be in a month before the book's."
    :book(:covers_their_month) => "The exclusive months would run into the book."
    :book(:inside_their_months | :before_their_first) =>
      "That's inside the book's exclusive months."
    :magazine(:both_first, _) => "{holder} has been promised first publication."
    :magazine(:before_their_first, theirs) =>
      "{holder} has been promised first publication, in {months.name(theirs.month)}."
    :magazine(:inside_their_months, theirs) =>
      "{holder} has it exclusively for {exclusive_span(theirs)}."
    :magazine(:not_first, theirs) =>
      "{holder} has it in {months.name(theirs.month)}, so this wouldn't be first."
    :magazine(:covers_their_month, theirs) =>
      "{holder} prints it in {months.name(theirs.month)}, during those exclusive months."
  }
}

// Says how the book is in a record's way, and names it.
pub fn explain_book(clash: Clash, title: Str, month: Int) -> Text {
  "{explain(:book(clash))} “{title}” is dated {months.name(month)}."
}

// Says where a slot that doesn't fit could go.
pub fn way_out(schedule: Schedule, slot: Slot) -> Text {
  match schedule.nearest_month_for(slot) {
    some(month) => "The nearest month that works is {months.name(month)}."
    none => "No other month works on these terms."
  }
}

// What a ruled-out offer is declined with, or none if its slot is free. Its editor reads this, so
// it's made from what they may know, and names no magazine.
pub fn why_declined(schedule: Schedule, slot: Slot, is_poem_open: Bool) -> Text? {
  claim (result is none) == schedule.has_room_for(slot)

  obstacle = try schedule.obstacle(slot)
  "{explain(obstacle)} {if is_poem_open { way_out(schedule, slot) } else { closed_poem }}"
}

// As in "June to August 2027". The slot has to have exclusive months.
pub fn exclusive_span(slot: Slot) -> Text {
  months.span_name(slot.month, slot.last_exclusive_month())
}

// As in "first publication in June 2027, exclusive through August 2027".
pub fn describe(slot: Slot) -> Text {
  printing = if slot.is_first { "first publication" } else { "publication" }
  exclusivity = if slot.exclusive_months == 0 {
    "not exclusive"
  } else {
    "exclusive through {months.name(slot.last_exclusive_month())}"
  }

  "{printing} in {months.name(slot.month)}, {exclusivity}"
}

pub fn title_and_poet(title: Str, poet: Str) -> Text { "“{title}” by {poet}" }
