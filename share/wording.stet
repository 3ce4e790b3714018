// Sentences that both the server and the page use. None names a magazine, so editors can see them.
import ./months
import ./schedule { Obstacle }
import ./slots { Slot }

// Says why a slot can't be promised.
pub fn explain(obstacle: Obstacle) -> Text {
  match obstacle {
    :past => "That month has passed."
    :too_far_ahead => "That's more than three years away."
    :book(:not_first | :both_first) => "A first publication has to be in a month before the book's."
    :book(:covers_their_month) => "The book comes out during those exclusive months."
    :book(:inside_their_months | :before_their_first) =>
      "That's inside the book's exclusive months."
    :magazine(:both_first, _) => "First publication has been promised to another magazine."
    :magazine(:before_their_first, theirs) =>
      "Another magazine has been promised first publication, in {months.name(theirs.month)}."
    :magazine(:inside_their_months, theirs) =>
      "Another magazine has it exclusively for {exclusive_span(theirs)}."
    :magazine(:not_first, theirs) =>
      "It wouldn't be first, since another magazine has it in {months.name(theirs.month)}."
    :magazine(:covers_their_month, theirs) =>
      "Another magazine prints it in {months.name(theirs.month)}, during those exclusive months."
  }
}

// As in "June to August 2027". The slot has to have exclusive months.
pub fn exclusive_span(slot: Slot) -> Text {
  months.span_name(slot.month, slot.last_exclusive_month())
}

// As in "first publication in June 2027, exclusive through August 2027".
pub fn describe(slot: Slot) -> Text {
  printing = if slot.is_first { "first publication" } else { "publication" }
  exclusivity = if slot.exclusive_months == 0 {
    "not exclusive"
  } else {
    "exclusive through {months.name(slot.last_exclusive_month())}"
  }

  "{printing} in {months.name(slot.month)}, {exclusivity}"
}
