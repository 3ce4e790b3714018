// A timeline with a column for each month. A screen draws a Track for each row, and marks in it.
import ../../share/months
import ../../share/slots { Slot }

// The months that a timeline shows, from `first` through `last`.
pub data Span { first: Int, last: Int }

// Starts at this month, and goes a little past the last of these slots.
pub fn span_for(this_month: Int, shown: [Slot]) -> Span {
  last_used = shown.map(slot => max(slot.month, slot.last_exclusive_month())).max() else this_month
  last = max(last_used + 2, this_month + 14)

  // A year's number needs two columns.
  Span { first: this_month, last: if months.is_january(last) { last + 1 } else { last } }
}

fn Span.size(self) -> Int { @last - @first + 1 }

// `hint` goes in the corner, above the tracks' labels.
pub view Timeline(span: Span, label: Str, hint: Str = "", children: view()) {
  <div class="timeline" role="group" aria-label={label} tabindex="0">
    <div class="sheet" style.--months={span.size()}>
      <div class="track axis" aria-hidden="true">
        <div class="label">{hint}</div>
        <div class="lane">
          for month in span.first..=span.last {
            <MonthHeading month={month} is_now={month == span.first}/>
          }
        </div>
      </div>
      children()
    </div>
  </div>
}

// A narrow column shows only the month's initial.
view MonthHeading(month: Int, is_now: Bool) {
  name = months.abbreviation(month)

  <span class="month" class.january={months.is_january(month)} class.now={is_now}>
    <b>
      if is_now or months.is_january(month) { "{months.year(month)}" }
    </b>
    <span>{name[..1]}<span class="rest">{name[1..]}</span></span>
  </span>
}

// A track with several `lines` keeps printings that share a month from hiding each other.
pub view Track(label: view(), lines: Int = 1, children: view(), ...div) {
  <div class="track" ...>
    <div class="label">label()</div>
    <div class="lane" style.--lines={lines}>children()</div>
  </div>
}

pub type Look = book | promised | offered | suggested | ruled_out

// One printing: a dot in its month, a bar over its exclusive months, and, if it has to be first, a
// dotted line over the months before it. `description` says the same in words. With no `line`,
// it's in the middle of its track.
pub view Printing(span: Span, slot: Slot, look: Look, description: Str, line: Int? = none) {
  <span class="printing {look.name}" style.--line={line} role="img" aria-label={description}>
    if slot.is_first {
      <Stretch
        span={span}
        first={span.first}
        last={slot.month}
        class="lead"
        data-tip={description}
      />
    }
    <Stretch
      span={span}
      first={slot.month}
      last={slot.last_exclusive_month()}
      class="bar"
      data-tip={description}
    />
    <Stretch span={span} first={slot.month} last={slot.month} class="dot" data-tip={description}/>
  </span>
}

// Shades the months that this slot closes to everyone else.
pub view ClosedMonths(span: Span, slot: Slot, is_tentative: Bool = false) {
  first = if slot.is_first { span.first } else { slot.month }
  last = if slot.is_first {
    max(slot.month, slot.last_exclusive_month())
  } else {
    slot.last_exclusive_month()
  }

  <Stretch
    span={span}
    first={first}
    last={last}
    class={if is_tentative { "would-close" } else { "closed" }}
  />
}

// A line down the book's month, to run through every track.
pub view BookLine(span: Span, book: Slot) {
  <Stretch span={span} first={book.month} last={book.month} class="book-line"/>
}

// Covers the months from `first` through `last`, or as many of them as the timeline shows.
view Stretch(span: Span, first: Int, last: Int, ...span) {
  (from, through) = (max(first, span.first), min(last, span.last))
  if from <= through {
    <span
      style.grid-column-start={from - span.first + 1}
      style.grid-column-end={through - span.first + 2}
      ...
    ></span>
  }
}

// Explains the marks. `children` is for a screen's own entries.
pub view Legend(children: view()) {
  <ul class="legend">
    <li><span class="key shape"><span class="dot"></span></span> "Publication month"</li>
    <li><span class="key shape"><span class="bar"></span></span> "Exclusive months"</li>
    <li><span class="key shape"><span class="lead"></span></span> "Must be first"</li>
    <li><span class="key book"><span class="dot"></span></span> "The book"</li>
    <LookKey look={:promised}>"Promised"</LookKey>
    children()
  </ul>
}

pub view ShadeKey(is_tentative: Bool = false, children: view()) {
  <li>
    <span class="key">
      <span class={if is_tentative { "would-close" } else { "closed" }}></span>
    </span>
    children()
  </li>
}

pub view LookKey(look: Look, children: view()) {
  <li><span class="key {look.name}"><span class="bar"></span></span> children()</li>
}
