// One timeline for all of the poems, with a track for each.
import locale
import ../../share/months
import ../../share/wording
import ../../src/desk { ListedOffer, ListedRecord, PoemOverview }
import ./disabled_editors
import ./poem_parts { BookPrinting }
import ./standing
import ./timeline { BookLine, Legend, LookKey, Printing, Span, Timeline, Track }

pub view Calendar(overview: List<PoemOverview>) {
  this_month = overview.first()?.poem.schedule.this_month else return
  shown = overview.flat_map(it => {
    drawn_offers(it).map(row => row.offer.slot)
      + it.records.map(row => row.slot)
      + [it.poem.schedule.book]
  })

  span = timeline.span_for(this_month, shown)

  <div class="stack chart">
    <Timeline span={span} label="Every poem, by month">
      for listed in overview.sorted_by(it => it.poem.book_date) key listed.poem.id {
        <PoemTrack span={span} listed={listed}/>
      }
    </Timeline>
    <Legend>
      <LookKey look={:offered}>"Offered"</LookKey>
      <LookKey look={:suggested}>"Suggested"</LookKey>
    </Legend>
  </div>
}

// Those that are ruled out are left for the poem's own timeline.
fn drawn_offers(listed: PoemOverview) -> List<ListedOffer> {
  listed.offers.filter(
    row => row.offer.status is :accepted or row.offer.can_go_ahead(listed.poem.schedule)
  )
}

// A record that's over before the timeline starts would only get an empty line.
fn drawn_records(listed: PoemOverview, span: Span) -> List<ListedRecord> {
  listed.records.filter(row => max(row.slot.month, row.slot.last_exclusive_month()) >= span.first)
}

// Each deal and record from before the timeline starts, as in "Azalea in May 2025".
fn earlier_printings(listed: PoemOverview, span: Span) -> List<Text> {
  deals = listed.offers.filter(row => row.offer.status is :accepted)
  printings = deals.map(row => (row.offer.slot.month, row.offer.magazine))
    + listed.records.map(row => (row.slot.month, row.magazine))
  printings
    .filter(((month, _)) => month < span.first)
    .sorted()
    .map(((month, magazine)) => "{magazine} in {months.name(month)}")
}

view PoemTrack(span: Span, listed: PoemOverview) {
  live poem = listed.poem
  live drawn = drawn_offers(listed)
  live records = drawn_records(listed, span)
  live earlier = earlier_printings(listed, span)

  <Track class="poem-track" lines={max(@drawn.size + @records.size, 1)}>
    view label() {
      <a class="poem-title" href="/desk/{@poem.id}">{@poem.title}</a>
      <small class="muted">{summary(listed)}</small>
      if not @earlier.is_empty() {
        <small class="muted earlier">"Printed by {locale.list(@earlier)}"</small>
      }
    }
    <BookLine span={span} book={@poem.schedule.book}/>
    <BookPrinting span={span} poem={@poem}/>
    for i, row in @drawn key row.editor_id {
      slot = row.offer.slot
      note = disabled_editors.note(row.editor_id)
      <Printing
        span={span}
        slot={slot}
        line={i + 1}
        look={standing.of(row.offer, @poem.schedule).look()}
        description="{row.offer.magazine}{note}: {wording.describe(slot)}"
      />
    }
    for i, row in @records key row.id {
      <Printing
        span={span}
        slot={row.slot}
        line={@drawn.size + i + 1}
        look={:promised}
        description="{standing.record_name(row.magazine)}: {wording.describe(row.slot)}"
      />
    }
  </Track>
}

// As in "Granta · 2 open offers".
pub fn summary(listed: PoemOverview) -> Text {
  offers = listed.offers
  var parts = offers
    .filter(row => row.offer.status is :accepted)
    .map(row => row.offer.magazine + disabled_editors.note(row.editor_id))
  parts.append(listed.records.map(row => standing.record_name(row.magazine)))
  open = offers.filter(row => row.offer.status.is_open())
  if not open.is_empty() {
    disabled = open.count(row => disabled_editors.has(row.editor_id))
    note = if disabled == 0 { "" } else { " ({disabled.with_noun("editor", "editors")} disabled)" }
    parts.push(open.size.with_noun("open offer", "open offers") + note)
  }

  if parts.is_empty() { "No open offers" } else { parts.join(" · ") }
}
