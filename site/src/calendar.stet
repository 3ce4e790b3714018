// One timeline for all of the poems, with a track for each.
import ../../share/wording
import ../../src/desk { ListedOffer, PoemOverview }
import ./poem_parts { BookPrinting }
import ./standing
import ./timeline { BookLine, Legend, LookKey, Printing, Span, Timeline, Track }

pub view Calendar(overview: List<PoemOverview>, disabled_ids: List<Text>) {
  this_month = overview.first()?.poem.schedule.this_month else return
  shown =
    overview.flat_map(it => drawn_offers(it).map(row => row.offer.slot) + [it.poem.schedule.book])
  span = timeline.span_for(this_month, shown)

  <div class="stack chart">
    <Timeline span={span} label="Every poem, by month">
      for listed in overview.sorted_by(it => it.poem.book_date) key listed.poem.id {
        <PoemTrack span={span} listed={listed} disabled_ids={disabled_ids}/>
      }
    </Timeline>
    <Legend>
      <LookKey look={:offered}>"Offered"</LookKey>
      <LookKey look={:suggested}>"Suggested"</LookKey>
    </Legend>
  </div>
}

// Those that are ruled out are left for the poem's own timeline.
fn drawn_offers(listed: PoemOverview) -> List<ListedOffer> {
  listed.offers.filter(
    row => row.offer.status is :accepted or row.offer.can_go_ahead(listed.poem.schedule)
  )
}

view PoemTrack(span: Span, listed: PoemOverview, disabled_ids: List<Text>) {
  live poem = listed.poem
  live drawn = drawn_offers(listed)

  <Track class="poem-track" lines={max(@drawn.size, 1)}>
    view label() {
      <a class="poem-title" href="/desk/{@poem.id}">{@poem.title}</a>
      <small class="muted">{summary(listed.offers, disabled_ids)}</small>
    }
    <BookLine span={span} book={@poem.schedule.book}/>
    <BookPrinting span={span} poem={@poem}/>
    for i, row in @drawn key row.editor_id {
      slot = row.offer.slot
      note = standing.disabled_note(row.editor_id, disabled_ids)
      <Printing
        span={span}
        slot={slot}
        line={i + 1}
        look={standing.of(row.offer, @poem.schedule).look()}
        description="{row.offer.magazine}{note}: {wording.describe(slot)}"
      />
    }
  </Track>
}

// As in "Granta · 2 open offers".
pub fn summary(offers: [ListedOffer], disabled_ids: [Text]) -> Text {
  var parts = offers
    .filter(row => row.offer.status is :accepted)
    .map(row => row.offer.magazine + standing.disabled_note(row.editor_id, disabled_ids))
  open = offers.filter(row => row.offer.status.is_open())
  if not open.is_empty() {
    disabled = open.count(row => disabled_ids.has(row.editor_id))
    note = if disabled == 0 { "" } else { " ({disabled.with_noun("editor", "editors")} disabled)" }
    parts.push(open.size.with_noun("open offer", "open offers") + note)
  }

  if parts.is_empty() { "No open offers" } else { parts.join(" · ") }
}
