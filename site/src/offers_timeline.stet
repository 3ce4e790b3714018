// A poem's timeline as the translator sees it. Choosing an offer shows what accepting it would do.
import ../../share/months
import ../../share/outside { Details }
import ../../share/schedule { Schedule }
import ../../share/slots { Slot }
import ../../share/wording
import ../../src/desk { DeskOffer, DeskPoem }
import ./disabled_editors
import ./money
import ./poem_parts { Backdrop, BookTrack }
import ./rivals
import ./standing
import ./timeline { ClosedMonths, Legend, LookKey, Printing, ShadeKey, Span, Timeline, Track }

pub view OffersTimeline(desk_poem: DeskPoem, chosen: DeskOffer?, on.choose: Text) {
  live schedule = desk_poem.poem.schedule
  live drawn = desk_poem.offers.filter(it => not it.offer.status.has_ended())
  live span = timeline.span_for(
    @schedule.this_month,
    @drawn.map(it => it.offer.slot()) + @schedule.promised + [@schedule.book],
  )
  live tried = if chosen is some(it) and it.offer.can_go_ahead(@schedule) {
    it.offer.slot()
  } else {
    none
  }

  live chosen_rivals = if chosen is some(it) { rivals.of_offer(desk_poem, it) } else { [] }

  <div class="stack chart">
    <Timeline
      span={@span}
      label="Offers for this poem, by month"
      hint={if @drawn.size > 1 { "Choose an offer to see what it would rule out." } else { "" }}
    >
      <BookTrack span={@span} poem={desk_poem.poem}/>
      for row in desk_poem.records if not row.record.is_removed {
        <RecordTrack span={@span} schedule={@schedule} details={row.record.details} tried={@tried}/>
      }
      for row in @drawn {
        (terms, slot) = (row.offer.terms, row.offer.slot())
        stands = standing.of(row.offer.summary(), @schedule)
        is_chosen = row.editor_id == chosen?.editor_id
        is_rival = @chosen_rivals.has(row)
        <Track
          class="offer-track"
          role="presentation"
          class.selected={is_chosen}
          class.would-lose={is_rival}
          on.click={on.choose(row.editor_id)}
        >
          view label() {
            // Its click reaches the track, all of which a pointer can choose.
            <button class="plain" aria-pressed={is_chosen}>{terms.magazine}</button>
            <small class="muted">
              "{money.text(terms.fee)} · "
              if is_rival {
                <b class="danger">"Would be ruled out"</b>
              } else {
                {stands.for_translator}
              }
              if stands is :accepted and slot.month < @span.first { " · {months.name(slot.month)}" }
              {disabled_editors.note(row.editor_id)}
            </small>
          }
          <Backdrop span={@span} schedule={@schedule}/>
          if @tried is some(tried) {
            <ClosedMonths span={@span} slot={tried} is_tentative={true}/>
          }
          <Printing
            span={@span}
            slot={slot}
            look={stands.look()}
            description="{terms.magazine}: {wording.describe(slot)}"
          />
        </Track>
      }
    </Timeline>
    <Legend>
      <LookKey look={:offered}>"Offered"</LookKey>
      <ShadeKey>"Closed"</ShadeKey>
      <ShadeKey is_tentative={true}>"The chosen offer would close"</ShadeKey>
    </Legend>
  </div>
}

view RecordTrack(span: Span, schedule: Schedule, details: Details, tried: Slot?) {
  <Track class="record-track">
    view label() {
      {details.magazine}
      <small class="muted">"{standing.outside} · {months.name(details.slot.month)}"</small>
    }
    <Backdrop span={span} schedule={schedule}/>
    if tried is some(slot) {
      <ClosedMonths span={span} slot={slot} is_tentative={true}/>
    }
    <Printing
      span={span}
      slot={details.slot}
      look={:promised}
      description="{standing.record_name(details.magazine)}: {wording.describe(details.slot)}"
    />
  </Track>
}
