// A poem's timeline as an editor sees it, in which other magazines have no names.
import ../../share/months
import ../../share/slots { Slot }
import ../../share/wording
import ../../src/catalog { PoemCard }
import ./poem_parts { Backdrop, BookTrack }
import ./timeline { Legend, Look, Printing, ShadeKey, Timeline, Track }

// `own` is the editor's offer, or the one that they're writing.
pub view Availability(poem: PoemCard, own: Slot?, own_look: Look) {
  live schedule = poem.schedule
  live span = timeline.span_for(
    @schedule.this_month,
    @schedule.promised + [@schedule.book, own else @schedule.book],
  )
  live others = if own_look is :promised and own is some(slot) {
    @schedule.without_promise(slot).promised
  } else {
    @schedule.promised
  }

  <div class="stack chart">
    <Timeline span={@span} label="When this poem is available">
      <BookTrack span={@span} poem={poem}/>
      for i, slot in @others key i {
        <Track class="other-track">
          view label() {
            "Another magazine"
            <small class="muted">{summary(slot)}</small>
          }
          <Backdrop span={@span} schedule={@schedule}/>
          <Printing
            span={@span}
            slot={slot}
            look={:promised}
            description="Another magazine: {wording.describe(slot)}"
          />
        </Track>
      }
      if own is some(slot) {
        <Track class="own-track selected">
          view label() {
            <strong>"Your offer"</strong>
            <small class="muted">{summary(slot)}</small>
          }
          <Backdrop span={@span} schedule={@schedule}/>
          <Printing
            span={@span}
            slot={slot}
            look={own_look}
            description="Your offer: {wording.describe(slot)}"
          />
        </Track>
      }
    </Timeline>
    <Legend><ShadeKey>"Unavailable"</ShadeKey></Legend>
  </div>
}

fn summary(slot: Slot) -> Text {
  if slot.is_first { "{months.name(slot.month)} · first" } else { months.name(slot.month) }
}
