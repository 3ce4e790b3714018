// One poem on the translator's desk. The address says whose offer is open under the timeline.
import ../../src/desk { DeskOffer, DeskPoem }
import ../../src/people
import ./disabled_editors { DeskShell }
import ./offer_panel { OfferPanel }
import ./offers_timeline { OffersTimeline }
import ./poem_parts { PoemHeader }
import ./record_list { RecordList }
import ./ruled_out { DeclineRuledOut }
import ./standing

view DeskPoemScreen(id: Text, edit editor: Text = "") at "/desk/{id}" in DeskShell {
  live desk_poem = await Server.desk.poem(id)
  live everyone = await Server.people.list()
  live named = @desk_poem.offers.first_where(it => it.editor_id == @editor)
  live chosen = if @named is none { most_pressing(@desk_poem) } else { @named }
  live ended = @desk_poem.offers.filter(it => it.offer.status.has_ended())

  // Otherwise an answer or a new offer would put someone else's offer under the pointer.
  task keep_choice {
    run while @named is none and @chosen is not none

    @editor = @chosen?.editor_id else ""
  }

  <PoemHeader
    poem={@desk_poem.poem}
    former_names={@desk_poem.former_names}
    back="/desk"
    back_label="Your desk"
  />
  <OffersTimeline desk_poem={@desk_poem} chosen={@chosen} on.choose={@editor = value}/>
  <DeclineRuledOut desk_poem={@desk_poem}/>
  if @chosen is some(chosen) {
    email = @everyone.first_where(person => person.id == chosen.editor_id)?.email else ""
    <OfferPanel key={chosen.editor_id} desk_poem={@desk_poem} chosen={chosen} email={email}/>
  } else {
    <p class="empty">
      "There are no offers for this poem yet. "
      if @desk_poem.poem.is_open { <a href="/poems/{id}">"See it as editors do"</a> }
    </p>
  }
  if not @ended.is_empty() {
    <div class="row ended">
      <span class="muted">"Offers that have ended"</span>
      for row in @ended {
        <button
          class="small"
          aria-pressed={row.editor_id == @editor}
          on.click={@editor = row.editor_id}
        >
          {row.offer.terms.magazine}
        </button>
      }
    </div>
  }
  <RecordList desk_poem={@desk_poem}/>
}

fn most_pressing(desk_poem: DeskPoem) -> DeskOffer? {
  desk_poem.offers.min_by(it => Int(standing.of(it.offer.summary(), desk_poem.poem.schedule)))
}
