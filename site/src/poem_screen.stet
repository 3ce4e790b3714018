// One poem, as an editor sees it.
import ../../share/negotiation { Terms }
import ../../src/account
import ../../src/catalog { Entry }
import ./availability { Availability }
import ./layout { Shell }
import ./offer_form { OfferForm }
import ./poem_parts { PoemHeader }
import ./standing

view PoemScreen(id: Text) at "/poems/{id}" in Shell {
  live entry = await Server.catalog.entry(id)
  live entries = await Server.catalog.list()
  live role = await Server.account.my_role()

  <PoemHeader poem={@entry.poem} back="/poems" back_label="All poems"/>
  if @role is :translator {
    <Availability poem={@entry.poem} own={none} own_look={:offered}/>
    <p class="alert">"This is what editors see, with a form for their offer here."</p>
  } else if @entry.own_offer is some(offer) {
    <Availability
      poem={@entry.poem}
      own={offer.slot()}
      own_look={standing.of(offer, @entry.poem.schedule).look()}
    />
  } else {
    <OfferForm entry={@entry} usual={latest_terms(@entries)} on.close={}/>
  }
}

fn latest_terms(entries: [Entry]) -> Terms? {
  entries.filter_map(entry => entry.own_offer).max_by(offer => offer.last_moved())?.terms
}
