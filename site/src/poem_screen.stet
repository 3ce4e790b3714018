// One poem, as an editor sees it.
import ../../share/negotiation { Terms }
import ../../src/account
import ../../src/catalog { Entry }
import ./availability { Availability }
import ./layout { Shell }
import ./offer_form { OfferForm }
import ./own_offer { OwnOffer }
import ./poem_parts { PoemHeader }

view PoemScreen(id: Text) at "/poems/{id}" in Shell {
  live entry = await Server.catalog.entry(id)
  live entries = await Server.catalog.list()
  live role = await Server.account.my_role()
  live is_accepted = @entry.own_offer?.status == :accepted
  var is_revising = false

  // If the translator accepts while the editor is revising, there's nothing left to revise.
  task close_form {
    run while @is_accepted

    @is_revising = false
  }

  <PoemHeader
    poem={@entry.poem}
    former_names={@entry.former_names}
    back="/poems"
    back_label="All poems"
  />
  if @role is :translator {
    <Availability poem={@entry.poem} own={none} own_look={:offered}/>
    <p class="alert">"This is what editors see, with a form for their offer here."</p>
  } else if @entry.own_offer is some(offer) and not @is_revising {
    <OwnOffer entry={@entry} offer={offer} on.revise={@is_revising = true}/>
  } else {
    <OfferForm entry={@entry} usual={latest_terms(@entries)} on.close={@is_revising = false}/>
  }
}

fn latest_terms(entries: [Entry]) -> Terms? {
  entries.filter_map(entry => entry.own_offer).max_by(offer => offer.last_moved())?.terms
}
