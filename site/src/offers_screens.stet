// Every offer in one table: the translator's ledger, and an editor's own.
import ../../src/catalog
import ../../src/desk
import ./layout { Shell }
import ./offer_table { OfferRow, OfferTable }
import ../../src/people

view LedgerScreen() at "/ledger" in Shell {
  live overview = await Server.desk.overview()
  live disabled_ids = await Server.people.disabled_ids()
  live rows =
    @overview.flat_map(it => it.offers.map(row => OfferRow(it.poem, row.offer, row.editor_id)))

  <title>"All offers"</title>
  <h1>"All offers"</h1>
  <OfferTable rows={@rows} disabled_ids={@disabled_ids} empty="No editor has made an offer yet."/>
}

view OwnOffersScreen() at "/offers" in Shell {
  live entries = await Server.catalog.list()
  live rows = @entries.filter_map(
    entry => entry.own_offer.map(offer => OfferRow(entry.poem, offer.summary()))
  )

  <title>"Your offers"</title>
  <h1>"Your offers"</h1>
  <OfferTable rows={@rows} empty="You haven't made an offer yet. Choose a poem to make one."/>
}
