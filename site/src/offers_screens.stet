// Every offer in one table: the translator's ledger, and an editor's own.
import ../../src/catalog
import ../../src/desk
import ./disabled_editors { DeskShell }
import ./layout { Shell }
import ./offer_table { OfferRow, OfferTable }

view LedgerScreen() at "/ledger" in DeskShell {
  live overview = await Server.desk.overview()
  live rows =
    @overview.flat_map(it => it.offers.map(row => OfferRow(it.poem, row.offer, row.editor_id)))

  <title>"All offers"</title>
  <h1>"All offers"</h1>
  <OfferTable rows={@rows} empty="No editor has made an offer yet."/>
}

view OwnOffersScreen() at "/offers" in Shell {
  live entries = await Server.catalog.list()
  live rows = @entries.filter_map(
    entry => entry.own_offer.map(offer => OfferRow(entry.poem, offer.summary()))
  )

  <title>"Your offers"</title>
  <h1>"Your offers"</h1>
  <OfferTable rows={@rows} empty="You haven't made an offer yet. Choose a poem to make one."/>
}
