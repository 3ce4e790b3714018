// The translator's first screen: what needs an answer, and every poem's road to its book.
import icons { Icon }
import widgets/relative_time { RelativeTime }
import ../../share/fees { Fee }
import ../../share/wording
import ../../src/catalog { PoemCard }
import ../../src/desk { DeskOffer, DeskPoem }
import ./calendar { Calendar }
import ./layout { Shell }
import ./money
import ./standing { Standing }

// An offer together with its poem.
data Item { poem: PoemCard, row: DeskOffer, stands: Standing }

fn items_of(desk_poems: [DeskPoem]) -> List<Item> {
  desk_poems.flat_map(it => it.offers.map(row => Item {
    poem: it.poem,
    row,
    stands: standing.of(row.offer, it.poem.schedule),
  }))
}

view DeskScreen() at "/desk" in Shell {
  live desk_poems = await Server.desk.overview()
  live items = items_of(@desk_poems)
  live to_answer = @items
    .filter(item => item.stands is :waiting | :ruled_out)
    .sorted_by(item => (item.row.offer.slot().month, item.row.offer.last_moved()))

  <title>"Desk"</title>
  <h1>"Your desk"</h1>
  if @desk_poems.is_empty() {
    <div class="empty">
      <p>"List the poems in your coming book, and then send editors this site's address."</p>
      <a class="button primary" href="/books">"List your poems"</a>
    </div>
    return
  }
  <dl class="stats">
    <div><dt>"Offers to answer"</dt><dd>"{@to_answer.size}"</dd></div>
    <div>
      <dt>"Suggestions with editors"</dt>
      <dd>"{@items.count(item => item.stands is :suggested)}"</dd>
    </div>
    <div>
      <dt>"Poems placed"</dt>
      <dd>
        "{@desk_poems.count(it => not it.poem.schedule.promised.is_empty())} of {@desk_poems.size}"
      </dd>
    </div>
    <div><dt>"Fees agreed"</dt><dd>{money.total_text(agreed_fees(@items))}</dd></div>
  </dl>
  <section>
    <h2>"To answer"</h2>
    if @to_answer.is_empty() { <p class="empty">"Nobody is waiting for an answer."</p> }
    <ul class="list inbox">
      for item in @to_answer key (item.poem.id, item.row.editor_id) { <InboxRow item={item}/> }
    </ul>
  </section>
  <section>
    <h2>"The months before the book"</h2>
    <Calendar desk_poems={@desk_poems}/>
  </section>
}

fn agreed_fees(items: [Item]) -> List<Fee> {
  items.filter(item => item.stands is :accepted).map(item => item.row.offer.terms.fee)
}

view InboxRow(item: Item) {
  live offer = item.row.offer
  live rival_count = item.row.acceptance.rules_out.size

  <li>
    <div>
      <a class="poem-title" href="/desk/{item.poem.id}?editor={item.row.editor_id}">
        <cite>{@offer.terms.magazine}</cite>
        " wants “{item.poem.title}”"
      </a>
      <small>
        "{money.text(@offer.terms.fee)} for {wording.describe(@offer.slot())} · "
        <RelativeTime at={@offer.last_moved()} is_past={true}/>
      </small>
    </div>
    if item.stands is :ruled_out {
      has_other_month = item.poem.schedule.nearest_month_for(@offer.slot()) is not none
      <span class="badge danger">
        if has_other_month { "Needs another month" } else { "No month works" }
      </span>
    } else if @rival_count > 0 {
      <span class="badge warning">"Rules out {@rival_count.with_noun("offer", "offers")}"</span>
    } else {
      <span class="badge success">"Rules out nothing"</span>
    }
    <Icon name={icons.chevron_right} class="muted wide-only"/>
  </li>
}
