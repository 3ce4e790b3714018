// The translator's first screen: what needs an answer, and every poem's road to its book.
import icons { Icon }
import widgets/relative_time { RelativeTime }
import ../../share/fees { Fee }
import ../../share/wording
import ../../src/books
import ../../src/catalog { PoemCard }
import ../../src/desk { ListedOffer, PoemOverview }
import ./book_stage { OutQuestion }
import ./calendar { Calendar }
import ./disabled_editors { DeskShell, DisabledBadge }
import ./money
import ./rivals
import ./standing { Standing }

// An offer together with its poem.
data Item { poem: PoemCard, row: ListedOffer, stands: Standing, rival_count: Int }

fn items_of(overview: [PoemOverview]) -> List<Item> {
  overview.flat_map(it => it.offers.map(row => Item {
    poem: it.poem,
    row,
    stands: standing.of(row.offer, it.poem.schedule),
    rival_count: rivals.count_for(it, row),
  }))
}

view DeskScreen() at "/desk" in DeskShell {
  live overview = await Server.desk.overview()
  live all_books = await Server.books.list()
  live items = items_of(@overview)
  live to_answer = @items
    .filter(item => item.stands is :waiting | :ruled_out)
    .sorted_by(item => (item.row.offer.slot.month, item.row.offer.last_moved))

  <title>"Desk"</title>
  <h1>"Your desk"</h1>
  for book in @all_books if book.stage is :overdue {
    <OutQuestion book={book}><a class="button" href="/books">"Put it off in Books"</a></OutQuestion>
  }
  if @overview.is_empty() {
    <div class="empty">
      <p>"List the poems in your coming book, and then send editors this site's address."</p>
      <a class="button primary" href="/books">"List your poems"</a>
    </div>
    return
  }
  <dl class="stats">
    <div><dt>"Offers to answer"</dt><dd>"{@to_answer.size}"</dd></div>
    <div>
      <dt>"Suggestions with editors"</dt>
      <dd>"{@items.count(item => item.stands is :suggested)}"</dd>
    </div>
    <div>
      <dt>"Poems placed"</dt>
      <dd>
        "{@overview.count(it => not it.poem.schedule.promised.is_empty())} of {@overview.size}"
      </dd>
    </div>
    <div><dt>"Fees agreed"</dt><dd>{money.total_text(agreed_fees(@items, @overview))}</dd></div>
  </dl>
  <section>
    <h2>"To answer"</h2>
    if @to_answer.is_empty() { <p class="empty">"Nobody is waiting for an answer."</p> }
    <ul class="list inbox">
      for item in @to_answer key (item.poem.id, item.row.editor_id) {
        <InboxRow item={item}/>
      }
    </ul>
  </section>
  <section>
    <h2>"The months before the book"</h2>
    <Calendar overview={@overview}/>
  </section>
}

fn agreed_fees(items: [Item], overview: [PoemOverview]) -> List<Fee> {
  items.filter(item => item.stands is :accepted).map(item => item.row.offer.fee)
    + overview.flat_map(it => it.records.filter_map(row => row.fee))
}

view InboxRow(item: Item) {
  live offer = item.row.offer

  <li>
    <div>
      <a class="poem-title" href="/desk/{item.poem.id}?editor={item.row.editor_id}">
        <cite>{@offer.magazine}</cite>
        " wants “{item.poem.title}”"
      </a>
      <small>
        "{money.text(@offer.fee)} for {wording.describe(@offer.slot)} · "
        <RelativeTime at={@offer.last_moved} is_past={true}/>
      </small>
    </div>
    if disabled_editors.has(item.row.editor_id) { <DisabledBadge/> }
    if item.stands is :ruled_out {
      has_other_month = item.poem.schedule.nearest_month_for(@offer.slot) is not none
      <span class="badge danger">
        if has_other_month { "Needs another month" } else { "No month works" }
      </span>
    } else if item.rival_count > 0 {
      <span class="badge warning">"Rules out {item.rival_count.with_noun("offer", "offers")}"</span>
    } else {
      <span class="badge success">"Rules out nothing"</span>
    }
    <Icon name={icons.chevron_right} class="muted wide-only"/>
  </li>
}
