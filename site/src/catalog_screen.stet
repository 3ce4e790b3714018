// The poems that an editor can make an offer for.
import locale
import text_search
import ../../share/months { Month }
import ../../share/negotiation
import ../../share/schedule { Schedule }
import ../../share/slots { Slot }
import ../../share/spelling
import ../../share/wording
import ../../src/catalog { Entry, PoemCard }
import ./layout { Byline, Shell }
import ./standing { EditorBadge }

// A parameter's name is part of the address, so the switch has its old name here, for old links.
view CatalogScreen(
  edit search: Text = "",
  edit only_unpublished: Bool = false,
) at "/poems" in Shell {
  live entries = await Server.catalog.list()

  <Catalog entries={@entries} search={edit @search} only_firsts={edit @only_unpublished}/>
}

// `only_firsts` leaves out the poems that this editor couldn't print first.
view Catalog(entries: List<Entry>, edit search: Text, edit only_firsts: Bool) {
  live shown = entries.filter(entry => {
    matches(entry.poem, @search) and (not @only_firsts or last_month_to_be_first(entry) is not none)
  })

  <title>"Poems on offer"</title>
  <header>
    <hgroup>
      <h1>"Poems on offer"</h1>
      <p>"New translations from the Korean, for magazines to print before the book comes out."</p>
    </hgroup>
  </header>
  if entries.is_empty() {
    <p class="empty">"The translator hasn't listed any poems yet."</p>
    return
  }
  <div class="row filters">
    <input
      type="search"
      aria-label="Search"
      placeholder="Search by title or poet"
      value={edit @search}
    />
    <label>
      <input type="checkbox" role="switch" checked={edit @only_firsts}/>
      "Only poems I could print first"
    </label>
  </div>
  if @shown.is_empty() { <p class="empty">"No poem matches that."</p> }
  <ul class="poems">
    for entry in @shown key entry.poem.id { <PoemTile entry={entry}/> }
  </ul>
}

fn matches(poem: PoemCard, search: Str) -> Bool {
  words = "{poem.title} {poem.original_title} {poem.poet} {poem.blurb}"
  text_search.contains(
    spelling.with_straight_quotes(words),
    spelling.with_straight_quotes(search.trim()),
  )
}

view PoemTile(entry: Entry) {
  live poem = entry.poem

  <li class="card tile">
    <hgroup>
      <h2><a href="/poems/{@poem.id}">{@poem.title}</a></h2>
      <p><Byline poet={@poem.poet} original_title={@poem.original_title}/></p>
    </hgroup>
    if entry.own_offer is some(offer) {
      <EditorBadge standing={standing.of(offer.summary(), @poem.schedule)}/>
    }
    <p class="blurb">{@poem.blurb}</p>
    <YearStrip schedule={@poem.schedule}/>
    <p class="availability">{availability(entry)}</p>
    <small class="muted">
      "In " <cite>{@poem.book_title}</cite> ", {locale.date(@poem.book_date)}"
    </small>
  </li>
}

// The next twelve months, with those that no offer could have struck out.
view YearStrip(schedule: Schedule) {
  <ol class="strip" aria-label="The next twelve months">
    for month in schedule.coming_months()[..12] {
      is_free = schedule.allows(plain_slot(month))
      <li
        class.closed={not is_free}
        class.book-month={month == schedule.book.month}
        aria-label="{months.name(month)}: {if is_free { "available" } else { "unavailable" }}"
      >
        {months.abbreviation(month)}
      </li>
    }
  </ol>
}

// A printing that asks for nothing, so that only other people's rights can stand in its way.
fn plain_slot(month: Month) -> Slot { Slot { month, exclusive_months: 0, is_first: false } }

// Whether `offers.propose` would take an offer for this slot from the entry's editor.
spec fn would_be_taken(entry: Entry, slot: Slot) -> Bool {
  negotiation.may_propose(entry.own_offer, entry.poem.is_open)
    and entry.poem.schedule.has_room_for(slot)
}

// The months that this editor could ask for, soonest first. The switch and the cards only go by
// these.
fn months_to_offer(entry: Entry, is_first: Bool) -> List<Month> {
  claim every month in result {
    would_be_taken(entry, Slot { month, exclusive_months: 0, is_first })
  }

  claim every slot: Slot {
    if slot.is_first == is_first and would_be_taken(entry, slot) { result.has(slot.month) }
  }

  if negotiation.bar_to_proposing(entry.own_offer, entry.poem.is_open) is not none { return [] }
  schedule = entry.poem.schedule
  schedule.months_for(Slot { ..plain_slot(schedule.this_month), is_first })
}

fn last_month_to_be_first(entry: Entry) -> Month? { months_to_offer(entry, is_first: true).last() }

fn availability(entry: Entry) -> Text {
  match negotiation.bar_to_proposing(entry.own_offer, entry.poem.is_open) {
    some(:closed_poem) => "Closed to new offers."
    some(:limit_reached) => wording.limit_reached
    some(:own_deal) => "You have a deal for this poem."
    none if entry.poem.is_open => months_left(entry)
    none => "Closed to new offers, but you can revise yours. {months_left(entry)}"
  }
}

fn months_left(entry: Entry) -> Text {
  if last_month_to_be_first(entry) is some(month) {
    return "You could be first, up to {months.name(month)}."
  }

  match months_to_offer(entry, is_first: false).first() {
    some(month) => "Available to reprint from {months.name(month)}."
    none => "Not available in the next three years."
  }
}
