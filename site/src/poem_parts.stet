// What the editor's screen for a poem and the translator's have in common.
import icons { Icon }
import locale
import ../../share/schedule { Schedule }
import ../../share/wording
import ../../src/catalog { PoemCard }
import ../../src/state { PoemName }
import ./layout { Byline }
import ./timeline { BookLine, ClosedMonths, Printing, Span, Track }

pub view PoemHeader(poem: PoemCard, former_names: List<PoemName>, back: Href, back_label: Str) {
  <title>{poem.title}</title>
  <header class="poem-header">
    <a class="back" href={back}><Icon name={icons.arrow_left}/>{back_label}</a>
    <hgroup>
      <h1>{poem.title}</h1>
      <p><Byline poet={poem.poet} original_title={poem.original_title}/></p>
    </hgroup>
    if not former_names.is_empty() {
      <p class="muted former-names">
        "Formerly {locale.list(former_names.map(it => wording.title_and_poet(it.title, it.poet)))}."
      </p>
    }
    if not poem.blurb.is_blank() { <p class="prose">{poem.blurb}</p> }
    if not poem.is_open { <span class="badge">"Closed to new offers"</span> }
  </header>
}

pub view BookTrack(span: Span, poem: PoemCard) {
  <Track class="book-track">
    view label() {
      <cite>{poem.book_title}</cite>
      <small class="muted">"The book · {locale.date(poem.book_date)}"</small>
    }
    <Backdrop span={span} schedule={poem.schedule}/>
    <BookPrinting span={span} poem={poem}/>
  </Track>
}

pub view BookPrinting(span: Span, poem: PoemCard) {
  book = poem.schedule.book

  <Printing
    span={span}
    slot={book}
    look={:book}
    description="{poem.book_title}: {wording.describe(book)}"
  />
}

// Goes behind each track: the months that are closed already, and the book's line.
pub view Backdrop(span: Span, schedule: Schedule) {
  for i, slot in schedule.promised + [schedule.book] key i {
    <ClosedMonths span={span} slot={slot}/>
  }
  <BookLine span={span} book={schedule.book}/>
}
