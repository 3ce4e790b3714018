// Plays generated moves on the real server and on a desk that's kept on paper, and compares them
// after each. This covers what the proofs take for granted: sign-in, roles, the store and the wire.
import calls { Seen }
import server/scenarios { TestClient, kill, start, wait }
import ../share/fees { Amount }
import ../share/months
import ../share/negotiation { Status }
import ../share/outside { RecordInput }
import ../share/samples { month }
import ../share/slots { Slot }
import ./answers { Suggestion }
import ./catalog
import ./desk { DeskOffer }
import ./fixtures { list_the_road }
import ./helpers {
  agree, book_with_id, cancel_with, change_record, decline_all, disable, enable, input_for, joined,
  move_book, offer, offer_from, own_version, poem_with_id, publish, record, records_of,
  remove_record, signed_in, translator,
}
import ./main { play }
import ./offers
import ./people
import ./roles { Role }

type Editor = ann | bo | cy

// Months count from March 2027, and there are few, so that offers often clash.
type Ahead = Int where -2 <= it <= 12
type Span = Int where 0 <= it <= 4

// Which record to change, counting round those that there are.
type Pick = Int where 0 <= it <= 3

data Wish { ahead: Ahead, exclusive_months: Span, is_first: Bool, is_paid: Bool }

// An answer that's `by_self` comes from the offer's own editor, who may have been promoted.
type Action =
  | propose(Editor, Wish)
  | accept(Editor, by_self: Bool)
  | suggest(Editor, Ahead, by_self: Bool)
  | take_back(Editor)
  | decline(Editor)
  | decline_ruled_out
  | agree(Editor)
  | withdraw(Editor)
  | release(Editor)
  | cancel(Editor)
  | change_role(Editor)
  | disable_or_enable(Editor)
  | move_book(Ahead, Span, is_not_out: Bool)
  | publish
  | record(Wish)
  | correct(Pick, Wish, is_mistaken: Bool)
  | remove(Pick, is_mistaken: Bool)
  | next_month
  | crash

type Actions = List<Action> where it.size <= 16

// ## The desk on paper, which uses none of the app's rules

data Entry {
  wish: Wish,
  status: Status = :waiting,
  is_promoted: Bool = false,
  is_disabled: Bool = false,
}

data Clipping { wish: Wish, is_removed: Bool = false, lines: Int = 1 }

// The book is due on the 14th, and today is always earlier in its month than that.
data Paper {
  today: Int = 0,
  book: Wish,
  is_published: Bool = false,
  entries: List<Entry>,
  clippings: List<Clipping> = [],
}

fn month_at(ahead: Int) -> months.Month { month("2027-03") + ahead }

fn Wish.slot(self) -> Slot {
  Slot { month: month_at(@ahead), exclusive_months: @exclusive_months, is_first: @is_first }
}

fn Wish.crossed_out(self) -> List<Int> {
  exclusive = List.filled_by(@exclusive_months, i => @ahead + i)
  if @is_first { List.filled_by(@ahead + 3, i => i - 2) + exclusive } else { exclusive }
}

fn Wish.clashes_with(self, other: Wish) -> Bool {
  @crossed_out().has(other.ahead) or other.crossed_out().has(@ahead)
}

fn Entry.wanted(self) -> Wish? {
  match @status {
    :waiting => @wish
    :suggested(when) => Wish { ..@wish, ahead: when - month_at(0) }
    else => none
  }
}

fn Paper.printings(self) -> List<Wish> {
  @entries.filter(it => it.status is :accepted).map(it => it.wish)
    + @clippings.filter(it => not it.is_removed).map(it => it.wish)
}

fn Paper.is_clear(self, wish: Wish) -> Bool {
  not (@printings() + [@book]).any(other => wish.clashes_with(other))
}

fn Paper.fits(self, wish: Wish) -> Bool { wish.ahead >= @today and @is_clear(wish) }

fn Paper.picked(self, pick: Pick) -> Int { pick % @clippings.size }

fn Paper.without(self, pick: Pick) -> Paper {
  var rest = copy self
  rest.clippings[@picked(pick)].is_removed = true
  rest
}

fn Paper.may_free(self, pick: Pick, is_mistaken: Bool) -> Bool {
  is_mistaken or @today < @clippings[@picked(pick)].wish.ahead
}

fn Paper.rivals_of_record(self, wish: Wish) -> List<Str> {
  Editor.all
    .filter(it => @possible_wish(it) is some(theirs) and wish.clashes_with(theirs))
    .map(it => it.name)
}

fn Paper.possible_wish(self, editor: Editor) -> Wish? {
  wish = try @entries[Int(editor)].wanted()
  if @fits(wish) { wish } else { none }
}

fn Paper.rivals_of(self, editor: Editor) -> List<Text> {
  mine = @possible_wish(editor) else return []
  Editor.all
    .filter(it => it != editor and @possible_wish(it) is some(theirs) and mine.clashes_with(theirs))
    .map(it => Text(it.name))
}

fn Paper.is_ruled_out(self, editor: Editor) -> Bool {
  @of(editor).wanted() is some(wish) and not @fits(wish)
}

// How the message to a ruled-out offer ends. It may name a month that no Wish can have.
fn Paper.way_out(self, wish: Wish) -> Text {
  others = @printings() + [@book]
  for distance in 1..100 {
    for ahead in [wish.ahead - distance, wish.ahead + distance] {
      is_blocked = others.any(
        other => other.crossed_out().has(ahead)
          or (wish.is_first and other.ahead <= ahead)
          or ahead <= other.ahead < ahead + wish.exclusive_months
      )
      if @today <= ahead < @today + 36 and not is_blocked {
        return "The nearest month that works is {months.name(month_at(ahead))}."
      }
    }
  }

  "No other month works on these terms."
}

fn Paper.is_sent_while_disabled(self, action: Action) -> Bool {
  match action {
    :propose(editor, _) | :agree(editor) | :withdraw(editor) | :release(editor) =>
      @of(editor).is_disabled
    :accept(editor, by_self) | :suggest(editor, _, by_self) => by_self and @of(editor).is_disabled
    else => false
  }
}

fn Paper.allows(self, action: Action) -> Bool {
  match action {
    :accept(editor, _) | :suggest(editor, _, _) if @of(editor).is_disabled => false
    :propose(editor, wish) =>
      not @of(editor).is_promoted and @of(editor).status is not :accepted and @fits(wish)
    :accept(editor, by_self) =>
      not by_self and @of(editor).status is :waiting and @fits(@of(editor).wish)
    :suggest(editor, ahead, by_self) => not by_self
      and @of(editor).wanted() is some(wish)
      and ahead != @of(editor).wish.ahead
      and @fits(Wish { ..wish, ahead })
    :take_back(editor) => @of(editor).status is :suggested(_)
    :decline(editor) | :withdraw(editor) => @of(editor).wanted() is not none
    :agree(editor) => @of(editor).status is :suggested(_) and @possible_wish(editor) is not none
    :release(editor) => @of(editor).status is :accepted and @today < @of(editor).wish.ahead
    :cancel(editor) => @of(editor).is_disabled
      and @of(editor).status is :accepted
      and @today < @of(editor).wish.ahead
    :publish => @book.ahead < @today
    :move_book(ahead, exclusive_months, is_not_out) => (ahead == @book.ahead
        or (ahead >= @today and not @is_published and (@book.ahead >= @today or is_not_out)))
      and not @printings().any(it => it.clashes_with(Wish { ..@book, ahead, exclusive_months }))
    :record(wish) => @is_clear(wish)
    :correct(pick, _, _) | :remove(pick, _) if @clippings[@picked(pick)].is_removed => false
    :correct(pick, wish, is_mistaken) => wish.slot() == @clippings[@picked(pick)].wish.slot()
      or (@may_free(pick, is_mistaken) and @without(pick).is_clear(wish))
    :remove(pick, is_mistaken) => @may_free(pick, is_mistaken)
    :decline_ruled_out | :change_role(_) | :disable_or_enable(_) | :next_month | :crash => true
  }
}

fn Paper.of(self, editor: Editor) -> Entry { @entries[Int(editor)] }

fn Paper.write_down(edit self, action: Action) {
  match action {
    :propose(editor, wish) => @entries[Int(editor)] = Entry { wish }
    :accept(editor, _) | :agree(editor) => {
      wish = @of(editor).wanted() else panic("it's open")
      @entries[Int(editor)] = Entry { ..@of(editor), wish, status: :accepted }
    }
    :suggest(editor, ahead, _) => @entries[Int(editor)].status = :suggested(month_at(ahead))
    :take_back(editor) => @entries[Int(editor)].status = :waiting
    :decline(editor) => @entries[Int(editor)].status = :declined
    :decline_ruled_out => for editor in Editor.all.filter(it => @is_ruled_out(it)) {
      @entries[Int(editor)].status = :declined
    }
    :withdraw(editor) => @entries[Int(editor)].status = :withdrawn
    :release(editor) => @entries[Int(editor)].status = :released
    :change_role(editor) => @entries[Int(editor)].is_promoted = not @of(editor).is_promoted
    :cancel(editor) => @entries[Int(editor)].status = :cancelled
    :disable_or_enable(editor) => @entries[Int(editor)].is_disabled = not @of(editor).is_disabled
    :publish => @is_published = true
    :move_book(ahead, exclusive_months, _) => @book = Wish { ..@book, ahead, exclusive_months }
    :record(wish) => @clippings.push(Clipping { wish })
    :correct(pick, wish, _) => {
      edit clipping = @clippings[@picked(pick)]
      if wish != clipping.wish { clipping.lines += 1 }
      clipping.wish = wish
    }
    :remove(pick, _) => {
      edit clipping = @clippings[@picked(pick)]
      clipping.is_removed = true
      clipping.lines += 1
    }
    :next_month => @today += 1
    :crash => {}
  }
}

// ## The real desk

data Office { road: Text, desk: TestClient, editors: List<TestClient> }

fn Office.client(self, editor: Editor) -> TestClient { copy @editors[Int(editor)] }

fn Office.answerer(self, editor: Editor, by_self: Bool) -> TestClient {
  if by_self { @client(editor) } else { copy @desk }
}

fn Office.row(self, editor: Editor) -> DeskOffer { offer_from(@desk, @road, editor.name) }

fn Office.book_id(self) -> Text { poem_with_id(@desk, @road).details.book_id }

fn Office.perform(edit self, action: Action, paper: Paper) {
  match action {
    :propose(editor, wish) => offer(@client(editor), @road, wish.slot(), amount: wish.fee())
    :accept(editor, by_self) =>
      @answerer(editor, by_self).send(Server.answers.accept(Seen.of(@row(editor).acceptance)))
    :suggest(editor, ahead, by_self) => {
      suggestion = Suggestion { month: month_at(ahead) }
      seen = Seen.of(@row(editor).acceptance.offer)
      @answerer(editor, by_self).send(Server.answers.suggest(seen, suggestion))
    }
    :take_back(editor) =>
      @desk.send(Server.answers.take_back(Seen.of(@row(editor).acceptance.offer)))
    :decline(editor) =>
      @desk.send(Server.answers.decline(Seen.of(@row(editor).acceptance.offer), ""))
    :decline_ruled_out => decline_all(@desk, @road)
    :agree(editor) => agree(@client(editor), @road)
    :withdraw(editor) =>
      @client(editor).send(Server.offers.withdraw(own_version(@client(editor), @road)))
    :release(editor) =>
      @client(editor).send(Server.offers.release(own_version(@client(editor), @road)))
    :change_role(editor) => {
      role = if paper.of(editor).is_promoted { Role.editor } else { Role.translator }
      @desk.send(Server.people.set_role(@row(editor).editor_id, role))
    }
    :cancel(editor) => cancel_with(@desk, @road, editor.name)
    :disable_or_enable(editor) => if paper.of(editor).is_disabled {
      enable(@desk, editor.name)
      @editors[Int(editor)] = signed_in(editor.name)
    } else {
      disable(@desk, editor.name)
    }
    :publish => publish(@desk, @book_id())
    :move_book(ahead, exclusive_months, is_not_out) => {
      when = month_at(ahead)
      date = "{when / 12}-{(when % 12 + 1).zero_pad(2)}-14"
      move_book(@desk, @book_id(), date, exclusive_months: exclusive_months, is_not_out: is_not_out)
    }
    :record(wish) => {
      name = "No. {paper.clippings.size}"
      record(
        @desk,
        @road,
        name,
        wish.slot(),
        amount: wish.fee(),
        rules_out: paper.rivals_of_record(wish),
      )
    }
    :correct(pick, wish, is_mistaken) => {
      name = "No. {paper.picked(pick)}"
      change_record(
        @desk,
        @road,
        name,
        it => it = RecordInput { ..input_for(name, wish.slot()), amount: wish.fee() },
        is_mistaken: is_mistaken,
        rules_out: paper.without(pick).rivals_of_record(wish),
      )
    }
    :remove(pick, is_mistaken) =>
      remove_record(@desk, @road, "No. {paper.picked(pick)}", is_mistaken: is_mistaken)
    :next_month => {
      wait(24h * 31)
      @desk = translator()
      for editor in Editor.all {
        if not paper.of(editor).is_disabled { @editors[Int(editor)] = signed_in(editor.name) }
      }
    }
    :crash => {
      kill()
      start([])
    }
  }
}

fn Wish.fee(self) -> Amount {
  if @is_paid { 100 } else { 0 }
}

fn Office.expect_to_match(self, paper: Paper) {
  book = book_with_id(@desk, @book_id())
  expect months.of(book.details.date) == month_at(paper.book.ahead)
  expect (book.stage is :published) == paper.is_published

  saved = records_of(@desk, @road).map(it => it.record)
  expect saved.size == paper.clippings.size
  for i, clipping in paper.clippings {
    kept = saved.first_where(it => it.details.magazine == "No. {i}") else panic("it was recorded")
    expect (kept.details.slot, kept.details.fee?.amount)
      == (clipping.wish.slot(), some(clipping.wish.fee()))
    expect (kept.is_removed, kept.history.size) == (clipping.is_removed, clipping.lines)
  }

  desk_poem = @desk.send(Server.desk.poem(@road))
  rows = desk_poem.offers
  for editor in Editor.all {
    row = rows.first_where(it => it.editor_name == editor.name) else panic("each has an offer")
    entry = paper.of(editor)
    expect (row.offer.status, row.offer.terms.slot) == (entry.status, entry.wish.slot())
    expect row.offer.terms.fee.amount == entry.wish.fee()
    rivals = rows.filter(it => row.acceptance.rules_out.has(it.acceptance.offer))
    expect rivals.map(it => it.editor_name).sorted() == paper.rivals_of(editor)

    decline = desk_poem.ruled_out.declines.first_where(it => it.editor_id == row.editor_id)
    expect (decline is not none) == paper.is_ruled_out(editor)
    if decline?.message is some(message) and entry.wanted() is some(wish) {
      expect message.starts_with("That month has passed. ") == (wish.ahead < paper.today)
      expect message.ends_with(". {paper.way_out(wish)}")
    }

    if entry.is_disabled {
      expect @client(editor).send(Server.catalog.entry(@road)) fails e and e.kind is :signed_out
      continue
    }

    seen = @client(editor).send(Server.catalog.entry(@road))
    expect seen.own_offer == row.offer
    free =
      List.filled_by(13, ahead => ahead).filter(ahead => paper.fits(Wish { ..entry.wish, ahead }))
    expect seen.poem.schedule.months_for(entry.wish.slot()).filter(it => it <= month_at(12))
      == free.map(month_at)
  }
}

// Each editor begins with an offer, in a month that the book can't be in the way of.
fn play_both_ways(wishes: [Wish], actions: [Action]) {
  play(() => {
    desk = translator()
    var office = Office {
      road: list_the_road(desk),
      desk,
      editors: Editor.all.map(it => joined(it.name)),
    }

    book = Wish { ahead: 12, exclusive_months: 0, is_first: false, is_paid: false }
    var paper = Paper {
      book,
      entries: wishes.map(wish => Entry { wish: Wish { ..wish, ahead: wish.ahead.floor_mod(8) } }),
    }

    for editor in Editor.all {
      office.perform(:propose(editor, paper.of(editor).wish), paper)
    }

    office.expect_to_match(paper)

    for action in actions {
      if action is :correct(_, _, _) | :remove(_, _) and paper.clippings.is_empty() { continue }
      if paper.is_sent_while_disabled(action) {
        expect office.perform(action, paper) fails e and e.kind is :signed_out
      } else if paper.allows(action) {
        office.perform(action, paper)
        paper.write_down(action)
      } else {
        // A broken rule or a panic would be refused too, but as the server's own fault.
        expect office.perform(action, paper) fails e and e.kind is :invalid | :forbidden
      }

      office.expect_to_match(paper)
    }
  })
}

test "the server agrees with a desk on paper" (anns: Wish, bos: Wish, cys: Wish, actions: Actions)
    with scenarios {
  set_time_limit(3m)
  play_both_ways([anns, bos, cys], actions)
}

// Generated moves seldom get through a whole negotiation.
test "the server agrees with a desk on paper through deals, promotions and releases"
    with scenarios {
  wish = Wish { ahead: 3, exclusive_months: 2, is_first: true, is_paid: false }
  play_both_ways(
    [wish, Wish { ..wish, is_first: false }, Wish { ..wish, ahead: 1, is_paid: true }],
    [
      :change_role(:ann),
      :accept(:ann, by_self: true),
      :suggest(:ann, 2, by_self: true),
      :suggest(:ann, 2, by_self: false),
      :change_role(:ann),
      :suggest(:bo, 6, by_self: false),
      :agree(:ann),
      :crash,
      :accept(:cy, by_self: false),
      :move_book(7, 0, is_not_out: false),
      :agree(:bo),
      :move_book(8, 4, is_not_out: false),
      :agree(:bo),
      :move_book(7, 0, is_not_out: false),
      :next_month,
      :release(:ann),
      :accept(:cy, by_self: false),
      :release(:cy),
    ],
  )
}

test "the server agrees with a desk on paper as magazines fold and the book comes out"
    with scenarios {
  wish = Wish { ahead: 3, exclusive_months: 2, is_first: true, is_paid: false }
  play_both_ways(
    [wish, Wish { ..wish, is_first: false }, wish],
    [
      :suggest(:cy, 5, by_self: false),
      :disable_or_enable(:cy),
      :agree(:cy),
      :take_back(:cy),
      :accept(:cy, by_self: false),
      :cancel(:cy),
      :decline(:cy),
      :accept(:ann, by_self: false),
      :cancel(:ann),
      :disable_or_enable(:ann),
      :release(:ann),
      :cancel(:ann),
      :crash,
      :disable_or_enable(:ann),
      :propose(:ann, wish),
      :move_book(0, 0, is_not_out: false),
      :publish,
      :next_month,
      :move_book(1, 0, is_not_out: false),
      :move_book(1, 0, is_not_out: true),
      :next_month,
      :publish,
      :crash,
      :move_book(9, 0, is_not_out: true),
      :move_book(1, 1, is_not_out: false),
      :accept(:ann, by_self: false),
      :accept(:bo, by_self: false),
    ],
  )
}

test "the server agrees with a desk on paper as printings are recorded, corrected and removed"
    with scenarios {
  wish = Wish { ahead: 3, exclusive_months: 2, is_first: false, is_paid: false }
  play_both_ways(
    [Wish { ..wish, is_first: true }, wish, Wish { ..wish, ahead: 6 }],
    [
      :record(Wish { ..wish, ahead: -2, is_first: true }),
      :accept(:ann, by_self: false),
      :record(Wish { ..wish, ahead: -1 }),
      :record(Wish { ..wish, ahead: 1, exclusive_months: 3 }),
      :correct(1, Wish { ..wish, ahead: 1, exclusive_months: 4 }, is_mistaken: false),
      :crash,
      :next_month,
      :correct(1, Wish { ..wish, ahead: 6 }, is_mistaken: false),
      :correct(
        1,
        Wish { ..wish, ahead: 1, exclusive_months: 4, is_paid: true },
        is_mistaken: false,
      ),
      :correct(1, Wish { ..wish, ahead: 6 }, is_mistaken: true),
      :move_book(7, 0, is_not_out: false),
      :remove(0, is_mistaken: false),
      :remove(0, is_mistaken: true),
      :correct(0, wish, is_mistaken: true),
      :accept(:ann, by_self: false),
      :correct(1, Wish { ..wish, ahead: 2 }, is_mistaken: false),
      :remove(1, is_mistaken: false),
      :accept(:cy, by_self: false),
    ],
  )
}

test "the server agrees with a desk on paper as ruled-out offers are declined together"
    with scenarios {
  wish = Wish { ahead: 3, exclusive_months: 2, is_first: false, is_paid: false }
  play_both_ways(
    [Wish { ..wish, is_first: true }, wish, Wish { ..wish, ahead: 0 }],
    [
      :decline_ruled_out,
      :change_role(:bo),
      :disable_or_enable(:cy),
      :accept(:ann, by_self: false),
      :decline_ruled_out,
      :crash,
      :change_role(:bo),
      :disable_or_enable(:cy),
      :propose(:bo, Wish { ..wish, ahead: 5 }),
      :propose(:cy, Wish { ..wish, ahead: 9, exclusive_months: 3 }),
      :suggest(:bo, 7, by_self: false),
      :record(Wish { ..wish, ahead: 8, exclusive_months: 4 }),
      :decline_ruled_out,
      :release(:ann),
      :propose(:ann, Wish { ..wish, ahead: 0 }),
      :next_month,
      :decline_ruled_out,
    ],
  )
}
