// What the server saves, and the rules that it follows. Rows are held in memory, and each change is
// synced to a log on disk before the reply is sent.
import time
import server/members
import server/saved_state
import server/store
import ../share/slots { ExclusiveMonths }
import ./roles { Role }

// A form shows the message that follows each `where`.
pub type UserName = Text
  where not it.is_blank() and it.char_count() <= 100, "Enter a name of up to 100 characters."

pub type Title = Text
  where not it.is_blank() and it.char_count() <= 200, "Enter a title of up to 200 characters."

pub data Book { title: Title, date: time.Date, exclusive_months: ExclusiveMonths = 0 }

pub type State {
  pub names: store.Table<Text, UserName> = store.Table(),  // by user id
  pub books: store.Table<Text, Book> = store.Table(),      // by id
}

pub State is store.Tables

pub const database = saved_state.Database<State>.new()

// Users sign in with an email address that they've shown is theirs. Their session is in a cookie.
pub const store_options: saved_state.Options = saved_state.Options {
  members: members.Options {
    token_transport: :cookie,
    names: :confirmed_emails,
    top_role: Role.translator.rank(),  // so that a translator who leaves can be removed by another
  },
}

pub State is saved_state.Stored {
  keeps_members = true
  keeps_jobs = true
  staff_role = Role.translator.rank()  // The lowest rank for an export that takes `Staff`.

  // This runs after every change, whichever mutation, job or sign-up made it. If a rule is broken,
  // nothing is saved. state.tests breaks each rule on purpose.
  fn rules(before: State, after: State, edit tx: saved_state.Tx) {
    State { names, books } = after
    is_translator = tx.role >= Role.translator.rank()

    only_own_name = names.all_changes(before.names, (member_id, _, _) => member_id == tx.user_id)
    tx.guard_rule("only the translator can set someone else's name", only_own_name or is_translator)

    books_untouched = books.all_changes(before.books, (_, _, _) => false)
    kept_books =
      tx.keeps_rule("only the translator can change a book", books_untouched or is_translator)
    proved require kept_books
  }
}
