// The mail that tells one side of the other's move, or an editor that a poem has been renamed. It
// names the poem and links to it. It has no editors' names, fees or messages, since mail gets
// forwarded.
import error
import json { Json }
import smtp
import server/backend { Tx }
import server/jobs
import server/mail
import ../share/negotiation { Move }
import ../share/wording
import ./access
import ./mail_settings { Mailer }
import ./roles
import ./state { database, OfferKey, PoemName }

data News {
  reader_id: Text,
  subject: Text,
  poem_id: Text,
  editor_id: Text,
  is_cancellation: Bool = false,
}

News is Json { is_saved = true }

data NewsQueue {}

NewsQueue is jobs.Queue {
  name = "news"
  Value = News
}

// The mail is queued in the change that saves the move, so a crash can't lose one and keep the
// other.
pub fn announce(edit tx: Tx, key: OfferKey, title: Str, move: Move) {
  (poem_id, editor_id) = key
  readers: List<Text> = if move.is_translators() { [editor_id] } else { translator_ids(tx) }
  for reader_id in readers {
    NewsQueue {}.add(edit tx, reader_id, News {
      reader_id,
      subject: subject(move, title),
      poem_id,
      editor_id,
      is_cancellation: move is :cancel,
    })
  }
}

pub fn announce_renaming(edit tx: Tx, key: OfferKey, was: PoemName, name: PoemName) {
  (poem_id, editor_id) = key
  (old_name, new_name) =
    (wording.title_and_poet(was.title, was.poet), wording.title_and_poet(name.title, name.poet))
  NewsQueue {}.add(edit tx, editor_id, News {
    reader_id: editor_id,
    subject: for_subject("{old_name} is now {new_name}"),
    poem_id,
    editor_id,
  })
}

fn translator_ids(tx: Tx) -> List<Text> {
  tx.members.list().items.filter(it => roles.with_rank(it.role) is :translator).map(it => it.id)
}

// A title can hold a line break, and a subject can't. Unlike `spelling.single_spaced`, this only
// replaces ASCII's spaces and line breaks, so a title keeps a wide space.
fn for_subject(text: Str) -> Text { text.words().list().join(" ") }

fn subject(move: Move, title: Str) -> Text {
  poem = "“{for_subject(title)}”"
  match move {
    :propose(_) => "An offer for {poem}"
    :accept => "Your offer for {poem} has been accepted"
    :suggest(_) => "The translator suggests another month for {poem}"
    :take_back => "The suggested month for {poem} has been taken back"
    :decline => "Your offer for {poem} has been declined"
    :agree => "An editor has agreed to your month for {poem}"
    :withdraw => "An offer for {poem} has been withdrawn"
    :release => "An editor has released {poem}"
    :cancel => "The translator has cancelled your deal for {poem}"
  }
}

// Sends the queued mail until the server stops. account_mail logs what's wrong with the settings.
pub fn send_queued() {
  mailer = mail_settings.mailer() catch _ { return }
  site_url = mail_settings.site_url() catch _ { return }
  NewsQueue {}.run_calls(database, :one_peer, job => send(mailer, site_url, job))
}

fn send(mailer: Mailer, site_url: Href, job: jobs.Job<News>) {
  News { reader_id, subject, poem_id, editor_id, is_cancellation } = job.value

  // A mail can wait for days, so this goes by the reader's account as it is now.
  reader = database.members().get(reader_id) else return
  if not access.may_hear_of(reader, editor_id, is_cancellation) { return }
  address = smtp.Address.parse_international(reader.name)
    else fail jobs.give_up(error.other("that isn't an address"))

  link: Href = if reader_id == editor_id {
    "{site_url}/poems/{poem_id}"
  } else {
    "{site_url}/desk/{poem_id}?editor={editor_id}"
  }

  message = smtp.Mail {
    sender: smtp.Mailbox { name: "", address: mailer.sender },
    to: [smtp.Mailbox { name: "", address }],
    subject,
    text: "{subject}.\n\n{link}\n",
  }

  with mail.Transport = mailer.relay {
    jobs.require_sent(mail.try_send(job.idempotency_key, message))
  }
}
