// Proofs that the catalog tells an editor nothing about other editors. Each asks the same question
// twice, and changes someone else's name and offer in between. Nothing calls these.
import server/backend { Now, User }
import server/private_rows { Private }
import ../share/negotiation { Offer }
import ./catalog
import ./state { OfferKey, State, UserName }

// Another editor's name and offer, which may be new. Their promises stay as they are, since editors
// are meant to see which months are taken.
pub data Secret { key: OfferKey, name: UserName, offer: Offer }

fn put_secret(edit db: State, secret: Secret) {
  db.names.put(secret.key.1, secret.name)
  db.offers.put(secret.key, Private(secret.key.1, secret.offer))
}

pub fn entry_keeps_secret(
  edit db: State,
  user: User,
  now: Now,
  id: Text,
  secret: Secret,
) -> ProofOnly<Bool> fails nothing {
  claim result

  if secret.key.1 == user.id { return proof_only(true) }
  before = outcome(() => catalog.entry(user, db, now, id))
  put_secret(edit db, secret)
  after = outcome(() => catalog.entry(user, db, now, id))
  proof_only(identical(before, after))
}

pub fn list_keeps_secret(edit db: State, user: User, now: Now, secret: Secret) -> ProofOnly<Bool>
    fails nothing {
  claim result

  if secret.key.1 == user.id { return proof_only(true) }
  before = outcome(() => catalog.list(user, db, now))
  put_secret(edit db, secret)
  after = outcome(() => catalog.list(user, db, now))
  proof_only(identical(before, after))
}

// A refusal could give a secret away too, so it's compared as a reply is.
type Outcome<T, E> = replied(T) | refused(E)

fn outcome<T, E>(ask: fn() -> T fails E) -> Outcome<T, E> {
  :replied(ask() catch refusal { return :refused(refusal) })
}
