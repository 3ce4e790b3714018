// Who may see what. Offers are private rows, and the queries and mutations get them from here.
import calls
import server/backend { User }
import server/private_rows
import ../share/negotiation { Offer }
import ./roles
import ./state { Poem, State }

pub fn own_offer(db: State, user: User, poem_id: Str) -> Offer? {
  claim if result is not none { db.offers.row((poem_id, user.id))?.owner == user.id }

  stored = try db.offers.get((poem_id, user.id))
  stored.read(private_rows.read_as(user.id))
}

// A poem that's closed to new offers is still shown to the editors who have made one.
pub fn can_see(db: State, user: User, poem_id: Str, poem: Poem) -> Bool {
  poem.is_open or db.offers.has((poem_id, user.id))
}

pub fn poem(db: State, user: User, id: Str) -> Poem {
  if db.poems.get(id) is some(found) and can_see(db, user, id, found) { return found }
  fail calls.not_found("That poem isn't on offer.")
}

pub fn check_may_offer(user: User) {
  if roles.with_rank(user.role) is not :editor {
    fail calls.forbidden("Only an editor can make an offer.")
  }
}
