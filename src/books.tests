import server/scenarios { anonymous }
import ./account { joined, translator }
import ./main { play }

test "a new server has no books, and only the translator may ask" with scenarios {
  play(() => {
    expect translator().send(Server.books.list()).is_empty()
    expect joined("ann").send(Server.books.list()) fails e and e.kind is :forbidden
    expect anonymous().send(Server.books.list()) fails e and e.kind is :signed_out
  })
}
