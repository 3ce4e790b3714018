import server/scenarios { anonymous }
import ./account { joined, signed_in }
import ./main { play }

test "a new server has no books, and only staff may ask" with scenarios {
  play(() => {
    expect signed_in("admin").send(Server.books.list()).is_empty()
    expect joined("ann").send(Server.books.list()) fails e and e.kind is :forbidden
    expect anonymous().send(Server.books.list()) fails e and e.kind is :signed_out
  })
}
