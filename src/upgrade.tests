// upgrade/data is the data folder that commit f569731 saved in a scene, less its spare room, and
// upgrade/replies.txt is what that version replied. Ann has a deal for "The Way", which was "The
// Road", Bo has an open offer, and Manoa has a record. "Flower" is in a published book.
import server/scenarios { wait }
import ../share/samples { reprint }
import ./acknowledgments
import ./books
import ./catalog
import ./desk
import ./helpers { accept_from, add_poem, change_poem, record, signed_in, translator }
import ./main { play_with_files }
import ./poems

const saved = embed "upgrade/data/"
const earlier_replies: Str = embed "upgrade/replies.txt"

fn play_on_earlier_data(scene: fn()) {
  paths = saved.map(((name, _)) => "data/{name}")
  play_with_files(List.filled_by(saved.size, i => (paths[i][..], saved[i].1[..])), () => {
    wait(48h)  // Every scene sends the same idempotency keys, so the saved ones have to expire.
    scene()
  })
}

test "an earlier version's data opens as it is, and gives both sides the same replies"
    with scenarios {
  play_on_earlier_data(() => {
    desk = translator()
    way = desk.send(Server.poems.list())[1]
    replies = [
      desk.post_call(Server.desk.overview()),
      desk.post_call(Server.desk.poem(way.id)),
      desk.post_call(Server.books.list()),
      desk.post_call(Server.poems.list()),
      desk.post_call(Server.acknowledgments.for_book(way.details.book_id)),
      signed_in("ann").post_call(Server.catalog.list()),
      signed_in("bo").post_call(Server.catalog.list()),
    ]
    expect replies.map(reply => reply.body) == earlier_replies.lines().map(line => Text(line))
  })
}

test "the months, names and books in an earlier version's data are still held" with scenarios {
  play_on_earlier_data(() => {
    desk = translator()
    listed = desk.send(Server.poems.list())
    (flower, way) = (listed[0], listed[1])
    expect accept_from(desk, way.id, "bo") fails e
      and e.message == "Another magazine has it exclusively for June to August 2027."
    expect record(desk, way.id, "Brick", reprint("2027-11")) fails e
      and e.message == "Manoa has it exclusively for October to November 2027."
    for (title, poet) in [("the road", "Kim Sowol"), ("Flower", "Kim Ch'un-su")] {
      expect add_poem(desk, way.details.book_id, title, poet: poet) fails e
        and e.message.contains("already listed")
    }

    expect change_poem(desk, flower.id, it => it.book_id = copy way.details.book_id) fails e
      and e.message == "This poem has already appeared in “Spring Snow”."
  })
}
