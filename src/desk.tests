// The size of what the desk is sent. The scenes in screens/ read back what it shows.
import server/scenarios { TestClient }
import ../share/samples { reprint }
import ./fixtures { list_the_road }
import ./helpers { joined, offer, own_version, proposal, translator }
import ./main { play }
import ./offers

type Revisions = Int where 1 <= it <= 4
type MessageSize = Int where 0 <= it <= 1_000

data Bidder { revisions: Revisions, message_size: MessageSize, is_first: Bool }

type Bidders = List<Bidder> where it.size <= 6

fn overview_bytes(desk: TestClient) -> Int { desk.post_call(Server.desk.overview()).body.size }

// The overview has every poem, so whatever it sends for an offer is multiplied many times.
test "an offer adds one short row to the overview, whatever its history and its rivals" (
  bidders: Bidders,
) with scenarios {
  set_time_limit(3m)
  play(() => {
    desk = translator()
    road = list_the_road(desk)
    with_no_offers = overview_bytes(desk)
    offer(joined("ann"), road, reprint("2027-06"))
    plain_row = overview_bytes(desk) - with_no_offers + 1  // with a comma
    for i, bidder in bidders {
      editor = joined("ed{i}")
      sent = offers.Proposal {
        ..proposal(reprint("2027-06")),
        is_first: bidder.is_first,
        message: "x".repeat(bidder.message_size),
      }

      for _ in 0..bidder.revisions {
        editor.send(Server.offers.propose(own_version(editor, road), sent))
      }
    }

    expect desk.send(Server.desk.overview())[0].offers.size == bidders.size + 1
    expect overview_bytes(desk) - with_no_offers <= plain_row * (bidders.size + 1)
  })
}
