import server/scenarios { TestClient, anonymous }
import ../share/fashion { sample_wardrobe }
import ./account { joined }
import ./main { play }

pub fn hosted_by(client: TestClient, pace: Pace = :live) -> Text {
  client.send(Server.lobby.host("Friday night", pace, sample_wardrobe()))
}

test "anyone who is signed in can host, and each game has its own code" with scenarios {
  play(() => {
    ann = joined("ann")
    (first, second) = (hosted_by(ann), hosted_by(ann))
    expect first.size == 6 and first != second
    expect hosted_by(anonymous()) fails e and e.kind is :signed_out
  })
}

test "the server refuses a bad wardrobe, even without the form" with scenarios {
  play(() => {
    ann = joined("ann")
    for (hats, is_good) in [(`["a","b"]`, true), (`["a"]`, false), (`["a","A"]`, false)] {
      wardrobe = `{"coats":["a","b"],"shoes":["a","b"],"hats":` + hats + "}"
      reply = ann.with_header("idempotency-key", "key-{hats.size}-{is_good}")
        .post("/_calls/lobby/host", `{"title":"T","pace":"live","wardrobe":` + wardrobe + "}")
      expect (reply.status() == 200) == is_good
      expect reply.contains("Enter 2 to 8 different names") != is_good
    }
  })
}
