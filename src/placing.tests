import tasks
import server/scenarios { TestClient, kill, start }
import ./account { as_adviser }
import ./families { offered }
import ./main { play }
import ./people { invited }
import ./spreads { added_spread }

fn filled(staff: TestClient) -> List<Int> {
  staff.send(Server.spreads.list()).map(spread => spread.filled)
}

test "of four editors who reach for the last slot at once, exactly one gets it" with scenarios {
  play(() => {
    simulate(only: [], () => {
      adviser = as_adviser()
      (spread, other) = (added_spread("Field day", 2, slots: 2), added_spread("Clubs", 4, slots: 4))
      adviser.send(Server.placing.place(offered("Relay", "Bo"), none, spread))
      editors = ["a", "b", "c", "d"].map(name => invited(name).0)
      codes = editors.map(_ => offered("Tug of war", "Cy"))
      replies =
        tasks.map_index(4, i => editors[i].post_call(Server.placing.place(codes[i], none, spread)))
      expect replies.count(reply => reply.status() == 200) == 1
      expect replies.count(reply => reply.contains("this photo stays in the queue")) == 3

      // Placing a photo from the queue works only if it's still there.
      for i, reply in replies {
        if reply.status() != 200 { adviser.send(Server.placing.place(codes[i], none, other)) }
      }

      expect filled(adviser) == [2, 3]
    })
  })
}

test "a photo moves between spreads, but not from a screen that's out of date" with scenarios {
  play(() => {
    (adviser, code) = (as_adviser(), offered("Relay", "Bo"))
    (first, second) = (added_spread("Field day", 2, slots: 1), added_spread("Clubs", 4, slots: 1))
    adviser.send(Server.placing.place(code, none, first))
    expect adviser.send(Server.placing.place(code, none, second)) fails e
      and e.message == "Someone else has just moved that photo. It's on “Field day”."
    expect adviser.send(Server.placing.restore(code)) fails e and e.kind is :invalid
    adviser.send(Server.placing.place(code, first, second))
    expect filled(adviser) == [0, 1]
    expect adviser.send(Server.placing.place("XX-000", none, first)) fails e
      and e.kind is :not_found
  })
}

test "a photo is placed once, even if the call is sent again after a crash" with scenarios {
  play(() => {
    (adviser, spread) = (as_adviser(), added_spread("Field day", 2, slots: 1))
    same_call = adviser.with_header("idempotency-key", "k1")
    placing = Server.placing.place(offered("Relay", "Bo"), none, spread)
    _ = simulate(() => same_call.post_call(placing))
    kill()
    start([])
    same_call.send(placing)
    expect filled(adviser) == [1]
  })
}
