import server/scenarios { TestClient }
import ./account { as_adviser }
import ./families { offered }
import ./main { play }
import ./matching { confirm_as }
import ./placing
import ./roster
import ./spreads { added_spread }

pub fn occasions_in(staff: TestClient, pile: Pile) -> List<Text> {
  staff.send(Server.photos.list()).filter(photo => photo.pile == pile).map(photo => photo.occasion)
}

test "the queue reorders as photos are placed and new offers come" with scenarios {
  play(() => {
    adviser = as_adviser()
    _ = adviser.send(Server.roster.add("Elizabeth, Park, 7\nBo, Li, 6\nCy, Moss, 6\nDi, Wu, 6"))
    _ = offered("Choir", "Cy Moss")
    (chess, _) = (offered("Chess", "Liz Park, Bo"), offered("Relay", "Lizzie, Bo Li"))
    expect occasions_in(adviser, :queue) == ["Chess", "Relay", "Choir"]

    // Placing it changes nothing until its names are confirmed.
    adviser.send(Server.placing.place(chess, none, added_spread("Clubs", 2, slots: 1)))
    expect occasions_in(adviser, :queue) == ["Relay", "Choir"]
    confirm_as(adviser, chess, 0, "Elizabeth")
    confirm_as(adviser, chess, 1, "Bo")
    expect occasions_in(adviser, :queue) == ["Choir", "Relay"]

    _ = offered("Band", "Di Wu and Cy")
    expect occasions_in(adviser, :queue) == ["Band", "Choir", "Relay"]
    expect occasions_in(adviser, :placed) == ["Chess"]
  })
}
