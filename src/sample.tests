import server/scenarios { TestClient }
import ./account { as_adviser }
import ./main { play }
import ./photos { occasions_in }
import ./roster

// Returns the adviser, who has loaded the sample.
pub fn with_sample() -> TestClient {
  adviser = as_adviser()
  adviser.send(Server.sample.load())
  adviser
}

test "the sample is loaded once, and leaves work to do" with scenarios {
  play(() => {
    adviser = with_sample()
    everyone = adviser.send(Server.roster.list())
    expect everyone.size == 60 and everyone.count(student => student.count == 0) == 30
    expect occasions_in(adviser, :placed).size == 14 and occasions_in(adviser, :queue).size == 24
    expect with_sample() fails e and e.kind is :invalid
  })
}
