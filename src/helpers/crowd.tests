// The people for scenes that need a large team.
import server/scenarios { TestClient }
import ../people
import ./accounts { invited }

// Each is as long as "Alexandra Fitzgerald", and they sort by their places.
pub fn long_name(place: Int) -> Text { "Alexandra Fitzgera{10 + place}" }

// Hal is a team head, and `ids` are his people's. `givers` are the first two, who can sign in.
pub data Crowd { hal: TestClient, givers: List<TestClient>, ids: List<Text> }

pub fn Crowd.new(size: Int = 50) -> Crowd {
  (hal, _) = invited("Hal", :head)
  givers = List.filled_by(2, place => invited(long_name(place)).0)
  for place in 2..size {
    hal.send(Server.people.invite(long_name(place), "p{place}@example.com", :member))
  }

  members = hal.send(Server.people.colleagues()).filter(it => it.name.starts_with("Alexandra"))
  Crowd { hal, givers, ids: members.map(person => copy person.id) }
}
