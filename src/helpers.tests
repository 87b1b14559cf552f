// The people whom the scenes are about. A scene starts on Monday, March 1, 2027.
import server/scenarios { TestClient }
import ../share/details { Details }
import ./people { invited }
import ./residents

pub fn details_of(name: Str, interval: Int = 7) -> Details {
  Details { name, address: "{name}'s house", interval }
}

// Returns someone who has an account and has asked for visits, and their id.
pub fn resident(name: Str, interval: Int = 7) -> (TestClient, Text) {
  (client, id) = invited(name)
  client.send(Server.residents.ask_for_visits(details_of(name, interval)))
  (client, id)
}

pub fn volunteer(name: Str) -> (TestClient, Text) { invited(name, :volunteer) }
