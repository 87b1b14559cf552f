// The people whom the scenes are about. A scene starts on Monday, March 1, 2027.
import calls { ExportCall }
import test_tabs { BrowserTab, css }
import time
import server/scenarios { TestClient, kill, move_clock, start }
import ../share/days { date_of }
import ../share/details { Details }
import ./account { signed_in }
import ./door_calls
import ./people { invited }
import ./plans
import ./pledges { Request }
import ./residents
import ./time_away { Dates }

pub fn details_of(name: Str, interval: Int = 7) -> Details {
  Details { name, address: "{name}'s house", interval }
}

// Returns someone who has an account and has asked for visits, and their id.
pub fn resident(name: Str, interval: Int = 7) -> (TestClient, Text) {
  (client, id) = invited(name)
  client.send(Server.residents.ask_for_visits(details_of(name, interval)))
  (client, id)
}

pub fn volunteer(name: Str) -> (TestClient, Text) { invited(name, :volunteer) }

pub fn february(day: Int) -> time.Date { time.Date.of(2027, 2, day) else panic("no such day") }
pub fn march(day: Int) -> time.Date { time.Date.of(2027, 3, day) else panic("no such day") }
pub fn april(day: Int) -> time.Date { time.Date.of(2027, 4, day) else panic("no such day") }
pub fn may(day: Int) -> time.Date { time.Date.of(2027, 5, day) else panic("no such day") }
pub fn date(text: Str) -> time.Date { time.Date.parse(text) else panic("no such day") }

pub fn pass_days(count: Int) { move_clock(24h * count) }

pub fn restart() {
  kill()
  start([])
}

pub fn visit(resident_id: Str, date: time.Date) -> ExportCall<()> {
  Server.door_calls.log(resident_id, date, :visited, "")
}

pub fn knock(resident_id: Str, date: time.Date) -> ExportCall<()> {
  Server.door_calls.log(resident_id, date, :no_answer, "")
}

// The removal of the latest call that `reader` is shown at this door. Anyone can then send it.
pub fn remove_latest_call(reader: TestClient, resident_id: Str) -> ExportCall<()> {
  Server.door_calls.remove(reader.send(Server.door_calls.at_door(resident_id))[0].id)
}

// A send of one request.
pub fn request(resident_id: Str, volunteer_id: Str, date: time.Date) -> ExportCall<()> {
  Server.pledges.ask(resident_id, [Request { volunteer_id, date }])
}

pub fn in_march(volunteer_id: Str, days: [Int]) -> List<Request> {
  days.map(day => Request { volunteer_id, date: march(day) })
}

// A volunteer's requests and pledges, each as its day of the month and its standing: "7 asked".
pub fn rounds(visitor: TestClient) -> List<Text> {
  visitor.send(Server.plans.mine()).map(row => "{date_of(row.day).day} {row.standing.name}")
}

// The id of this volunteer's latest request or pledge for a day in March, at one door or at any.
pub fn find_id(visitor: TestClient, day: Int, door: Text? = none) -> Text? {
  listed = visitor.send(Server.plans.mine()).filter(row => door is none or row.resident_id == door)
  listed.last_where(row => row.day == march(day).day_number())?.id
}

pub fn id_on(visitor: TestClient, day: Int) -> Text {
  find_id(visitor, day) else panic("none that day")
}

pub fn move(visitor: TestClient, from: Int, to: Int) -> ExportCall<()> {
  Server.pledges.move(id_on(visitor, from), march(to))
}

pub fn away(first: time.Date, last: time.Date) -> ExportCall<()> {
  Server.time_away.add(Dates { first, last })
}

// The days in the fields of "Ask a volunteer", which all have to be in March.
pub fn days_in(tab: BrowserTab) -> List<Int> {
  List.filled_by(tab.count(css(".planned-day")), i => {
    tab.value("Day {i + 1}").strip_prefix("2027-03-")?.to_int() else panic("it isn't in March")
  })
}

pub data Trip {
  grace: TestClient,
  edith: TestClient,
  edith_id: Text,
  tom: TestClient,
  tom_id: Text,
  priya: TestClient,
  priya_id: Text,
  sam: TestClient,
  sam_id: Text,
}

// Edith's only regular is Tom, who last visited her unasked and is going away.
fn trip_with(
  interval: Int,
  last_visit: time.Date,
  leaves: time.Date,
  last_away: time.Date,
) -> Trip {
  ((edith, edith_id), (tom, tom_id)) = (resident("Edith", interval), volunteer("Tom"))
  ((priya, priya_id), (sam, sam_id)) = (volunteer("Priya"), volunteer("Sam"))
  tom.send(visit(edith_id, last_visit))
  tom.send(away(leaves, last_away))
  Trip { grace: signed_in("admin"), edith, edith_id, tom, tom_id, priya, priya_id, sam, sam_id }
}

// Edith is happy to go 3 days, so this trip needs six visits.
pub fn the_trip() -> Trip {
  trip_with(interval: 3, last_visit: march(1), leaves: march(4), last_away: march(27))
}

// Edith is happy to go 7 days, so one visit is enough for this one.
pub fn the_short_trip() -> Trip {
  trip_with(interval: 7, last_visit: february(27), leaves: march(10), last_away: march(21))
}

// On the long trip, Priya pledges March 7, and visits on the day that's given, which is then today.
pub fn trip_with_one_visit(day: Int) -> Trip {
  trip = the_trip()
  trip.priya.send(Server.pledges.make(trip.edith_id, march(7)))
  pass_days(day - 1)
  trip.priya.send(visit(trip.edith_id, march(day)))
  trip
}
