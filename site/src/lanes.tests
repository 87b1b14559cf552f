type Near = Int where 0 <= it <= 12
type Trips = List<(Near, Near)> where it.size <= 4
type Everyone = List<Trips> where it.size <= 4

test "a day is under one bar if every regular is away, and otherwise none" (everyone: Everyone) {
  regulars = everyone.map(trips => {
    away = trips.map(((one, other)) => Span { first: min(one, other), last: max(one, other) })
    Regular { id: "", name: "", has_left: false, is_stand_in: false, visited: [], away }
  })

  bars = days_all_away(regulars)
  for day in -1..=13 {
    are_all_away =
      not regulars.is_empty() and regulars.all(regular => regular.away.any(trip => trip.has(day)))
    expect bars.count(bar => bar.has(day)) == if are_all_away { 1 } else { 0 }
  }
}
