// What the saved rows say, in plain terms and with no index or shortcut. Only claims use these, so
// that the code that gathers rows is judged by something other than itself.
part of state

pub spec fn inside<T>(row: Private<T>) -> T? { row.read(private_rows.read_as(row.owner)) }

pub spec fn State.resident(self, id: Str) -> Resident? { inside(try @residents.row(id)) }

// The time away that's saved under this id, if it's this volunteer's.
pub spec fn State.trip(self, volunteer_id: Str, id: Str) -> Span? {
  row = try @time_away.row(id)
  if row.owner == volunteer_id { inside(row)?.span } else { none }
}
