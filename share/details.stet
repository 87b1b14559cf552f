// What people type about themselves. A form shows the message that follows each `where`.

pub const max_interval = 30

// The most days in a row that a resident is happy to go without a visit.
pub type Interval = Int where 1 <= it <= max_interval, "Choose from 1 to 30 days."

pub type Name = Text
  where not it.is_blank() and it.char_count() <= 100, "Enter a name of up to 100 characters."

pub type Address = Text
  where not it.is_blank() and it.char_count() <= 200, "Enter an address of up to 200 characters."

pub type Phone = Text where it.char_count() <= 40, "Keep the phone number to 40 characters."
pub type Note = Text where it.char_count() <= 500, "Keep the note to 500 characters."

// What a resident tells the volunteers.
pub data Details {
  name: Name,
  address: Address,
  phone: Phone = "",
  note: Note = "",
  interval: Interval = 7,
}

pub data Contact { name: Name, phone: Phone = "" }
