import ../../src/doors { Door }
import ./words

// What needs noticing about a resident, wherever they're listed.
pub view DoorBadges(door: Door) {
  <span class="badges">
    if door.is_paused {
      <span class="badge">"Paused"</span>
    } else {
      if door.is_overdue { <span class="badge danger">"Overdue"</span> }
      if door.unanswered_on is some(day) {
        <span class="badge danger">
          "No answer {words.short_date(day)}"
          if door.last_seen == day { ", also seen that day" }
        </span>
      }
      if door.regulars.is_empty() { <span class="badge warning">"No regular"</span> }
      if door.regulars.size == 1 { <span class="badge warning">"One visitor"</span> }
    }
  </span>
}
