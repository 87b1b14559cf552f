import test_tabs { css }
import server/scenarios
import ./account { signed_in }
import ./helpers { away, february, march, pass_days, resident, volunteer }
import ./main { play }

with scenarios

test "a volunteer adds time away, changes it and removes it" with test_tabs {
  play(() => {
    tab = volunteer("Tom").0.open_tab("/away")
    tab.type("First day away", "2027-03-10")
    tab.type("Last day away", "2027-03-09")
    tab.click("Add time away")
    expect tab.is_visible("The last day can't be before the first.")
    tab.type("Last day away", "2027-03-19")
    tab.click("Add time away")
    expect tab.texts(css(".list li > div")) == ["Mar 10 – Mar 19 10 days"]

    tab.click("Change")
    tab.type(css("dialog .pair > :last-child input"), "2027-03-10")
    tab.click("Save")
    expect tab.texts(css(".list li > div")) == ["Mar 10 1 day"]
    tab.click("Remove")
    expect tab.is_visible("You have no time away coming up.")
  })
}

test "time away is listed in order, until its last day has passed" {
  play(() => {
    (tom, _) = volunteer("Tom")
    for first in [9, 1, 2] { tom.send(away(march(first), march(first + 1))) }
    pass_days(2)
    expect tom.send(Server.time_away.mine()).map(trip => trip.dates.first) == [march(2), march(9)]
  })
}

test "dates that have passed, or are over a year off, are refused" {
  play(() => {
    (tom, _) = volunteer("Tom")
    expect tom.send(away(february(1), february(28))) fails e and e.message.contains("passed")
    too_late = march(1).plus_days(366) else never
    expect tom.send(away(march(1), too_late)) fails e and e.message.contains("within a year")
  })
}

test "only volunteers have time away, and nobody changes another's" {
  play(() => {
    (edith, _) = resident("Edith")
    expect edith.send(away(march(2), march(3))) fails e and e.kind is :forbidden
    (tom, _) = volunteer("Tom")
    tom.send(away(march(2), march(3)))
    trip = copy tom.send(Server.time_away.mine())[0]
    change = Edit.of(trip.dates, Dates { first: march(5), last: march(6) })
    expect edith.send(Server.time_away.remove(Seen.of(trip))) fails e and e.kind is :forbidden
    for other in [signed_in("admin"), volunteer("Priya").0] {
      expect other.send(Server.time_away.change(trip.id, change)) fails e and e.kind is :not_found
      expect other.send(Server.time_away.remove(Seen.of(trip))) fails e and e.kind is :not_found
    }
  })
}

test "a page that's behind can't remove a trip that has since moved" {
  play(() => {
    (tom, _) = volunteer("Tom")
    tom.send(away(march(2), march(3)))
    trip = copy tom.send(Server.time_away.mine())[0]
    moved = Dates { first: march(5), last: march(6) }
    _ = tom.send(Server.time_away.change(trip.id, Edit.of(trip.dates, moved)))
    expect tom.send(Server.time_away.remove(Seen.of(trip))) fails e
      and e.code == "changed_elsewhere"
  })
}
