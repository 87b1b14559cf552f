import test_tabs
import server/scenarios
import ./account { sign_in_by_form, signed_in }
import ./board
import ./helpers { away, february, march, resident, visit, volunteer }
import ./listed_pledges { Standing }
import ./main { play }
import ./people
import ./pledges
import ./residents

with scenarios

// A scene starts at 09:00 UTC, which is 23:00 the evening before in Honolulu.
test "the board's day is the neighborhood's, once a coordinator has chosen its zone"
    with test_tabs {
  play(() => {
    (grace, (_, id)) = (signed_in("admin"), resident("Edith"))
    tab = test_tabs.open_blank_tab()
    tab.set_time_zone("Pacific/Honolulu")
    tab.visit("/")
    sign_in_by_form(tab, "admin", "a-password")
    expect tab.is_visible("Monday, March 1, 2027")
    tab.click("Use Pacific/Honolulu")
    expect tab.is_visible("Sunday, February 28, 2027")

    expect grace.send(visit(id, march(1))) fails e and e.message.contains("hasn't come yet")
    grace.send(Server.pledges.make(id, february(28)))
    expect grace.send(Server.time_zone.set("Nowhere/Much")) fails e and e.kind is :invalid
  })
}

test "changes still work after a new zone has turned the date back" {
  play(() => {
    (grace, (edith, id)) = (signed_in("admin"), resident("Edith"))
    grace.send(Server.pledges.make(id, march(1)))
    helpers.pass_days(1)
    grace.send(away(march(1), march(2)))
    edith.send(Server.residents.pause(id))

    grace.send(Server.time_zone.set("Pacific/Honolulu"))
    grace.send(away(march(8), march(9)))
    change = calls.Edit.of(helpers.details_of("Edith"), helpers.details_of("Edie"))
    _ = edith.send(Server.residents.change_details(id, change))
  })
}

test "a zone that turns the date back only revives a pledge that can still be kept" {
  play(() => {
    (grace, (edith, id), (tom, tom_id)) = (signed_in("admin"), resident("Edith"), volunteer("Tom"))
    tom.send(Server.pledges.make(id, march(1)))
    helpers.pass_days(1)
    (client, change, standing) = each(
      (copy edith, Server.residents.pause(id), Standing.called_off),
      (copy tom, away(march(1), march(2)), Standing.declined),
      (copy grace, Server.people.set_disabled(tom_id, true), Standing.declined),
      (copy tom, away(march(2), march(3)), Standing.pledged),
    )

    client.send(change)
    expect grace.send(Server.board.one(id)).plans.map(row => row.standing) == [:missed]
    grace.send(Server.time_zone.set("Pacific/Honolulu"))
    expect grace.send(Server.board.one(id)).plans.map(row => row.standing) == [standing]
  })
}
