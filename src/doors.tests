import test_tabs { css }
import server/scenarios { becomes_true }
import ./account { signed_in }
import ./helpers {
  details_of, february, knock, march, pass_days, remove_latest_call, resident, visit, volunteer,
}
import ./main { play }
import ./residents
import ./people

with scenarios

test "the list shows each resident's regulars, last visit and what needs noticing" with test_tabs {
  play(() => {
    (grace, (tom, _), (priya, _)) = (signed_in("admin"), volunteer("Tom"), volunteer("Priya"))
    [ada, bea, cal, _] = ["Ada", "Bea", "Cal", "Dot"].map(
      name => grace.send(Server.residents.add(details_of(name)))
    ) else panic("there are four")

    // It will be March 4, which is 30 days after February 2, and 7 after February 25.
    tom.send(visit(ada, february(25)))
    priya.send(visit(ada, february(2)))
    tom.send(visit(bea, february(24)))
    priya.send(visit(bea, february(1)))
    priya.send(knock(bea, march(1)))
    tom.send(visit(cal, february(1)))
    pass_days(3)

    expect tom.open_tab("/residents").texts(css("tbody tr")) == [
      "Ada Ada's house Tom, Priya 7 days 7 days ago",
      "Bea Bea's house Tom 7 days 8 days ago Overdue No answer Mar 1 One visitor",
      "Cal Cal's house 7 days 31 days ago Overdue No regular",
      "Dot Dot's house 7 days not yet No regular",
    ]
  })
}

test "a resident relies on one visitor as soon as their other one leaves" with test_tabs {
  play(() => {
    ((_, id), (tom, tom_id), (priya, _)) = (resident("Edith"), volunteer("Tom"), volunteer("Priya"))
    for visitor in [tom, priya] { visitor.send(visit(id, march(1))) }
    grace = signed_in("admin")
    grace.send(Server.people.set_disabled(tom_id, true))
    tab = grace.open_tab("/")
    expect tab.is_visible("1 of 1") and tab.is_visible("Only Priya · 7 days")
  })
}

test "a last visit is found behind months of unanswered knocks" {
  play(() => {
    ((_, id), _) = (resident("Edith"), volunteer("Tom"))
    signed_in("Tom").send(visit(id, february(1)))
    for day in [2, 28] { signed_in("Tom").send(knock(id, february(day))) }

    pass_days(60)
    shown = signed_in("Tom").send(Server.doors.one(id)).door
    expect shown.last_seen == february(1).day_number() and shown.is_overdue
    expect shown.unanswered_on == february(28).day_number() and shown.regulars.is_empty()
  })
}

// ## "No answer"

test "a visit on the day of an unanswered knock leaves the warning, whichever was logged first"
    with test_tabs {
  play(() => {
    ((_, id), (tom, _), (priya, _)) = (resident("Edith"), volunteer("Tom"), volunteer("Priya"))
    var logs = [(priya, knock(id, february(28))), (copy tom, visit(id, february(28)))]
    if each(false, true) { logs.reverse() }
    for (client, call) in logs { client.send(call) }

    tab = signed_in("admin").open_tab("/")
    warning = "Edith Last seen yesterday. Happy to go 7 days. No answer Feb 28, also seen that day One visitor Ask a volunteer"
    expect tab.texts(css(".worrying li")) == [warning]
    door = tom.send(Server.doors.one(id)).door
    expect door.last_seen == february(28).day_number() and not door.is_overdue
    expect door.regulars.map(regular => copy regular.name) == ["Tom"]

    tom.send(visit(id, march(1)))
    expect becomes_true(5s, () => not tab.is_visible("Worth checking on today"))
    tom.send(remove_latest_call(tom, id))
    expect becomes_true(5s, () => tab.texts(css(".worrying li")) == [warning])
  })
}
