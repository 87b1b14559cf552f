import test_tabs { BrowserTab, css }
import server/scenarios { becomes_true }
import ./account { signed_in }
import ./helpers {
  Trip, april, away, days_in, february, id_on, knock, march, may, pass_days, request, resident,
  restart, the_short_trip, the_trip, trip_with_one_visit, visit, volunteer,
}
import ./main { play }
import ./people
import ./pledges
import ./residents

with scenarios

fn gaps_in(tab: BrowserTab) -> List<Text> { tab.texts(css(".gap .when")) }

data Warnings { gaps: List<Text> = [], thin: List<Text> = [] }

// Both kinds of card, as a coordinator reads them on the board.
fn shown_warnings() -> Warnings {
  tab = signed_in("admin").open_tab("/")
  shown = Warnings { gaps: gaps_in(tab), thin: tab.texts(css(".thin .when")) }
  expect shown.gaps.is_empty() == tab.is_visible("There are no gaps ahead.")
  expect shown.thin.is_empty() != tab.is_visible("Cover is thin")
  tab.close()
  shown
}

const whole_trip = "Mar 10 – Mar 21 · 12 days unseen"

test "a gap stays until a pledge breaks it up enough, and returns if that's taken back"
    with test_tabs {
  play(() => {
    Trip { grace, edith_id, priya, priya_id, .. } = the_short_trip()
    grace.send(request(edith_id, priya_id, march(16)))
    expect shown_warnings().gaps == [whole_trip]

    priya.send(Server.pledges.make(edith_id, march(13)))
    expect shown_warnings().gaps == ["Mar 14 – Mar 21 · 8 days unseen"]

    asked = id_on(priya, 16)
    priya.send(Server.pledges.accept(asked))
    restart()
    expect shown_warnings().gaps.is_empty()

    priya.send(Server.pledges.back_out(asked))
    priya.send(away(march(13), march(13)))
    expect shown_warnings().gaps == [whole_trip]
  })
}

test "a pledge that isn't kept opens the whole gap again, until a visit is logged" with test_tabs {
  play(() => {
    Trip { edith_id, priya, .. } = the_short_trip()
    priya.send(Server.pledges.make(edith_id, march(15)))
    pass_days(14)
    expect shown_warnings().gaps.is_empty()
    pass_days(1)
    expect shown_warnings().gaps == [whole_trip]
    priya.send(knock(edith_id, march(16)))
    expect shown_warnings().gaps == [whole_trip]
    priya.send(visit(edith_id, march(16)))
    expect shown_warnings().gaps.is_empty()
  })
}

test "a resident stays flagged once their only regular has been gone for a month" with test_tabs {
  play(() => {
    the_short_trip().tom.send(away(march(22), march(31)))
    pass_days(28)
    expect shown_warnings().gaps == ["Mar 10 – Mar 31 · 22 days unseen"]
    pass_days(1)
    expect shown_warnings().gaps == ["From Feb 28 onward"]
  })
}

test "nobody counts on a volunteer who has left, or on their pledges" with test_tabs {
  play(() => {
    Trip { grace, edith_id, tom, tom_id, .. } = the_short_trip()
    tom.send(Server.pledges.make(edith_id, march(5)))
    grace.send(
      each(Server.people.set_disabled(tom_id, true), Server.people.set_role(tom_id, :resident))
    )
    tab = grace.open_tab("/")
    expect tab.texts(css(".gap :is(p, small)")) == [
      "From Mar 1 onward",
      "Tom, the only regular, has stopped volunteering. Happy to go 7 days.",
      "Can't make it Tom, Mar 5",
    ]
  })
}

test "a resident who also volunteers can't close their own gap" with test_tabs {
  play(() => {
    Trip { grace, edith, edith_id, .. } = the_short_trip()
    grace.send(Server.people.set_role(edith_id, :volunteer))
    (client, attempt, opening) = each(
      (copy edith, visit(edith_id, march(1)), ""),
      (copy edith, Server.pledges.make(edith_id, march(15)), ""),
      (copy grace, request(edith_id, edith_id, march(15)), "Nobody was asked. Edith, March 15: "),
    )

    reply = client.post_call(attempt)
    expect shown_warnings().gaps == [whole_trip]
    expect reply.text_at("message") == "{opening}Nobody can be their own visitor."
  })
}

test "a resident who also volunteers isn't offered as their own visitor" with test_tabs {
  play(() => {
    Trip { grace, edith, edith_id, .. } = the_short_trip()
    grace.send(Server.people.set_role(edith_id, :volunteer))
    tab = grace.open_tab("/")
    tab.click("Ask a volunteer")
    expect tab.texts(css(".choices label > span")) == ["Coordinator", "Priya", "Sam", "Tom"]

    hers = edith.open_tab("/residents/{edith_id}")
    expect hers.texts(css("main > header button")).is_empty()
    hers.visit("/residents/{resident("Walter").1}")
    expect hers.texts(css("main > header button")) == ["Pledge a visit", "Log a call"]
  })
}

test "an open board follows a resident's pause" with test_tabs {
  play(() => {
    Trip { grace, edith, edith_id, .. } = the_short_trip()
    tab = grace.open_tab("/")
    edith.send(Server.residents.pause(edith_id))
    expect becomes_true(5s, () => gaps_in(tab).is_empty())
    edith.send(Server.residents.resume(edith_id))
    expect becomes_true(5s, () => gaps_in(tab) == [whole_trip])
  })
}

test "the board's totals and lists add up" with test_tabs {
  play(() => {
    Trip { grace, edith_id, tom, priya, priya_id, .. } = the_short_trip()
    ((_, ada), (bea, bea_id), (_, cal)) = (resident("Ada", 2), resident("Bea"), resident("Cal", 30))
    for id in [copy ada, copy bea_id, cal] { tom.send(visit(id, february(20))) }
    priya.send(visit(ada, february(26)))
    priya.send(away(march(19), march(25)))
    bea.send(Server.residents.pause(bea_id))
    _ = resident("Dot")
    for day in [2, 3] { priya.send(Server.pledges.make(ada, march(day))) }
    grace.send(request(edith_id, priya_id, march(15)))

    tab = grace.open_tab("/")
    expect tab.texts(css(".stats dd")) == ["3", "0", "2 of 4", "1", "2"]
    expect tab.texts(css(".gap h3")) == ["Dot", "Edith", "Ada"]
    expect tab.texts(css(".gap .end")) == ["Under way", "in 9 days", "in 18 days"]
    expect gaps_in(tab) == ["From Mar 1 onward", whole_trip, "Mar 19 – Mar 21 · 3 days unseen"]
    expect tab.texts(css(".who a")) == ["Dot", "Edith", "Ada", "Cal"]
    expect tab.is_visible("Priya and Tom are away at once. Happy to go 2 days.")
    expect tab.texts(css(".worrying li"))
      == ["Ada Last seen 3 days ago. Happy to go 2 days. Overdue Ask a volunteer"]
  })
}

test "an unanswered knock is worth checking on, until a later day's visit" with test_tabs {
  play(() => {
    Trip { grace, edith_id, priya, .. } = the_short_trip()
    priya.send(knock(edith_id, march(1)))
    tab = grace.open_tab("/")
    expect tab.texts(css(".worrying .badges")) == ["No answer Mar 1 One visitor"]
    priya.send(visit(edith_id, march(1)))
    expect becomes_true(5s, () => {
      tab.texts(css(".worrying .badges")) == ["No answer Mar 1, also seen that day"]
    })

    pass_days(1)
    priya.send(visit(edith_id, march(2)))
    expect becomes_true(5s, () => not tab.is_visible("Worth checking on today"))
  })
}

test "only a coordinator sees the board" {
  play(() => {
    Trip { edith, tom, .. } = the_short_trip()
    for other in [edith, tom] {
      expect other.send(Server.board.get()) fails e and e.kind is :forbidden
    }
  })
}

test "a coordinator asks for the suggested day, and the gap closes when it's pledged"
    with test_tabs {
  play(() => {
    Trip { grace, edith_id, priya, .. } = the_short_trip()
    grace.send(Server.pledges.make(edith_id, march(2)))
    tab = grace.open_tab("/")
    tab.click("Ask a volunteer")
    expect days_in(tab) == [15]
    expect tab.texts(css(".choices label"))
      == ["Priya 0 pledges", "Sam 0 pledges", "Coordinator 1 pledge", "Tom Away that day"]
    tab.type("Day 1", "2027-03-18")
    expect tab.is_visible("These days wouldn't be enough.")
    tab.type("Day 1", "2027-03-17")
    expect tab.is_visible("These days would be enough, once they're pledged.")
    tab.click(css(".choices label", showing: "Priya"))
    tab.click("Ask")
    expect gaps_in(tab) == [whole_trip]
      and tab.texts(css(".gap > small")) == ["Asked Priya, Mar 17"]

    priya.open_tab("/").click("Yes, I'll visit")
    expect becomes_true(5s, () => gaps_in(tab).is_empty())
  })
}

// ## Thin cover

const rest_of_trip = "Mar 8 – Mar 27 · 20 days uncovered"

test "once a stand-in has been, the rest of a trip is thin cover until the resident pauses"
    with test_tabs {
  play(() => {
    Trip { grace, edith, edith_id, .. } = trip_with_one_visit(7)
    tab = grace.open_tab(each("/", "/residents/{edith_id}"))
    expect tab.is_visible("There are no gaps ahead.")
    expect tab.texts(css(".thin p"))
      == [rest_of_trip, "Last visited Mar 7. Priya is a stand-in. Happy to go 3 days."]
    expect tab.attribute(css(".lane .is-thin"), "data-tip") == "Thin cover: Mar 8 – Mar 27"
    tab.close()

    pass_days(18)
    expect shown_warnings() == Warnings { thin: [rest_of_trip] }
    expect signed_in("admin").send(Server.board.one(edith_id)).door.is_overdue
    signed_in("Edith").send(Server.residents.pause(edith_id))
    expect shown_warnings() == Warnings {}
  })
}

test "a visit two days after a pledge is a stand-in's, and one three days after isn't"
    with test_tabs {
  play(() => {
    day = each(9, 10)
    _ = trip_with_one_visit(day)
    expect shown_warnings()
      == Warnings { thin: if day == 9 { ["Mar 10 – Mar 27 · 18 days uncovered"] } else { [] } }
  })
}

test "a gap within a longer stretch has a card of each kind" with test_tabs {
  play(() => {
    Trip { grace, priya, .. } = trip_with_one_visit(7)
    priya.send(away(march(15), march(20)))
    expect shown_warnings()
      == Warnings { gaps: ["Mar 15 – Mar 20 · 6 days unseen"], thin: [rest_of_trip] }
    expect grace.open_tab("/").texts(css(".stats dd"))[..2] == ["1", "1"]
  })
}

test "days that have passed count toward thin cover, though the regular was home" with test_tabs {
  play(() => {
    ((_, id), (tom, _)) = (resident("Walter"), volunteer("Tom"))
    tom.send(visit(id, february(23)))
    (first, last) = each((1, 7), (2, 7), (1, 10))
    tom.send(away(march(first), march(last)))
    if first == 2 {
      expect shown_warnings() == Warnings {}
      pass_days(1)
    }

    expect shown_warnings()
      == if last == 7 {
        Warnings { thin: ["Feb 24 – Mar 7 · 12 days uncovered"] }
      } else {
        Warnings { gaps: ["Mar 1 – Mar 10 · 10 days unseen"] }
      }
  })
}

test "cover is thin with no end if every regular is a stand-in" with test_tabs {
  play(() => {
    ((_, id), (priya, _), (sam, sam_id)) = (resident("Edith"), volunteer("Priya"), volunteer("Sam"))
    grace = signed_in("admin")
    priya.send(Server.pledges.make(id, march(1)))
    grace.send(request(id, sam_id, march(1)))
    for visitor in [sam, priya] { visitor.send(visit(id, march(1))) }
    grace.send(Server.people.set_disabled(sam_id, true))
    expect grace.open_tab("/").texts(css(".cards p")) == [
      "From Mar 2 onward",
      "Last visited Mar 1. Priya and Sam (no longer a volunteer) are stand-ins. Happy to go 7 days.",
    ]
  })
}

test "a pledge that was taken back 32 days ago still makes a stand-in, at that door alone" {
  play(() => {
    ((_, edith), (_, walter), (priya, _)) =
      (resident("Edith"), resident("Walter"), volunteer("Priya"))
    priya.send(Server.pledges.make(edith, march(1)))
    priya.send(Server.pledges.back_out(id_on(priya, 1)))
    pass_days(2)
    for id in [copy edith, copy walter] { priya.send(visit(id, march(3))) }
    pass_days(30)
    grace = signed_in("admin")
    expect grace.send(Server.board.one(edith)).regulars.map(it => it.is_stand_in) == [true]
    expect grace.send(Server.board.one(walter)).regulars.map(it => it.is_stand_in) == [false]
  })
}

// ## Folding

test "a gap that begins more than 60 days ahead is folded, and still counted" with test_tabs {
  play(() => {
    ((_, ada), (_, bea), (_, cal)) = (resident("Ada"), resident("Bea"), resident("Cal"))
    ((tom, _), (priya, _), (sam, _)) = (volunteer("Tom"), volunteer("Priya"), volunteer("Sam"))
    _ = resident("Mei")
    tom.send(visit(ada, march(1)))
    tom.send(away(april(30), may(20)))
    priya.send(visit(bea, march(1)))
    priya.send(away(may(1), may(20)))
    sam.send(visit(cal, february(15)))

    tab = signed_in("admin").open_tab("/")
    expect tab.texts(css("main h2"))
      == ["Worth checking on today", "Gaps to cover", "The weeks ahead"]
    expect tab.texts(css(".worrying .name")) == ["Cal"]
    expect tab.texts(css(".stats dd"))[..2] == ["3", "0"]
    expect tab.texts(css(".cards h3")) == ["Mei", "Ada"]
    tab.click("Show 1 later gap")
    expect tab.texts(css(".cards h3")) == ["Mei", "Ada", "Bea"]
    tab.click("Hide 1 later gap")
    expect tab.texts(css(".cards h3")) == ["Mei", "Ada"]

    tab.visit("/residents/{bea}")
    expect gaps_in(tab) == ["May 1 – May 20 · 20 days unseen"]
  })
}

test "thin cover is folded in the same way" with test_tabs {
  play(() => {
    Trip { grace, tom, .. } = trip_with_one_visit(7)
    for first in [7, 20] { tom.send(away(may(first), may(first + 5))) }
    tab = grace.open_tab("/")
    expect tab.texts(css(".stats dd"))[..2] == ["0", "3"]
    expect tab.texts(css(".thin .when")) == [rest_of_trip]
    tab.click("Show 2 later stretches")
    expect tab.texts(css(".thin .end")) == ["tomorrow", "in 61 days", "in 74 days"]
  })
}

// ## The timeline
// Its first column is Monday, February 22, so March N is in column N + 7.

// The columns of the mark in this lane that has this tip.
fn columns(tab: BrowserTab, lane: Str, tip: Str) -> Text {
  style = tab.attribute(css(".lane[aria-label='{lane}'] [data-tip='{tip}']"), "style") else ""
  style.replace("grid-column:", "").replace(";", "").trim()
}

test "the timeline puts visits, time away, pledges and gaps on their days" with test_tabs {
  play(() => {
    Trip { grace, edith_id, priya, priya_id, .. } = the_short_trip()
    priya.send(Server.pledges.make(edith_id, march(11)))
    grace.send(request(edith_id, priya_id, march(17)))
    tab = grace.open_tab("/")
    expect tab.texts(css(".day.today")) == ["Mon, Mar 1 1"]
    expect tab.attribute(css(".now"), "style") == "grid-column: 8;"
    expect tab.texts(css(".who small")) == ["Only Tom · 7 days"]
    expect tab.count(css(".lane .mark")) == 5 and tab.texts(css(".lane .is-gap")) == ["10 days"]
    expect columns(tab, "Edith", "Tom visited: Feb 27") == "6 / span 1"
    expect columns(tab, "Edith", "Every regular is away: Mar 10 – Mar 21") == "17 / span 12"
    expect columns(tab, "Edith", "Priya has pledged: Mar 11") == "18 / span 1"
    expect columns(tab, "Edith", "Gap: Mar 12 – Mar 21") == "19 / span 10"
    expect columns(tab, "Edith", "Priya was asked: Mar 17") == "24 / span 1"

    tab.click("By volunteer")
    expect tab.texts(css(".lane[aria-label] .who")) == [
      "Coordinator Nobody's only visitor",
      "Priya Nobody's only visitor",
      "Sam Nobody's only visitor",
      "Tom Only visitor to Edith",
    ]
    expect columns(tab, "Tom", "Tom is away: Mar 10 – Mar 21") == "17 / span 12"
  })
}

test "an Asked dot is on its day, and covers no bar's label nor another dot" with test_tabs {
  play(() => {
    Trip { grace, edith_id, priya_id, sam, .. } = the_trip()
    for day in [2, 5] { grace.send(request(edith_id, priya_id, march(day))) }
    sam.send(Server.pledges.make(edith_id, march(2)))
    tab = grace.open_tab(each("/", "/residents/{edith_id}"))
    tab.resize(each(360, 1280), 900)
    expect tab.texts(css(".lane .is-gap")) == ["24 days"]
    expect columns(tab, "Edith", "Priya was asked: Mar 5") == "12 / span 1"

    lane = tab.bounding_box(css(".lane[aria-label='Edith']"))
    others = tab.bounding_boxes(css(".lane .mark:not(.is-asked)"))
    dots = tab.bounding_boxes(css(".lane .is-asked"))
    expect dots.size == 2
    for dot in dots {
      expect not others.any(other => other.overlaps(dot))
      expect lane.y <= dot.y and dot.y + dot.height <= lane.y + lane.height
    }
  })
}

test "a resident's timeline shows where their regulars' trips overlap" with test_tabs {
  play(() => {
    Trip { grace, edith_id, priya, .. } = the_short_trip()
    priya.send(visit(edith_id, march(1)))
    priya.send(away(march(19), march(25)))
    tab = grace.open_tab("/residents/{edith_id}")
    expect columns(tab, "Edith", "Every regular is away: Mar 19 – Mar 21") == "26 / span 3"
    expect gaps_in(tab).is_empty()

    tab.click("Later weeks")  // The first column is now March 22.
    expect columns(tab, "Priya", "Priya is away: Mar 19 – Mar 25") == "1 / span 4"
    expect tab.count(css(".lane .mark")) == 1
  })
}

test "trips that overlap are drawn as one bar" with test_tabs {
  play(() => {
    (_, id) = resident("Edith")
    for name in ["Tom", "Priya", "Sam"] {
      (visitor, _) = volunteer(name)
      visitor.send(visit(id, march(1)))
      for last in [8, 9, 10] { visitor.send(away(march(5), march(last))) }
    }

    tab = signed_in("admin").open_tab("/")
    expect tab.count(css(".lane .is-away")) == 1
    expect tab.attribute(css(".lane .is-away"), "data-tip")
      == "Every regular is away: Mar 5 – Mar 10"
  })
}

test "a coordinator calls off a pledge, and its gap returns" with test_tabs {
  play(() => {
    Trip { grace, edith_id, priya, .. } = the_short_trip()
    hers = priya.open_tab("/residents/{edith_id}")
    hers.click("Pledge a visit")
    hers.type("Day", "2027-03-15")
    hers.click("Pledge")

    tab = grace.open_tab("/residents/{edith_id}")
    expect gaps_in(tab).is_empty()
    tab.click("Call off")
    tab.click("Call it off")
    expect gaps_in(tab) == [whole_trip]
    expect tab.texts(css(".pledges li")) == ["Priya Called off Mon, Mar 15"]
  })
}
