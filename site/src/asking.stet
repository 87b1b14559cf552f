// What "Ask a volunteer" was opened for, and what follows from that on the board as it is now.
import ../../share/cover { Need }
import ../../share/days { Day, Span }
import ../../src/board { Forecast }
import ../../src/listed_pledges { ListedPledge }

// A card asks for its whole stretch. The other buttons start with today alone.
pub type Aim = stretch(Span) | today_alone

// A screen keeps this, and not a card, so that the choices outlast a card that changes or goes.
pub data Asking { resident_id: Text, aim: Aim }

// All that the dialog knows before the coordinator has chosen anything.
pub data Brief {
  first_days: List<Day>,      // what the form starts with
  suggested: List<Day> = [],  // the plan's days, which the coordinator can go back to
  is_cut_short: Bool = false,
  asked: List<ListedPledge>,  // the requests that are already waiting for an answer
  needs: List<Need>,
  must_meet_all: Bool,  // or else only the needs that a chosen day falls in
}

pub fn Brief.new(aim: Aim, forecast: Forecast, today: Day) -> Brief {
  interval = forecast.door.details.interval
  needs = forecast.stretches.map(stretch => Need { stretch, interval, today })
  asked = forecast.plans.filter(pledge => pledge.standing is :asked)
  match aim {
    :stretch(stretch) => brief_for_stretch(stretch, needs, asked)
    :today_alone => Brief { first_days: [today], asked, needs, must_meet_all: false }
  }
}

fn brief_for_stretch(stretch: Span, all_needs: [Need], all_asked: [ListedPledge]) -> Brief {
  // Since the dialog was opened, a pledge may have split the stretch, or a trip made it longer.
  needs = all_needs.filter(need => stretch.overlap(need.stretch) is not none)
  asked_days = all_asked.map(pledge => pledge.day)
  plans = needs.map(need => need.plan(asked_days))
  suggested = plans.flat_map(plan => copy plan.days)
  Brief {
    first_days: copy suggested,
    suggested,
    is_cut_short: plans.any(plan => plan.is_cut_short),
    asked: all_asked.filter(pledge => needs.any(need => need.stretch.has(pledge.day))),
    needs,
    must_meet_all: true,
  }
}

// The needs by which these days are judged to be enough or not.
pub fn Brief.needs_for(self, chosen: [Day]) -> List<Need> {
  @needs.filter(need => @must_meet_all or chosen.any(day => need.stretch.has(day)))
}
