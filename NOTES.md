# Notes

## Open questions
None.

## Rules that must always hold

### Who may see and do what
- Someone who isn't signed in sees nothing about anyone.
- Anyone may join, and starts as a **resident**. Residents see only their own details, visits and pledged visits.
- Only a coordinator makes someone a **volunteer**. Volunteers see each resident's details, and who called there and when. They log their own calls, enter their own time away, and make and answer their own pledges.
- **Coordinators** are volunteers too. Only they see gaps and thin cover, ask others to pledge, and manage accounts.
- Only a volunteer and the coordinators see when that volunteer is away.
- Only its writer and the coordinators see the note on a call.
- Only coordinators learn that an account is disabled. Volunteers see every pause alike.

### Residents
- Nobody else changes a resident's interval or details. A coordinator does so only for a resident who has no account.
- Nobody else pauses or resumes their visits, except a coordinator while they have no account or it's disabled.
- A pause that a resident made is ended by nobody else while they're on the board, whatever is done to their account. It stays theirs if a coordinator pauses again.
- A resident who can sign in can pause at any time, and can end a pause whoever made it. While they're paused, they have no gap or thin cover, and nobody is asked or pledged to visit.
- Only the resident or a coordinator takes a resident off the board. Their calls and pledges go with them.

### Visits
- Nobody logs a call in someone else's name, or for a day that hasn't come.
- While someone is a volunteer, nobody else removes their calls, unless the resident leaves the board. While they aren't one, any coordinator can remove them.
- Nobody is their own visitor. A resident who also volunteers can't log a call at their own door, pledge a visit there or be asked for one.
- While a resident is paused, no call is logged for a day after the pause began.
- A regular is anyone who visited in the past 30 days. That includes a stand-in, so one kept pledge ends the rest of a gap for as long as that volunteer is at home. Those days are then thin cover.
- A knock that nobody answers isn't a visit. It's logged, and volunteers and coordinators are shown it.
- A "No answer" warning names the latest day with an unanswered knock, unless there's a visit on a later day. The order in which calls were logged never changes it.
- A logged visit is listed as "Visited" once at most, however many requests and pledges its volunteer has had for that door and day. A day with no visit keeps a row for each, except one that was moved.
- A pledge never counts as a visit. It makes nobody a regular, and doesn't change when a resident was last seen.

### Gaps and pledges
- A gap is flagged only when all of a resident's regulars are away for more days in a row than the resident's interval, with no visit or pledge among those days.
- Every such stretch that isn't over is flagged. One that has begun is counted from its first day, and not from today.
- A resident with no regulars is in a gap, since nobody is there to look in.
- The days before the regulars leave don't count toward a gap. So someone can go twice their interval with no gap flagged, though they show as overdue once the interval has passed.
- Only the volunteer can make their pledge. Being asked isn't a pledge, and breaks up no gap.
- A pledge whose day has passed breaks up no gap, and can't be taken back or called off.
- Nobody is asked or pledged for a day that has passed, or on which they're away.
- Nobody is newly asked or pledged, by any route, for a day on which they've already logged a visit there. An unanswered knock, someone else's visit or a visit at another door doesn't stand in the way.
- A volunteer who is disabled or made a resident counts as away from that day on, and their requests and pledges end.

### Thin cover
- A **stand-in** is a regular each of whose visits there in the past 30 days was on, or up to two days after, a day for which they were asked or pledged there, whatever became of that. So a day that a visit was moved from still counts.
- An **uncovered stretch** is a whole run of days since the last visit (or from joining) that's longer than the interval and isn't over. Each of its days has either passed, whoever was home, or has no pledge and no regular at home but stand-ins. It looks as far ahead as gaps do.
- Every uncovered stretch is shown to coordinators. It's thin cover, unless one gap includes all of its days from today on. A request never hides one.

### Planning and answering
- Unless a plan was cut short, pledging its suggested and already asked days leaves nothing of its stretch to warn of that day, and fewer suggestions wouldn't do.
- A send has 1 to 30 requests. It makes all of them, once each, or makes none and mails nobody.
- "Yes to all" pledges just the days that the volunteer's screen showed and that can still be accepted, and says which couldn't be.

### Moving a visit
- Only a coordinator or its own volunteer moves a visit. It keeps its resident and its volunteer.
- A move changes just that one visit, once, or changes nothing and mails nobody. It never leaves both days open, or neither.
- The new day is one for which that volunteer could be asked, so not one on which they're already asked or pledged there.
- A visit isn't moved once it's kept, called off or turned down, or its day has passed.
- A screen that shows a visit on a day that it has been moved from can't move, accept or end it.

### Mail
- An outage of the relay, however long, loses no mail about a visit that's still to come.
- A mail that the relay rejects holds up nobody else's.

## Other rules that a user would notice
- An interval is 1 to 30 days. At 7, seven days in a row without a visit are fine, and eight are too many.
- Nobody approves a new resident. Anyone with an email address can put any name and address on the board, and can do so again after being taken off, unless they're disabled.
- A coordinator adds a resident who doesn't use a computer, and speaks for them. Such an entry can't be handed over to an account later.
- Time away includes its first and its last day.
- Time away and pledges can be up to a year ahead. A call can be logged up to 30 days late. A volunteer can log one visit and one unanswered knock at a door each day.
- "Log a call" starts with today, or on a pledge's row with that pledge's day. It keeps that day until the volunteer changes it, even over midnight, and stays open if its card or row goes.
- A volunteer can pledge a visit without being asked. A pledge shows as kept once they log a visit for that day, and stays listed for a week after it.
- A request or pledge from before its visit was logged shows as "Visited". A yes to such a request, from a screen that's out of date, is refused as a new pledge, and "Yes to all" lists that day among those that couldn't be pledged.
- A pledge for today closes a gap that's already too long, if the days that are left are few enough. The resident still shows as overdue, and the gap is back tomorrow unless a visit is logged.
- "Ask a volunteer" on a card plans the whole uncovered stretch that the card is part of, and treats days already asked as if pledged. In each part that's still too long and isn't over, it suggests the middle day (the earlier of two), but no later than the first day that would exceed the interval, and no earlier than today. It repeats that for what follows.
- A plan suggests only among its stretch's first 30 days that haven't passed, and within a year. It says so if that cuts it short.
- An open plan follows other people's changes until the coordinator chooses or changes anything. After that their choices stay, and the new suggestions are offered beside them.
- A coordinator can send days that wouldn't be enough. A refused send names each request that was refused, and why.
- "Ask a volunteer" is also on the page of anyone who isn't paused, and under "Worth checking on today". There it starts with today alone, and says whether the days are enough for the stretches that they fall in.
- A volunteer's requests for one resident share a card. "Yes to all" goes by the day, so it accepts one that was called off and then asked for again.
- "Move" is beside each "Call off" and "Take back". A move is allowed even if it opens a gap or thin cover. The visit is then listed once, on its new day, and nothing is listed for the old one.
- A pledge that its own volunteer moves stays pledged. Any other visit that a coordinator moves is a request, so until its volunteer says yes, it breaks up no gap and isn't on the resident's screen. If a volunteer who isn't a coordinator moves a request of theirs, which no screen offers, that pledges the new day.
- A screen from before a move is out of date, even if the visit has since been moved back. Only its "Yes to all" then works, since that goes by the day.
- A stretch with no end, as when every regular is a stand-in, is shown as "onward" and has no length. A stand-in who has stopped volunteering is still named, and marked.
- The board folds gaps and thin cover that begin more than 60 days ahead, each behind its own button, and its totals include them. A resident's page folds nothing.
- A resident is shown their latest 30 visits, and a volunteer the latest 30 calls at a door. A coordinator is also shown any earlier ones by former volunteers, so that they can be removed.
- A pause calls off the resident's requests and pledges, and resuming doesn't bring them back. Once they resume, a call can be logged for a day on which they were paused, since past pauses aren't kept.
- A resident's screen says so if a coordinator paused their visits. If they then send a pause themselves, as from a screen that's out of date, it becomes their own and keeps its date.
- An account holder's pause that an earlier version saved is their own.
- A disabled resident whose own pause stands is listed under "Worth checking on today" as "Paused, and can't sign in", until a coordinator enables them or takes them off.
- Resuming doesn't restart the count of days since the last visit.
- Entering or changing time away takes back that volunteer's requests and pledges on those days, and no others. Removing it doesn't bring them back.
- If two coordinators answer an offer to volunteer, the first answer stands and the second is refused.
- A volunteer can be asked before they've accepted their invitation. Withdrawing it, or inviting them again as a resident, ends those requests.
- A volunteer gets one mail for a send, which lists their days, and one for each visit that's called off, whoever paused the resident or took them off the board. No mail names the resident. One that's held up leaves out the days that have passed or of which it's no longer true, and isn't sent if none is left. Coordinators get no mail about gaps or thin cover, so they have to look at the board.
- When a coordinator moves someone else's visit, that volunteer gets one mail with the old day and the new. Moving your own mails nobody. If it's held up until only one of its days is left, it reads as a request for the new day, or as calling off the old one.
- Mail about a visit is tried again every ten minutes or sooner, until it's sent or none of its days is left. That includes one that the relay rejects, since a relay that's over its sending limit can answer in the same way. Mail that an earlier version gave up in the past 30 days is tried again when the server starts.
- A mail that calls off a day, or moves a visit from one, adds "You still have another visit or request on" that day. It does so exactly when, as it's sent, that volunteer is asked or pledged at another door that day and hasn't logged that visit.
- Days are counted in UTC until a coordinator accepts the board's offer to use their device's time zone. The Accounts screen offers to change it later.
- If a new time zone turns the date back, that day's requests and pledges count again, unless their resident has paused or their volunteer is away or has left. Those are ended.
