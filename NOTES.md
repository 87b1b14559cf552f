# Notes

## Rules that must always hold

### Who may see and do what
- Someone who isn't signed in sees nothing about anyone.
- Anyone may join, and starts as a **resident**. Residents see only their own details, visits and pledged visits.
- Only a coordinator makes someone a **volunteer**. Volunteers see each resident's details, and who called there and when. They log their own calls, enter their own time away, and make and answer their own pledges.
- **Coordinators** are volunteers too. Only they see gaps and thin cover, ask others to pledge, set the time zone and manage accounts.
- A volunteer's time away, and the notes on their calls, are seen only by them and the coordinators.
- Only coordinators learn that an account is disabled. Volunteers see every pause alike.

### Residents
- Nobody else changes a resident's interval, details or pause, except a coordinator, who speaks for a resident who has no account, and may pause and resume for one whose account is disabled.
- A resident who can sign in can pause at any time, and can end a pause whoever made it. A pause of their own is ended by nobody else while they're on the board, whatever is done to their account, and stays theirs if a coordinator pauses again.
- While a resident is paused, they have no gap or thin cover, and no call is logged for a day after the pause began.
- Only the resident or a coordinator takes a resident off the board. Their calls and pledges go with them.

### Visits
- Nobody logs a call in someone else's name, at their own door, or for a day that hasn't come.
- While someone is a volunteer, nobody else removes their calls, unless the resident leaves the board. While they aren't one, any coordinator can.
- Neither a pledge nor an unanswered knock is a visit. They make nobody a regular, and don't change when a resident was last seen.
- A "No answer" warning shows volunteers and coordinators the latest day with an unanswered knock, unless there's a visit on a later day. The order in which calls were logged never changes it.
- A logged visit is listed as "Visited" once at most, however many requests and pledges its volunteer has had for that door and day.

### Gaps and thin cover
- A **regular** is anyone who visited in the past 30 days. A **stand-in** is a regular each of whose visits there in that time was on an arranged day, or up to two days after. A day is **arranged** if they were asked or pledged for it there, even if that was turned down, called off or moved.
- A **gap** is a run of days, longer than the resident's interval, on which all of their regulars are away and there's no visit or pledge. A resident with no regulars is in one. Every gap that isn't over is flagged, from its first day, and nothing else is. The days before the regulars leave aren't part of it.
- An **uncovered stretch** is a whole run of days since the last visit (or from joining) that's longer than the interval and isn't over. Each of its days has either passed, whoever was home, or has no pledge and no regular at home but stand-ins. Every one is shown to coordinators, as far ahead as gaps are. It's **thin cover**, unless one gap includes all of its days from today on.
- A request breaks up neither kind, and nor does a pledge whose day has passed.
- A volunteer who is disabled or made a resident counts as away from that day on.
- Unless a plan was cut short, pledging its days and those already asked leaves nothing of its stretch to warn of that day, and fewer days wouldn't do.

### Requests and pledges
- Only the volunteer can make their pledge. Being asked isn't one. Only they, the resident or a coordinator can end it.
- **Who can take a day.** Nobody is newly asked or pledged, by any route, including a move:
  - for a day that has passed or is over a year ahead, or on which they're away;
  - at their own door, or while the resident is paused;
  - unless they're a volunteer;
  - for a day on which they're already asked or pledged there, though a pledge answers a request for its day;
  - for a day on which they've already logged a visit there. An unanswered knock, someone else's visit or a visit at another door doesn't stand in the way.
- A pause, new or changed time away, and ceasing to be a volunteer each end the requests and pledges to come that they rule out, and no others. Undoing the change doesn't bring those back.
- Once its day has passed, a request or pledge can't be taken back, called off or moved.
- A send has 1 to 30 requests. It makes all of them, once each, or makes none and mails nobody.
- "Yes to all" pledges just the days that the volunteer's screen showed and that can still be accepted, and says which couldn't be.
- Only a coordinator or its own volunteer moves a visit, and not once it's kept, called off or turned down. A move changes just that visit's day, once, or changes nothing and mails nobody. It never leaves both days open, or neither.
- A screen that shows a visit on a day that it has been moved from can't move, accept or end it.

### Mail
- An outage of the relay, however long, loses no mail about a visit that's still to come.
- A mail that the relay rejects holds up nobody else's.

## Other rules that a user would notice

### Residents and accounts
- An interval is 1 to 30 days. At 7, seven days in a row without a visit are fine, and on the eighth the resident is overdue. Resuming doesn't restart that count.
- Nobody approves a new resident. Anyone with an email address can put any name and address on the board, and can do so again after being taken off, unless they're disabled.
- A resident whom a coordinator adds has no account, and can't be handed over to one later.
- A resident's screen says so if a coordinator paused their visits. If they then send a pause themselves, it becomes their own and keeps its date. An account holder's pause that an earlier version saved is their own too.
- A disabled resident whose own pause stands is listed under "Worth checking on today" as "Paused, and can't sign in", until a coordinator enables them or takes them off.
- Any coordinator can demote or disable another. If two answer an offer to volunteer, the first answer stands and the second is refused.
- A volunteer can be asked before they've accepted their invitation. Withdrawing it, or inviting them again as a resident, ends those requests.

### Days and calls
- Days are counted in UTC until a coordinator accepts the board's offer to use their device's time zone. The Accounts screen offers to change it later. If that turns the date back, that day's requests and pledges count again, unless their resident has paused or their volunteer is away or has left. Those are ended.
- Time away includes its first and its last day, and can be up to a year ahead.
- A volunteer can log one visit and one unanswered knock at a door each day, up to 30 days late. Once a resident resumes, that includes the days on which they were paused.
- Calls have no time of day, so a visit on the day of an unanswered knock leaves the warning, which adds "also seen that day".
- "Log a call" starts with today, or on a pledge's row with that pledge's day. It keeps that day until the volunteer changes it, even over midnight, and stays open if its card or row goes.
- A resident is shown their latest 30 visits, and a volunteer the latest 30 calls at a door. A coordinator is also shown any earlier ones by former volunteers, so that they can be removed.

### The board and its plans
- A pledge for today closes a gap that's already too long, if the days that are left are few enough. The gap is back tomorrow unless a visit is logged.
- A stretch with no end, as when every regular is a stand-in, is shown as "onward" and has no length. A stand-in who has stopped volunteering is still named, and marked.
- The board folds gaps and thin cover that begin more than 60 days ahead, each behind its own button, and its totals include them. A resident's page shows them all.
- "Ask a volunteer" on a card plans the whole uncovered stretch that the card is part of, and treats days already asked as if pledged. In each part that's still too long and isn't over, it suggests the middle day (the earlier of two), but no later than the first day that would exceed the interval, and no earlier than today. It repeats that for what follows, among the stretch's first 30 days that haven't passed and within a year, and says so if that cuts it short.
- That button is also on the page of anyone who isn't paused, and under "Worth checking on today". There it starts with today alone, and says whether the days are enough for the stretches that they fall in.
- An open plan follows other people's changes until the coordinator chooses or changes anything. After that their choices stay, and the new suggestions are offered beside them.
- A coordinator can send days that wouldn't be enough. A refused send names each request that was refused, and why.

### Answering and moving
- A volunteer can pledge a visit without being asked.
- Each request and pledge has a row until a week after its day, unless it's moved. It reads "Visited" once its volunteer logs a visit for that day. A yes to a request that reads so is refused as a new pledge.
- A volunteer's requests for one resident share a card. "Yes to all" goes by the day, so it accepts one that was called off and asked for again, or moved away and back. To every other button, a screen from before a move is out of date.
- "Move" is beside each "Call off" and "Take back". A move is allowed even if it opens a gap or thin cover, and the visit is then listed only on its new day.
- A pledge that its own volunteer moves stays pledged. Any other visit that a coordinator moves is a request. If a volunteer who isn't a coordinator moves a request of theirs, which no screen offers, that pledges the new day.

### Mail
- A volunteer gets one mail for a send, which lists their days, and one for each visit that's called off, including by a pause or by the resident leaving the board. They get one with both days when a coordinator moves their visit, and none when they move it themselves. No mail names the resident, and none tells coordinators of a gap or thin cover.
- A mail that calls off a day, or moves a visit from one, adds "You still have another visit or request on" that day. It does so exactly when, as it's sent, that volunteer is asked or pledged at another door that day and hasn't logged that visit.
- A mail that's held up leaves out the days that have passed or of which it's no longer true. A move with one day left reads as a request for the new day, or as calling off the old one. Nothing is sent if no day is left, or if the volunteer has been disabled.
- Until then it's tried again every ten minutes or sooner, even if the relay rejects it, since a relay that's over its sending limit can answer in the same way. Mail that an earlier version gave up in the past 30 days is tried again when the server starts.
