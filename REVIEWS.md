# Reviews

Each review describes the app as it was then. Of the bugs below, only 4 and 5 are still open.

## 2027-01-08, at a7e4a52

Four bugs, all small. None loses a saved visit or pledge, hides a gap, or shows anyone what isn't theirs.

The cases start on Monday, March 1, 2027, from `helpers.the_trip()`. Grace is a coordinator. Edith's interval is 3, and Tom visited her on March 1 and is away March 4 to 27.

### What I tried
- **On the built server:** a stranger, a neighbor, the resident and another volunteer against moves, answers and the board. Forty races of eight moves of one visit, two coordinators demoting each other at once, and a move repeated after a kill. Years 0 and 9999. All were right. With 500 residents, 8,000 calls and 15,000 requests, the board takes about 230 ms.
- **In scenes:** dialogs left open while someone else moves, calls off or pauses, and over midnight. Lost replies, Back, reloads, mistyped years, old names of time zones, mail outages, random clicks in each role, and screenshots of the timeline.
- **Not tried:** data from an earlier release, a full disk or memory, and a real mail relay.

### Bugs, worst first
1. **Mail that's held up for more than three days is never sent.**
   - Input: Priya pledges March 20. The mail relay goes down, and Edith pauses. The relay is back 74 hours later.
   - Right: Priya gets "You're no longer needed for a visit on Saturday, March 20", as she does after 70 hours. NOTES.md drops a held-up mail only if none of its days is left, and this one is over two weeks off.
   - Seen: no mail in the next 24 hours. The server's log says that it gave up, and no screen does. Unless Priya looks at her rounds, she calls on someone who has paused. Grace's move of that pledge from March 20 to 18 is lost the same way, in an outage of 80 hours.
2. **"Log a call" changes its day if it's open at midnight.**
   - Input: at 23:58 on March 1, by the board's zone, Priya opens "Log a call" on Edith's page. Its day is March 1, so she leaves that alone and types a note. At 00:02 she presses "Log it".
   - Right: a visit on March 1, the day that the form gave when she filled it in.
   - Seen: the field turns to March 2 with no notice, and "Priya visited Tue, Mar 2" is saved. So Edith counts as seen on a day when nobody came. A day that was typed is kept. Until a zone is chosen, midnight is UTC's, which is daytime in much of the world.
3. **One visit is listed as two.**
   - Input: Grace asks Priya for March 7 and 11, calls off March 7, and then moves March 11 to March 7. Priya says yes, and logs her visit on March 7.
   - Right: one "Visited" row for March 7. NOTES.md and the ticket say that a moved visit is listed once.
   - Seen: Priya's rounds have "Edith Visited Sun, Mar 7" twice, and Grace's "Requests and pledges" has "Priya Visited Sun, Mar 7" twice. The same happens if Priya moves her own pledge to a day that she had turned down.
4. **A volunteer is mailed about a visit that they've already made.**
   - Input: with the relay down, Grace asks Priya for March 1. Priya goes and logs the visit without pressing Yes. The relay is back that day.
   - Right: no mail. NOTES.md leaves out a day of which the mail is no longer true, and her rounds show it as "Visited", with nothing to answer.
   - Seen: "A coordinator asks if you could visit a neighbor on Monday, March 1." Likewise, a "Call off" that reaches the server after today's pledge has been kept is accepted, and mails "You're no longer needed".

### For the owner to decide
These follow the rules as they're written, but could hurt someone.
- **A visit can be moved to today when its volunteer has already been.** Tom pledges March 3, and Grace moves that to March 1. It at once reads "Visited", so the promised visit is gone with nothing to answer, though the mail for such a move says that it needs a yes. Tom also becomes a stand-in, and Edith gets thin cover "From Mar 2 onward". Should that move be refused?
- **A coordinator's move undoes a pledge** (NOTES.md's open question). With Priya pledged for March 7, 11, 15, 19, 23 and 25, Grace's move of March 25 to 26 opens a gap for March 24 to 27 until Priya says yes. The same move by Priya would open none.
- **A stand-in who comes a day early clears every warning.** Priya pledges March 7 and comes on March 6. The board then has no gap or thin cover for the rest of Tom's trip, and shows nothing until Edith is overdue on March 10. README.md names this limit.
- **The days before a trip give no early warning.** With an interval of 7, a visit on March 1 and the only regular away March 9 to 15, the board shows nothing up to March 8. On March 9 it shows "Overdue" and 14 days uncovered. NOTES.md names this limit.
- **Requests and mail give no year.** A request for February 28, 2028 reads "Could you visit Edith on Mon, Feb 28?" on March 1, 2027, which looks like yesterday.
- **A new resident whose interval is 30 gets a plan with no days.** It says only that it's cut short and wouldn't be enough. At 29 it suggests March 30.
- **A gap's bar can cover thin cover's label on the timeline.** If Priya is a stand-in and away March 5 to 20, "24 days" is cut to "24", and on a phone is hidden. The cards give both lengths.
- **A resident can tell that there were unanswered knocks,** though only by calling `door_calls/at_door` by hand. After 30 knocks it gave Edith none of her three earlier visits. Her own screen still has all three.

## 2027-01-08, at 8662999

One new bug, which is small and rare, and a second way to reach bug 3 above. The code hasn't changed since that review, so its four bugs stand.

The cases start from `helpers.the_trip()`, as above. Those with dates in January were run on the built server on January 8, 2027.

### What I tried
I looked where the review above didn't. All of this was right, apart from what's listed below.
- **Earlier releases:** data saved by 216a40c, b00464a and 38f6531, with mail still queued and a page left open across the upgrade.
- **Mail, through a relay on this machine:** one volunteer's mail deferred or rejected among others', accented and odd addresses, and links with a path in SITE_URL.
- **Accounts:** joining with an address that's invited or taken, restarting with ADMIN_EMAIL demoted, disabled or someone else's, losing a role with a form open, a session that expires, and signing in again as someone else.
- **In Chromium:** double clicks, Back after signing out, a jump between residents with a dialog open, editing a plan's rows, sorting and searching, and devices in far-off zones. Names that are as long as allowed, invisible or right-to-left. With 300 residents, 100 volunteers and 1,800 gaps, the board loads in about 0.6 s.
- **Failures:** slow/pause_when_full.py passes, and a move and its mail survive a simulated power cut. On a simulated disk that's full or failing, a pause is refused, says so, and changes nothing.
- **Not tried:** backups, since this toolchain lacks the program for them. A relay with TLS or a login. A real full disk, so not whether the store's reserve lets a resident pause then.

### Bugs, worst first
5. **An open plan can grow past its 30 days, until it can't be sent.**
   - Input: on January 8, Grace adds Dot with an interval of 1 and opens "Ask a volunteer" on her card. It suggests 15 days, up to February 6. While it's open and untouched, Sam pledges February 7 and March 9. Grace then chooses Priya for all the days, and presses "Ask".
   - Right: a plan that keeps to the first 30 days and can be sent, as NOTES.md says. Opening it again gives one, with 15 days up to February 5.
   - Seen: 30 days up to March 9 after the first pledge, and 44 up to April 8 after the second. The dialog still says "It only suggests among the first 30 days that haven't passed". "Ask" is refused with "Choose from 1 to 30 days."

**Bug 3 needs no move.** Grace asks Sam for today, and he turns it down. He then pledges today after all, and logs his visit. His rounds should list it once, and have the same "Visited" row twice.

### For the owner to decide
These follow the rules as they're written, but could hurt someone.
- **A "called off" mail can point at the wrong visit.** Priya has pledged Edith and Walter for the same day, and Edith leaves the board. The mail says only "You're no longer needed for a visit on" that day, so she may skip Walter too. Her rounds list Walter, and nothing about what was called off. Should the mail say that another visit that day still stands?
- **One slip in the Accounts menu ends all of a volunteer's pledges.** "Disable" asks for no confirmation, and "Enable" doesn't bring them back. Priya gets no mail, and coordinators see her pledge as "Can't make it", though she never said so.
- **A former volunteer can put their calls in another's name.** After Grace makes Tom a resident, he changes his name to "Priya". Edith's screen and Grace's then both say that Priya made his visit. A name is all that those lists give, and anyone can change theirs.
- **One stand-in's visit takes a resident out of "Rely on one visitor".** Once Priya has kept one pledge, the total reads "0 of 1" and Edith has no "One visitor" badge, though Tom is still the only one who comes unasked.
- **A plan that's being kept still shows "Overdue".** Plans put visits as far apart as they can be, which is 4 days at an interval of 3. With a visit on March 3 and a pledge for March 7, Edith is under "Worth checking on today" on March 7 until it's logged. That row offers "Ask a volunteer" and doesn't mention the pledge, so it looks like a real worry.
- **Choosing a time zone can leave a visit in the future.** At 6 pm on March 1 in Los Angeles it's March 2 in UTC, so Priya logs her visit for March 2. Grace then chooses that zone. The door reads "Last seen tomorrow", and Edith's days are counted from a day too late.
