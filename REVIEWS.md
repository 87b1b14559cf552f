# Reviews

## 2027-01-08, at a7e4a52

Four bugs, all small. None loses a saved visit or pledge, hides a gap, or shows anyone what isn't theirs.

The cases start on Monday, March 1, 2027, from `helpers.the_trip()`. Grace is a coordinator. Edith's interval is 3, and Tom visited her on March 1 and is away March 4 to 27.

### What I tried
- **On the built server:** a stranger, a neighbor, the resident and another volunteer against moves, answers and the board. Forty races of eight moves of one visit, two coordinators demoting each other at once, and a move repeated after a kill. Years 0 and 9999. All were right. With 500 residents, 8,000 calls and 15,000 requests, the board takes about 230 ms.
- **In scenes:** dialogs left open while someone else moves, calls off or pauses, and over midnight. Lost replies, Back, reloads, mistyped years, old names of time zones, mail outages, random clicks in each role, and screenshots of the timeline.
- **Not tried:** data from an earlier release, a full disk or memory, and a real mail relay.

### Bugs, worst first
1. **Mail that's held up for more than three days is never sent.**
   - Input: Priya pledges March 20. The mail relay goes down, and Edith pauses. The relay is back 74 hours later.
   - Right: Priya gets "You're no longer needed for a visit on Saturday, March 20", as she does after 70 hours. NOTES.md drops a held-up mail only if none of its days is left, and this one is over two weeks off.
   - Seen: no mail in the next 24 hours. The server's log says that it gave up, and no screen does. Unless Priya looks at her rounds, she calls on someone who has paused. Grace's move of that pledge from March 20 to 18 is lost the same way, in an outage of 80 hours.
2. **"Log a call" changes its day if it's open at midnight.**
   - Input: at 23:58 on March 1, by the board's zone, Priya opens "Log a call" on Edith's page. Its day is March 1, so she leaves that alone and types a note. At 00:02 she presses "Log it".
   - Right: a visit on March 1, the day that the form gave when she filled it in.
   - Seen: the field turns to March 2 with no notice, and "Priya visited Tue, Mar 2" is saved. So Edith counts as seen on a day when nobody came. A day that was typed is kept. Until a zone is chosen, midnight is UTC's, which is daytime in much of the world.
3. **One visit is listed as two.**
   - Input: Grace asks Priya for March 7 and 11, calls off March 7, and then moves March 11 to March 7. Priya says yes, and logs her visit on March 7.
   - Right: one "Visited" row for March 7. NOTES.md and the ticket say that a moved visit is listed once.
   - Seen: Priya's rounds have "Edith Visited Sun, Mar 7" twice, and Grace's "Requests and pledges" has "Priya Visited Sun, Mar 7" twice. The same happens if Priya moves her own pledge to a day that she had turned down.
4. **A volunteer is mailed about a visit that they've already made.**
   - Input: with the relay down, Grace asks Priya for March 1. Priya goes and logs the visit without pressing Yes. The relay is back that day.
   - Right: no mail. NOTES.md leaves out a day of which the mail is no longer true, and her rounds show it as "Visited", with nothing to answer.
   - Seen: "A coordinator asks if you could visit a neighbor on Monday, March 1." Likewise, a "Call off" that reaches the server after today's pledge has been kept is accepted, and mails "You're no longer needed".

### For the owner to decide
These follow the rules as they're written, but could hurt someone.
- **A visit can be moved to today when its volunteer has already been.** Tom pledges March 3, and Grace moves that to March 1. It at once reads "Visited", so the promised visit is gone with nothing to answer, though the mail for such a move says that it needs a yes. Tom also becomes a stand-in, and Edith gets thin cover "From Mar 2 onward". Should that move be refused?
- **A coordinator's move undoes a pledge** (NOTES.md's open question). With Priya pledged for March 7, 11, 15, 19, 23 and 25, Grace's move of March 25 to 26 opens a gap for March 24 to 27 until Priya says yes. The same move by Priya would open none.
- **A stand-in who comes a day early clears every warning.** Priya pledges March 7 and comes on March 6. The board then has no gap or thin cover for the rest of Tom's trip, and shows nothing until Edith is overdue on March 10. README.md names this limit.
- **The days before a trip give no early warning.** With an interval of 7, a visit on March 1 and the only regular away March 9 to 15, the board shows nothing up to March 8. On March 9 it shows "Overdue" and 14 days uncovered. NOTES.md names this limit.
- **Requests and mail give no year.** A request for February 28, 2028 reads "Could you visit Edith on Mon, Feb 28?" on March 1, 2027, which looks like yesterday.
- **A new resident whose interval is 30 gets a plan with no days.** It says only that it's cut short and wouldn't be enough. At 29 it suggests March 30.
- **A gap's bar can cover thin cover's label on the timeline.** If Priya is a stand-in and away March 5 to 20, "24 days" is cut to "24", and on a phone is hidden. The cards give both lengths.
- **A resident can tell that there were unanswered knocks,** though only by calling `door_calls/at_door` by hand. After 30 knocks it gave Edith none of her three earlier visits. Her own screen still has all three.
