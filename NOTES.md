# Notes

## Open questions about the spec
None.

## Rules that must always hold
1. A code opens only to a warden whom its owner has chosen, and who is still a warden. Even its
   owner can't see it, and is only told if one that they type is the one that's saved.
2. A code opens only while the river threatens that home. That begins when a reading reaches the
   owner's level, and ends only when two readings in a row fall below it, however long that takes.
3. While someone's account is disabled, their homes open to nobody and leave the wardens' lists,
   since they could no longer see who looked or take back their trust.
4. Being off duty, seeing to a home, needing help and taking back a report never change who can
   reveal a code, or when.
5. Only its owner can change a home, its code, its level or its wardens. That takes effect at once,
   for the readings that are already there, even if it ends a warden's access during a flood.
6. Only a warden can record a reading, in their own name, and never for a time that's still to come.
7. A reading counts from when it was taken, whatever order readings were typed in, and however long
   the page was left open or asleep. Each minute has at most one, so that they always have an order,
   and one that's typed in by two wardens can't count as "two in a row".
8. A reading is never altered or lost. A mistyped one can be struck out, and stays listed with who
   struck it out. Access is then worked out as if it had never been taken, so striking out a false
   high reading locks the boxes that it opened, without waiting for two more.
9. Every viewing is recorded, and nothing ever changes or removes that record. It keeps who looked,
   when, the name that they had then, and which readings it shows. It names whoever had struck out a
   low reading taken since the latest high one.
10. The reading that a viewing says opened a home is the one that began that threat. Of the readings
    that stood when the warden looked, it's the first to reach the level that the home then had since
    the last two in a row below it, or the first ever to reach it if there's no such pair.
11. An owner is reminded to change a code that was viewed, until they save one that wasn't.
12. No later report, correction or edit hides a problem. While a home stays threatened, only its age
    takes one off the call-out, and its owner can always open all of that home's reports.
13. Nobody can take back someone else's report. One that's been taken back never keeps a home from
    being chased, and is never shown as if it still stood.
14. Once a home has stopped being threatened, even by mistake, no earlier "Barriers fitted", "On my
    way" or "I'll see to it myself" ever counts again, or is on its call-out except to be taken back.
15. An open home that has waited 30 minutes always shows as needing help, and a locked one never does.
16. Only its owner can say that they'll see to a home, or take that back, and only while it's open.
17. Only a warden takes themselves off duty or comes back early, and nobody else is told the date.
18. A coordinator whom its owner didn't choose learns of a home only while the owner allows that and
    it needs help, and never learns its code or directions.

| Who | May see | May do |
|-|-|-|
| A visitor | What the board is for | Join, or sign in |
| A householder | The river. The wardens' names and phone numbers, and who is off duty. Their own homes, with who looked and all that the wardens reported | Add, change and remove their own homes, and say that they'll see to one. Set their own phone number |
| A warden | Also the address, owner and level of each home that trusts them. While one is threatened, its directions, its owner's phone number, the wardens' reports, and whether it needs help or its owner is seeing to it | Also go off duty, record readings, and strike out their own. Reveal the code of a threatened home that trusts them, report on it, and take back their own report |
| A coordinator | Also everyone's name, email address and role. While a ticked home needs help, its address, when its wait began, and its owner's and wardens' names and phone numbers. Otherwise no more of any home than a warden would | Also appoint wardens, invite, rename and disable people, name the gauge, and strike out anyone's reading |

## Other rules
**Readings and times**
- A level is from 0 to 20 metres, to the centimetre. The page asks before recording one that's half a
  metre or more from the latest, and it still counts from when "Record reading" was pressed.
- Every time is shown and typed by the UK's clocks, wherever the person is. A time that the clocks
  skipped is refused, and for one that came twice the warden is asked which they mean.
- Under "I took it earlier", the Day is today until it or a Time is typed, and from then on never
  changes by itself.
- The river's screen warns when the latest reading is over 12 hours old, and is up to date within two
  seconds of a device waking.
- A reading that can't be sent leaves the form, and waits on that device until its warden sends it
  again, discards it or signs out. If it had arrived and was struck out, it's no longer offered.

**People**
- Nobody is their own warden. A coordinator is a warden too, and can be chosen like any other.
- An invitation, renaming or appointment is refused if it would give a warden or coordinator the
  name of another, even one who is only invited or is disabled. Capitals, spaces of any kind and marks
  that can't be seen make no difference, and the refusal suggests adding their street. Householders
  may share any name, and a coordinator who's added at start-up is never refused.
- Wardens who already share a name can be promoted, enabled or invited again under it. One who stands
  down needs another name to be appointed again.
- If a warden who stood down is appointed again, the owners who hadn't unticked them still trust them.
- Withdrawing an invitation ends its link, and frees its name and address.
- A warden can be off duty until the end of any day from today to 90 days ahead, and still gets their
  call-outs and requests for a reading. One who's disabled or has stood down isn't on duty either.

**Homes and codes**
- An account can have five homes.
- An owner is warned of a home with no warden on duty, or none at all. That's on their screen, and in
  the email that the river threatens it, which goes by who is on duty when it's sent. Their screen
  says that their wardens can see the code only if one could, even one who is off duty.
- A code that has only spaces and marks that can't be seen is refused. So is one with a character that
  would be revealed with a space, such as an accent by itself.
- A code that was seen stays seen, even if its owner goes back to it later.
- A revealed code leaves the warden's screen after 15 minutes, or as soon as the page learns that
  they've lost access or that the code has changed. Each reveal is another viewing, even if its
  reply is lost.
- Removing a home removes its code, its reports and its owner's promise. Its viewings stay, each with
  a sealed copy of the code that was seen. So does the time of each report that was taken back, so
  that it's never emailed.

**Viewings**
- A viewing shows "Opened by" and also "Latest high reading", since a false one can hold a home
  open. If they're the same reading, it's shown once, as "Opened by". Each has its level and time,
  and says whether it was that warden's own and whether it was struck out later.
- "Struck out beforehand" lists its readings in the order taken, each with its level, its time and who
  struck it out, by the name that they had at the viewing.
- A viewing says what anyone on it is "now called", if they've been renamed since. Readings and
  reports give just their present name.
- An old viewing shows only the readings that were saved with it. If it was saved without the warden's
  name, it shows the one that they had when the board began to save names.

**Reports**
- Of the reports that haven't been taken back, an owner sees the latest six as well as the problems,
  with the latest first. A call-out has those of them that were made since this threat began and are
  under seven days old.
- A warden confirms taking back a report, and is shown the address. If the call-out doesn't list it,
  as behind six later ones, it's offered under "Your earlier reports". Wherever one that was taken
  back is still shown, it's crossed out and marked "Taken back".

**Chasing a home**
- A home stops being threatened only when a change leaves it unthreatened. Two low readings that are
  typed in late, behind a high one, don't do that, and nor does disabling its owner. One that an
  earlier release left threatened is taken to have been so since that threat began.
- Whether a home is waiting goes only by what was said since the reading was taken that began this
  threat, or that brought its latest second flood. Which reading that is goes by those that aren't
  struck out, in the order taken.
- If taking back a report leaves a home waiting when it wasn't, its wait begins then. Taking back a
  problem ends the wait, if that leaves the barriers fitted or someone on their way.
- A wait runs on while the server is stopped. A second flood restarts it, even if that reading is
  later struck out. One that an earlier release didn't time begins at start-up.
- "If nobody goes, tell the coordinators" starts unticked. "Ring round" leaves out any warden who is
  disabled or has stood down.

**Emails**
- Wardens are emailed when homes open to them, whatever the cause. A warden gets one call-out for all
  the homes that a reading opens or floods again. One owner's own edits email a warden at most once an
  hour, so a further call-out waits until the hour is up.
- A second flood emails a home's wardens and owner as if it had just opened. That goes by when each
  reading was taken, so one that's typed in late, behind a later high reading, emails nobody.
- Owners are emailed when the river opens or locks their home, if it's open when their account is
  enabled, at each viewing, and when barriers are fitted or there's a problem.
- An owner is emailed when "Barriers fitted" or a problem is taken back, with the warden's name, the
  address, the kind of report and when it was made, even if the report's own email was never sent.
- Reminders go at 09:00, or later that day if the server was stopped. Each Saturday, an owner is
  reminded of a locked home whose seen code is still saved. Each day, a warden to whom a home is open
  gets one email asking for a reading, if the latest was taken over 24 hours before, to the minute.
- Each time that a home comes to need help, everyone whom that concerns is emailed once, as is anyone
  who qualifies part-way through. That includes a coordinator who is off duty. A second flood is a new
  time, and so is needing help again during one wait.
- A person's help emails are at least 30 minutes apart, counting from when the relay took the last.
  Each is written as it's sent, and covers the homes that they're still to be told of and that still
  need help and concern them. It names their own homes, and only counts the others.
- No email has a code, and no call-out or request for a reading has an address.
- A call-out, a reminder, a request for a reading or an email that says a home is open or locked is
  dropped if that's no longer so when it can be sent. One about a viewing or a report is sent late
  instead, unless that report has been taken back.
- An email that fails or is refused is tried again for a fortnight.
