# Notes

## Open questions about the spec
None.

## Rules that must always hold
1. A code opens only to a warden whom its owner has chosen, and who is still a warden.
2. A code opens only while the river threatens that home. That begins when a reading reaches the
   owner's level, and ends only when two readings in a row fall below it.
3. Readings count in the order that they were taken, whatever order they were typed in.
4. Every viewing is recorded, with who looked and when. Nobody can change or remove that record, and
   it keeps the name that the warden had then.
5. An owner is reminded to change a code that was viewed, until they save one that wasn't.
6. Only its owner can change a home, its code, its level or its wardens.
7. Only a warden can record a reading, in their own name, and never for a time that's still to come.
8. A reading is never altered or lost. One that's struck out stays listed, with who struck it out.
9. The reading that a viewing says opened a home is the one that began that threat. Of the readings
   that stood when the warden looked, it's the first to reach the level that the home then had since
   the last two in a row below it, or the first ever to reach it if there's no such pair.
10. Which readings a viewing shows never changes, whatever is recorded, struck out or edited.
11. A mistyped reading can be struck out, and access is then worked out as if it had never been
    taken. So striking out a false high reading locks the boxes that it opened, without waiting for
    two more.
12. Each minute has at most one reading, so that readings always have an order, and one that's typed
    in by two wardens can't count as "two in a row".
13. An owner can't see their own code. One who isn't sure of it types it again, and is told if it's
    the one that's saved.
14. An owner's change to their level or their wardens takes effect at once, for the readings that
    are already there, even if that ends a warden's access during a flood.
15. While someone's account is disabled, their homes open to nobody and leave the wardens' lists,
    since they could no longer see who looked or take back their trust.
16. Access has no time limit, so if the readings stop, a home stays open until two low ones are
    recorded. The river's screen warns when the latest is over 12 hours old.
17. No later report, correction or edit hides a problem. While a home stays threatened, only its age
    takes one off the call-out, and its owner can always open all of that home's reports.
18. A viewing names whoever had struck out a low reading taken since the latest high one, and that
    never changes.
19. A coordinator whom its owner didn't choose learns of a home only while the owner allows that and
    it needs help, and never learns its code or directions.
20. An open home that has waited 30 minutes always shows as needing help, and a locked one never does.
21. Being off duty, seeing to a home and needing help never change who can reveal a code, or when.
22. Only a warden takes themselves off duty or comes back early, and nobody else is told the date.
23. Only its owner can say that they'll see to a home, or take that back, and only while it's open.
24. Nobody can take back someone else's report.
25. A report that's been taken back never keeps a home from being chased, and is never shown as if it
    still stood.
26. Taking back a report changes nobody's access to a code.
27. A reading counts from when it was taken, however long the page was left open or asleep.
28. Once a home has stopped being threatened, no earlier "Barriers fitted", "On my way" or "I'll see
    to it myself" ever counts again, or is on its call-out except to be taken back. That's so even if
    it locked by mistake.

| Who | May see | May do |
|-|-|-|
| A visitor | What the board is for | Join, or sign in |
| A householder | The river. The wardens' names and phone numbers, and who is off duty. Their own homes, with who looked and all that the wardens reported | Add, change and remove their own homes, and say that they'll see to one. Set their own phone number |
| A warden | Also the address, owner and level of each home that trusts them. While one is threatened, its directions, its owner's phone number, the wardens' reports, and whether it needs help or its owner is seeing to it | Also go off duty, record readings, and strike out their own. Reveal the code of a threatened home that trusts them, report on it, and take back their own report |
| A coordinator | Also everyone's name, email address and role. While a ticked home needs help, its address, when its wait began, and its owner's and wardens' names and phone numbers. Otherwise no more of any home than a warden would | Also appoint wardens, invite, rename and disable people, name the gauge, and strike out anyone's reading |

## Other rules
- A level is from 0 to 20 metres, to the centimetre. A reading can be up to 30 days old, and the
  page asks before recording one that's half a metre or more from the latest. It still counts from
  when "Record reading" was pressed.
- Under "I took it earlier", the Day is today until it or a Time is typed, and from then on never
  changes by itself. The river's screen is up to date within two seconds of a device waking.
- A reading that can't be sent leaves the form, and waits on that device until its warden sends it
  again, discards it or signs out. It counts from when they first tried. If they already have one of
  that level within two minutes of then, it's taken to have arrived, and isn't saved twice. If that
  one has been struck out, they're told so, and it's no longer offered.
- Every time is shown and typed by the UK's clocks, wherever the person is.
- An account can have five homes. A home may have no wardens, and then its owner is warned. Their
  screen says that their wardens can see the code only if one could, even one who is off duty.
- Nobody is their own warden. A coordinator is a warden too, and can be chosen like any other.
- An invitation, renaming or appointment is refused if it would give a warden or coordinator the
  name of another, even one who is only invited or is disabled. Capitals, spaces of any kind and marks
  that can't be seen make no difference, and the refusal suggests adding their street. Householders
  may share any name, and a coordinator who's added at start-up is never refused.
- Wardens who already share a name keep it, and can be promoted, enabled or invited again. One who
  stands down needs another name to be appointed again.
- A warden who stands down loses access at once. If they're appointed again, the owners who hadn't
  unticked them still trust them.
- Spaces of any kind, capitals, wide characters and marks that can't be seen make no difference to a
  code. One that has nothing else in it is refused, and so is one with a character that would be
  revealed with a space, such as an accent by itself. The form for changing a code warns that many
  boxes take their digits in any order, so a new code needs different ones.
- A code that was seen stays seen, on any of that owner's homes, even if they go back to it later.
- Removing a home removes its code and reports. Its viewings stay, each with a sealed copy of the
  code that was seen. So does the time of each report that was taken back, so that it's never emailed.
- A viewing shows "Opened by" and also "Latest high reading", since a false one can hold a home
  open. If they're the same reading, it's shown once, as "Opened by". Each has its level and time,
  and says whether it was that warden's own and whether it was struck out later.
- Under "Struck out beforehand", a viewing lists each reading that was already struck out, was below
  the home's level and was taken after the latest high one. They're in the order taken, each with its
  level, its time and who struck it out, by the name that they had at the viewing.
- A viewing that was saved without "Opened by" shows only its "Latest high reading", and one that
  was saved without "Struck out beforehand" lists none.
- If its warden, or someone who struck out a reading beforehand, has been renamed since a viewing, it
  also says what they're "now called". Readings and reports give just their present name.
- A viewing that was saved without the warden's name shows the one that they had when the board
  began to save names, however they're renamed after that.
- A revealed code leaves the warden's screen after 15 minutes, or as soon as the page learns that
  they've lost access or that the code has changed. Each reveal is another viewing, even if its
  reply is lost.
- Reports are made only while a home is threatened, and can't be changed. Of those that stand, its
  owner sees the latest six and every problem under 30 days old, with the latest first. Its wardens
  see those of them that were made since this threat began and are under seven days old. A problem
  that has been among those stays, even if the threat's start moves past it.
- A warden can take back their own report, once and for good, while it's under an hour old and they
  could still report on that home. They confirm first, and are shown the address. If the call-out
  doesn't list it, as behind six later ones, it's offered under "Your earlier reports".
- A report that's taken back leaves its owner's list of homes and, unless it's a problem, the
  call-out. A problem stays there, crossed out and marked "Taken back", and counts for nothing. "All
  reports" keeps each in the same way.
- Wardens are emailed when homes open to them, whatever the cause, with no addresses. One owner's
  own edits email a warden at most once an hour, so a further call-out waits until the hour is up.
- If a home stays open and a new reading reaches its level over seven days after the latest that
  had, its wardens and owner are emailed as if it had just opened. That goes by when each was taken,
  so one that's typed in late, behind a later high reading, emails nobody. A warden gets one
  call-out for all the homes that a reading opens or floods again.
- Owners are emailed when the river opens or locks their home, if it's open when their account is
  enabled, at each viewing, and when barriers are fitted or there's a problem. While a seen code is
  still saved and the home is locked, they're reminded at 09:00 each Saturday, or later that day if
  the server was stopped. No email has a code.
- At 09:00 each day, or later that day if the server was stopped, each warden to whom a home is open
  gets one email asking for a reading, if the latest was taken over 24 hours before, to the minute.
  It has no addresses.
- A warden can be off duty until the end of any day from today to 90 days ahead, and keeps their
  access and their other emails. One who's disabled or has stood down isn't on duty either. An owner
  is warned of a home with no warden on duty, on their screen and in the email that the river
  threatens it, which goes by who is on duty when it's sent.
- An open home is waiting unless its barriers were fitted with no problem reported since, its latest
  report is "On my way" and under an hour old, or its owner is seeing to it. That counts only what was
  said since the reading was taken that began this threat, or that brought its latest second flood.
  Which reading that is goes by those that stand, in the order taken, and rule 28 applies too.
- For rules 17 and 28, a home stops being threatened when a change leaves it unthreatened. Two low
  readings that are typed in late, behind a high one, don't do that, and nor does disabling its owner.
  One that an earlier release left threatened is taken to have been so since that threat began.
- A report that's taken back doesn't count. If that leaves a home waiting when it wasn't, its wait
  begins then, and one that's running carries on. Taking back a problem ends the wait, if that leaves
  the barriers fitted or someone on their way.
- A home needs help once it has waited 30 minutes without a break, or at once if it's waiting with no
  warden on duty. A wait is never backdated to when a reading was taken, and runs on while the server
  is stopped. A second flood restarts it, even if that reading is later struck out. One that an
  earlier release didn't time begins at start-up.
- "If nobody goes, tell the coordinators" starts unticked. Their screen has the ticked homes that need
  help, longest waiting first, and leaves out any warden who is disabled or has stood down.
- Each time that a home comes to need help, its owner, its wardens who are on duty and, if it's
  ticked, every coordinator are each emailed once, as is anyone who qualifies part-way through. That
  includes a coordinator who is off duty. A second flood is a new time, and so is needing help again
  during one wait.
- A person's help emails are at least 30 minutes apart, counting from when the relay took the last.
  Each is written as it's sent, and covers the homes that they're still to be told of and that still
  need help and concern them. It names their own homes, and only counts the others.
- A call-out, a reminder, a request for a reading or an email that says a home is open or locked is
  dropped if that's no longer so when it can be sent. One about a viewing or a report is sent late
  instead, unless that report has been taken back.
- An owner is emailed when "Barriers fitted" or a problem is taken back, with the warden's name, the
  address, the kind of report and when it was made. That's so even if the report's own email was never
  sent.
- An email that fails or is refused is tried again for a fortnight.
