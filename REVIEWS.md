# Reviews

## 9 January 2027, of 4cd17af

Since mended: bugs 1 and 3, and question 1. The owner has said that the other questions stand as they are.

I ran the page and server in scenes, with lost and late requests, a sleeping phone, mail outages,
restarts, the clocks going forward, odd levels and codes, and screens 320 px wide. I also ran the built
server with strangers, repeated calls, take-backs and reveals at once, a kill and 3,000 readings. I found
no way to get a code unchosen, unrecorded or while its home was locked, or to take back another's report.

Each case below was seen in a scene, and starts afresh on 1 March. Ann's Mill Cottage is at 2.00 m and
trusts Tom and Una. Bugs 2 to 6 each need a network or mail fault.

### Bugs, worst first
1. **A problem leaves the call-out while the home is still open.** Una records 2.10 (10:00), Tom reports
   the problem "Live wire in the hall" (10:15), and Una records 2.30 (10:20). At 10:25, either Una strikes
   out the 2.10 or Ann changes her level to 2.20.
   - Right: the problem stays, since the home never locked. By rule 17, only its age or the end of its
     threat takes it off.
   - Seen: Una's call-out has no problem, and says "Nobody has reported going yet."
2. **One low reading is saved twice, and locks the wardens out.** Una records 2.10 (09:30). Tom records
   1.90 at 10:00, the network holds that request for three minutes (`:late_request(3m)`), and his tab
   closes. At 10:05 he opens the page and presses "Send again", as it offers.
   - Right: one reading, at 10:00, and the home stays open. NOTES.md counts it from when he first tried,
     and SPEC.md needs two low readings.
   - Seen: 1.90 at both 10:00 and 10:03, and Tom is refused the code. If he doesn't send it again, it's
     saved for 10:03, after a reading that Una took at 10:01.
3. **"Send again" brings back a reading that was struck out.** Tom records 9.10 at 10:00. It's saved, but
   the reply is lost and his tab closes. The coordinator strikes it out at 10:05. Tom's page then says
   that it "may not have been saved", and he presses "Send again".
   - Right: it had arrived, so NOTES.md says that it isn't saved twice. The home stays locked (rule 11).
   - Seen: a second 9.10 stands at 10:00, beside the struck one, and Tom gets the code.
4. **A fresh report after a take-back is dropped.** With the home open, Tom taps "Barriers fitted", and the
   replies to his reports are lost for a minute while other calls work (`:lost_reply(99)`, only for
   `/_calls/reports/`). The page says "may or may not have been saved", and lists it. He takes it back,
   and ten minutes later taps "Barriers fitted" again, on a good signal.
   - Right: a new report, and an email to Ann. The ticket says "They can always report afresh."
   - Seen: neither. The page says "That was the same as your earlier try, so it's been saved only once",
     and "Nobody has reported going yet." It didn't happen when the signal was lost altogether.
5. **A call-out is emailed when it's no longer so.** Mail is down, in both of these.
   - Una records 2.10, the coordinator makes Tom a householder, and mail comes back.
   - Tom has already been called to Ann's Barn, at 1.50 m, by a reading of 1.60. He records 2.60 and
     strikes it out, so Mill Cottage is locked again, and mail comes back.
   - Right: no call-out for Tom. NOTES.md drops one that's no longer so when it can be sent.
   - Seen: each time, he gets "The river has begun to threaten 1 home that trusts you."
6. **The email about a viewing is lost.** Mail is down, and Tom reveals the code. The coordinator disables
   Ann, and enables her a minute later. Then mail comes back.
   - Right: Ann is told that Tom saw the code. NOTES.md says that such an email is sent late.
   - Seen: she's only told that the river threatens her home.

### For the owner to decide
These follow README.md and NOTES.md, but could hurt someone. The worst come first.
1. **Should a flood that has ended be able to stop a new one from being chased?** Una records 2.10 on
   1 March, and Ann says "I'll see to it myself". 1.90 and 1.85 lock the home on 3 March, and 2.40 opens it
   at 10:00 on 6 March. At 10:10 Ann lowers her level to 1.90, or Una strikes out the 1.85. The two floods
   become one, so the call-out says that Ann is seeing to it, and no help email goes. The first flood's
   "Barriers fitted" comes back in the same way.
2. **Is seven days too long for a second flood?** After 2.10, "Barriers fitted" and one reading of 1.20,
   a reading of 2.90 on 7 March emails nobody and isn't chased, though the barriers may be down.
3. **Should an owner be able to set aside a false "Barriers fitted"?** It still counts after Ann unticks
   Tom, who can then neither take it back nor report a problem. The home isn't chased. A double tap also
   makes two reports, so taking back one leaves the home unchased.
4. **Should a slip restart the 30 minutes?** Tom taps "On my way" and takes it back at once, at 10:29, 10:58
   and 11:27. The help emails that were due at 10:30 go at 11:57.
5. **Should two low readings have to be further apart?** Two wardens who type in the same 1.90 ten seconds
   apart, at 10:00:55 and 10:01:05, lock the home. So can one warden whom Ann never chose. And a chosen
   warden can open it with a false reading, though the viewing shows that it was their own.
6. **Should an owner be told when a former warden is appointed again?** While Tom has stood down, Ann's
   home says "Your wardens: None". Once he's appointed again he gets her code, and she isn't asked or told.
7. **Should appointing someone publish their phone number?** Ann gave hers when it was only for her wardens
   in a flood. Once a coordinator makes her a warden, any stranger who joins can read it.
8. **Should names that look alike count as one?** Beside Tom, wardens called "Tom.", "Tóm" and "Tоm" (with
   a Cyrillic о) are all accepted.
9. **Should a revealed code keep its spaces?** "5 15 25" is shown to the warden as "51525".
10. **Should a flood's emails be held back?** A stranger's made-up home took Tom's help email at 10:28, so
    Mill Cottage's went at 10:58 and not 10:30. And if Ann's edits open two homes five minutes apart, the
    second call-out waits 55 minutes.
11. **Should wardens be told when an open home's owner is disabled?** It leaves their list, and nobody is
    emailed or chased.

README.md's settled limits are as it says: "48-21" clears the reminder for "4821", the data folder has the
code in plain text, and a home is still open 30 days after its last reading.

## 9 January 2027, a second review, of d94fc73

Since mended: bugs 1 to 3. The owner has said that the questions stand as they are.

The code hasn't changed since the review above, so I looked elsewhere. In scenes I tried the reading form
left open or asleep, the order of late emails, one mailbox that's refused, invitations, a home edited in
two places, levels with commas, the tables' pages, summer time and random presses in each role. I ran the
built server with a local mail relay, odd text in emails, missing mail settings, a second server on its
data and a data file cut short. With 200 homes and 1,400 readings it stayed fast, and its page worked in
Chromium. I didn't try a release or a backup. I too found no way to get a code that should stay shut.

Each case below was seen in a scene, and starts afresh on 1 March. Ann's Mill Cottage is at 2.00 m and
trusts Tom and Una. Bugs 1 to 3 each save a reading for the wrong time, and so keep the wardens out.

### Bugs, worst first
1. **On a phone that has just woken, a reading is saved for yesterday.** Una records 1.70 (12:00) and 1.80
   (18:00). Tom opens the river's screen at 21:00, and his phone sleeps until 08:00 on 2 March (as `doze`
   in src/call_outs_screen.tests has it). Within 20 seconds he types 2.10, ticks "I took it earlier", types
   07:45, leaves the Day alone, and records it.
   - Right: the Day starts as today, so it's saved for 2 March, the home opens and Una is called out. Until
     then, the screen warns that the latest reading is over 12 hours old (rule 16).
   - Seen: the screen says "Taken 3 hours ago", with no warning, and the Day is 1 March. It says "Recorded
     2.10 m.", but that's saved before the two low readings. Tom is refused the code, and Una isn't
     emailed. If he takes a minute over the form, it's saved for the right day.
2. **The Day of a reading that's waiting to be sent changes by itself.** At 09:30, with no signal, Tom
   records 1.90 with "I took it earlier" and 09:15, leaving the Day as 1 March. The form keeps it, and
   says "Please try again". Una records 2.10 (20:00) and 1.95 (09:00 on 2 March). At 09:20 Tom comes back
   to that tab, and presses "Record reading" again.
   - Right: it's saved for 1 March, as he first sent it, and the home stays open (rules 2 and 3).
   - Seen: the Day has become 2 March, with no notice. It's saved as a second low reading in a row, and
     Tom is refused the code. It didn't happen when he had entered the Day himself.
3. **A reading is timed from the answer to "Is 1.90 m right?"** Una records 1.30 (09:30). At 10:00 Tom
   types 1.90, presses "Record reading", and leaves the tab without answering that question. Una records
   2.10 (10:20) and 1.95 (10:40). At 10:45 he comes back, and presses "Yes, record it".
   - Right: it counts from 10:00, or he's asked when he took it. SPEC.md orders readings by when they were
     taken, so the home stays open.
   - Seen: it's saved for 10:45, and Tom is refused the code.
4. **"Your barriers are up" arrives after the problem that followed it.** Una records 2.10 (10:00), and mail
   is down from 10:05 to 10:22. Tom taps "Barriers fitted" (10:10), and then reports the problem "Barrier
   has burst" (10:20).
   - Right: Ann can tell that the problem came last, from the emails' order or from their words.
   - Seen: she's sent "Tom had a problem" at 10:22, and "Tom fitted the barriers" at 10:27. Neither has a
     time, and her next email is the help email at 10:50.
5. **A phone link keeps a "(0)" that mustn't be dialled.** Tom saves his number as "0044 (0)7700 900123"
   or "(+44) (0)7700 900123", and Ann opens "My home".
   - Right: the link leaves out that 0, as it does for "+44 (0)7700 900123".
   - Seen: the first links to `tel:0044%280%297700900123`, and the second keeps its 0 too.

### For the owner to decide
These follow README.md and NOTES.md, but could hurt someone. The worst come first.
1. **Should a coordinator's invitations end when they're removed?** Cat invites a second address as a
   coordinator, and is then disabled or made a householder. The link still works, and makes a coordinator,
   who may disable the others.
2. **Should an owner be asked about an unlikely level?** With the river at 2.10, Ann types 19 for 1.9. It's
   saved with no warning, her home locks, and neither she nor Tom is emailed. A warden is asked about a
   step of half a metre.
3. **Should a problem end "I'll see to it myself"?** Ann says that at 10:00, and at 12:00 Tom reports "No
   barriers, Ann isn't here". Ann is emailed that he had a problem, but by 20:00 the home hasn't been chased.
4. **Should "Your barriers are up" be sent during a later flood?** Mail is down while Tom fits them and the
   home locks. It comes back three days later, as the home opens again. Ann is told that the river
   threatens it, and six minutes later that Tom fitted the barriers, with no date.
5. **Should an unsent reading be harder to lose?** Tom's 2.10 isn't sent, for lack of a signal. Once that's
   back, "Call-outs" says that none of his homes is threatened, and only the river's screen offers "Send
   again". Signing out erases the reading without asking.
6. **Should a call-out say "Nobody has reported going yet" when someone has?** In a flood with a high reading
   each day, it says that on the eighth day after Tom's "Barriers fitted". A warden may go in for nothing.
7. **Should inviting someone again keep their role?** The form starts at "householder", so sending an
   invited warden a new link makes them a householder, unless that's noticed and changed.
