# Keys When the River Rises

This is a flood board for a village. It lets a neighbour get into your house and fit its door barriers while you're away, but only when a flood is near.

Each householder saves their key box code, the river level that threatens their home and the flood wardens they trust. Wardens type in readings from the river gauge, and watch the chart. When a reading reaches a home's level, the home *opens*. Its wardens get a *call-out*, by email and on the board, and can reveal the code. They then report "On my way", "Barriers fitted" or a problem, and have an hour to take back a slip. The home *locks* again after two readings in a row below its level. Its owner sees each *viewing* of the code, and is reminded until they change it.

If nobody sees to an open home for 30 minutes, or none of its wardens is on duty to do so, it *needs help*. The board then chases it, by emailing its owner and its wardens who are on duty. If the owner allows it, the coordinators are told too, and see whom to phone under "Ring round". A high reading that comes over seven days after the last, at a home that never locked, is a *second flood*, and starts all this afresh. Wardens go off duty on their account's screen.

Coordinators run the board. They decide who is a warden and under what name, and any of them can demote or disable another. None can see a code unless its owner chose them.

## Trying it
You need Stet, and Node 22.15 or later. In this folder, start the server:

    ADMIN_EMAIL=you@example.com ADMIN_PASSWORD=a-long-password stet run 2>&1 | grep -E 'listening|mail:'

The first build can take a minute, and then it prints that it's listening. It also prints each email instead of sending it. Leave off the `grep` to see its whole log, and any error.

Open http://127.0.0.1:8080, and play three people in turn. Use the password `a-long-password` for them all. To sign out, press your name at the top right and then "Sign out".

1. **The coordinator invites a warden.** Sign in as `you@example.com`. Under "People", press "Invite someone". Enter `Tom` and `tom@example.com`, choose the role "warden", and press "Invite". Sign out.
2. **Tom accepts.** Open the link that was printed, which begins `http://127.0.0.1:8080/reset#`, without its quotation marks. Type the password, and press "Set password" and then "Sign in with it". That brings up the form for signing in.
3. **Ann joins.** On that form, press "Create an account". Enter `ann@example.com`, `Ann` and the password, and press "Join". Type the code that was printed, and press "Join" again.
4. **Ann adds her home.** Under "My home", press "Add your home". Enter the address `Mill Cottage` and the level `2.00`, tick Tom, enter the code `4821`, and press "Add home". It's shown as "Locked". Sign out.
5. **The river rises.** Sign in as `tom@example.com`. Type the level `2.10`, and press "Record reading". Tom's "Flood call-out" email is printed, and so is one to Ann.
6. **Tom reveals the code.** Under "Call-outs", press "Reveal code" and then "Reveal it". The screen shows 4821. Sign out.
7. **Ann sees who looked.** Sign in as `ann@example.com`, and open "My home". It says "A warden has seen your code.", and "Who has looked" lists Tom, the time and the reading that opened her home.

Press Ctrl-C to stop the server. It saves everything in the folder data/, so delete that before you start a real village.

## Limits
**People**
- **Anyone may join, without approval.** So a stranger can add any address, and its call-out looks like any other, as does its place under "Ring round". A coordinator can disable them, which takes their homes off the wardens' lists.
- **An invitation outlives the coordinator who sent it,** even one that makes another coordinator. After disabling or demoting a coordinator, withdraw any invitation under People that you don't recognise.

**Codes**
- **"48-21" and "1248" are different codes from "4821",** and either clears the reminder to change it. Many boxes take their digits in any order, so choose different ones, as the form warns.
- **Codes are saved unencrypted.** Whoever can read the data folder or a backup can read them, and that isn't recorded. Guard those as you would the keys.
- **Access has no time limit.** If the readings stop, a home stays open, and its wardens are asked for a reading each morning.
- **An owner isn't asked about an unlikely level.** Typing 19 for 1.9 is saved, and keeps the wardens out. Check "Opens at" under "My home" after saving.

**Whether anyone is seeing to a home**
- **A problem doesn't end "I'll see to it myself".** The owner is emailed about the problem, but the home isn't chased. An owner who can't go after all should press "Take that back".
- **A home that locks by mistake forgets that anyone was seeing to it,** even once the reading or level that locked it is corrected. It's chased until someone says so again. Its problems do come back.
- **A second flood can be undone.** If a home never locked, and a correction or a new level closes the seven days between its two floods, what was said in the first counts again. The home may then not be chased, though the call-out says that nobody has gone. A warden who finds the barriers down should report a problem, and an owner should take back an old promise.
- **Earlier releases didn't save when a home locked.** One that's threatened at the upgrade starts with the reports and promise that it had then, even if a correction had already hidden a problem or brought back an old report.

**Known bugs**
- **A reading that the network holds up for minutes is saved for when it arrives,** and can be saved twice if it's also sent again. Two low readings can lock the wardens out. After a bad signal, check the list of readings, strike out any that's wrong, and use "I took it earlier" if one is then missing.
- **A fresh report can be dropped after one is taken back,** if the reply to the first was lost. The page then says "That was the same as your earlier try". Tap the button once more.
- **After mail has been down, a call-out may arrive that's no longer true,** if the warden has stood down, or if that home has locked while another is open. Look at "Call-outs" before setting off.
- **The email about a viewing is lost if the owner is disabled while it's waiting to go.** The viewing is still under "Who has looked", so an owner should look there once they're enabled.
- **After mail has been down, emails about reports can arrive out of order,** such as "Your barriers are up" after the problem that followed it. "My home" has them in order, with their times.
- **A phone link keeps the "(0)" in a number that begins "0044" or "(+44)",** so it dials wrongly. Save the number as "07700 900123" or "+44 7700 900123".

## What's proved, and what's only tested
A proof covers every possible input, and a test covers only those that it tries. `stet prove --thorough` checks the proofs, and `stet test --thorough --scripts` runs the tests.

The proofs are about the server's answers and what it saves. They say nothing of the page, of sending emails, of how long an answer takes or of a request that stops at a bug, and they take Stet's own storage and sign-in on trust.

### Proved
**Who gets a code**
- A warden gets a code exactly when its owner chose them, the river threatens that home, and the owner's account isn't disabled. Being off duty, needing help and taking back a report make no difference.
- The river threatens a home from when a reading reaches its level until two in a row fall below it. Readings count in the order that they were taken, and one that's struck out as a mistake doesn't count.
- The compiler checks that the board has no other way to read a code, and no refusal has one in it. That wouldn't stop a new feature from testing guesses at a code.

**Who looked**
- Each time that a code is revealed, the board saves a viewing with the warden's name, the time, the address and which code it was. Nothing changes or removes a viewing, even if the warden is renamed.
- A viewing says why the home was open. It has the reading that opened it and the latest to reach its level. It also has any low reading since then that had been struck out, and who did that.
- An owner sees each of their own viewings once, and nobody else's. They're told the present name of anyone who has been renamed, and whether that code is still in use.
- An owner's screens remind them to change a code exactly while it's one that a warden has seen, at any of their homes. Adding a space doesn't make it a new code.

**Readings**
- Only a warden can record a reading, and only in their own name. One that's typed in with its time is saved as given, exactly when that minute is free, in the last 30 days and not still to come.
- Sending a reading again saves nothing if that warden has one of the same level within two minutes of it, even one that's struck out. Otherwise it's treated as if it had been typed in with its time.
- No reading is ever altered or lost. Its warden or a coordinator can strike it out, and nobody else can. The list for a period has all of its readings in order, and says who struck any out.

**Homes and privacy**
- Only its owner can change or remove a home, or change its code, and an edit that's accepted is saved as they made it. Only a coordinator can change a person's name.
- Only its owner can say that they'll see to a home or take that back, which they can exactly while it's open. Nobody can change someone else's time off.
- A warden's list has every home that trusts them, unless its owner is disabled. It has the directions exactly while the home is open.
- The lists of homes, call-outs, reports, viewings and readings tell a home's address, level and directions to nobody but its owner and its chosen wardens, and nor do the refusals. While it's locked, only its owner can learn the directions.
- Only a coordinator gets "Ring round". It lists just the homes that need help and whose owners allow it, longest waiting first. It gives away no other home's address, level or wardens, and no directions, codes or reports, beyond whether a home is waiting.

**Wardens' reports**
- A report is accepted exactly when its warden could reveal the code. It's in their name, never changes, and is removed only with its home.
- Only the warden who made a report can take it back. They can do so once, exactly while it's under an hour old and they could still report on that home, and their call-out offers just those reports.
- A report that's been taken back is off its owner's list of homes. It stays on a call-out only if it's a problem, and is marked as taken back there and under "All reports", which only the owner can open.
- Later reports never hide a problem. An owner's list has each one under 30 days old that hasn't been taken back. A call-out has each one under seven days old that was made since the river began to threaten the home, and no report that's older than seven days.

### Partly proved
To chase a home, the board saves when it last became threatened and when it began to wait for someone. It's only tested that those are brought up to date after every change that matters. Finding when the present flood began, which includes noticing a second flood, and keeping track of who is still a warden or coordinator, are only tested too. Given those, these are proved:
- While a home stays threatened, no correction or edit takes a problem off its call-out. Once it has stopped being threatened, no other earlier report is listed as part of a later flood.
- An open home is waiting unless its barriers were fitted with no problem since, its latest report is "On my way" and under an hour old, or its owner is seeing to it. Nothing counts that was taken back, or was said before this flood or before the home last became threatened.
- A wait is never backdated, and one that goes on keeps its start unless there's a second flood.
- The owner's and wardens' screens say "Needs help" exactly while an open home has waited 30 minutes, or is waiting with no warden on duty. A locked home never needs help.
- Each home that's picked for a help email does need help. It's the reader's own, or has chosen them, or allows coordinators to be told and they are one. Only the reader's own homes come with an address.

### Checked on every change
The server refuses any change that would give one minute two readings, or leave a home without a key box.

### Only tested
Everything else is only tested. Most of the tests run the real page against the real server, with a simulated clock, network and disk. They cover:
- **The page.** That includes the chart, the "Locked", "Threatened" and "Easing" badges, the marks "their own" and "Later struck out", and whether an owner is told that their wardens can see the code.
- **Every email.** The tests check who gets each, when it goes and what's sent after mail has been down. They also check that a report's email never follows the one that takes it back.
- **A reading's time.** It counts from the press of "Record reading" or from the time that was typed, even if the signal is lost, the phone sleeps or the clocks change. A warden is told if one that they send again was struck out.
- **Crashes and races.** A code never gets out before its viewing is saved, with any single fault such as a crash or a full disk. Repeating a request doesn't fetch the code again. Only a few orders of simultaneous requests are tried, and `stet test --for 1m` tries more.
- **Waits and call-outs over time.** They're compared with simple models through late readings, corrections, reports that are taken back and a stopped server. So is the choice of the latest six reports.
- **The rest of privacy.** No other answer gives away a home or its code. Phone numbers, reports and the end of a warden's time off go only to those who should have them, and a disabled warden is signed out.
- **Codes and names.** Capitals, wide characters and invisible marks make no difference to a code, and every key of a keypad is kept. No warden can be given another's name.
- **Ordinary use.** An owner's edit to a home is accepted, and a warden can choose any allowed day to be off duty until.
- **Upgrades.** The data and queued emails in test/old_data, which earlier releases saved, still work. So do an older page and its unsent readings.
- **A reveal with no record.** test/unrecorded_reveal.sh adds code that would take a key box code and then fail, and expects the compiler to refuse it.

## Putting it online
Stet's pages are experimental. Serve the board over TLS.

Run `stet release --target x86_64-linux-gnu`, and ship everything in out/. The server is out/main, and takes these settings as environment variables.
- HOST=0.0.0.0 serves other machines, and PORT is 8080 by default. HOSTS lists the names that people call it by, separated by commas, such as floods.example.com. The server refuses any other, apart from an address or a local name such as localhost.
- STET_BEHIND_PROXY=https says that a proxy in front of it handles TLS. With no proxy, as on a local network, set it to `none`. Passwords and cookies then travel unencrypted.
- DATA is the folder that it saves in, which has to be on a disk that lasts. After the first start, set DATA_THERE=1, so that it won't start empty if that disk is missing.
- ADMIN_EMAIL and ADMIN_PASSWORD add a coordinator, who can give themselves a name under "People". Use an address that's yours, since its mail can reset the password. If no coordinator can sign in, a new address adds another.
- SMTP is the mail relay's HOST:PORT, and SMTP_LOGIN is user:password@HOST if it needs a login. MAIL_FROM is the sender's address, and SITE_URL is where a mail's links lead. Without mail nobody can join, and no alert is sent.

To back it up, stop the server and copy the DATA folder, and never copy it while the server runs. To restore it, start the server with DATA set to that copy. Take a backup before each upgrade, since an earlier release may refuse newer data.

Stet's extra tools are a separate download. With them, `stet deploy docker` adds a Dockerfile and out/backup, and `out/backup --from FOLDER --to NEW_FOLDER` backs up a server that's running.

## Finding your way
NOTES.md has the rules, and AGENTS.md has what to know before changing the code. The page starts in site/src/app.stet. The server is in src/, where these are the files to read first:
- threat.stet says when the river threatens a home, and opening.stet reveals a code.
- access.stet says who may see what, rules.stet has what every change must keep to, and privacy.stet proves that answers keep secrets.
- cut_offs.stet says which reports count, cover.stet whether anyone is seeing to a home, and waits.stet whether it needs help.
- alerts.stet, reminders.stet and help_emails.stet decide who is emailed. last_check.stet drops a queued email that's no longer true.

The page uses Stet's look, data tables, dialogs, menus, toasts, tooltips and icons. It leaves out five parts that might have fitted:
- a data table for "Ring round", since its order is fixed and each home has its own list of people, as a call-out has
- RelativeTime, since its tooltip goes by the device's time zone, and can't be replaced
- MultiSelect, since a village has few wardens, and tick boxes show them all at once to people who seldom use the form
- tabs, since the chart's periods filter both the chart and the table, and aren't separate panels
- zoomable, since it would enlarge the chart as a picture, where the periods redraw its axes
