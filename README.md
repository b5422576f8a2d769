# Keys When the River Rises

A village flood board. Householders save their key box code, the river level that threatens their home and the wardens they trust. Wardens type in gauge readings and watch the chart. When the river reaches a home's level, its wardens are emailed, and can reveal the code, fit the barriers and report back. A warden has an hour to take back a report that was a slip. The owner sees who looked, and is reminded until they change the code.

If nobody sees to an open home for 30 minutes, or it's waiting with no warden on duty, it needs help. Its owner and its wardens who are on duty are emailed. If the owner allows it, so are the coordinators, who see whom to phone under "Ring round". Wardens go off duty on their account's screen.

## Starting it

    ADMIN_EMAIL=you@example.com ADMIN_PASSWORD=a-long-password stet run --watch

Open http://127.0.0.1:8081, and sign in with those as the coordinator. Under People, give yourself a name and invite the wardens. Householders join by themselves, with a code that's mailed to them. `stet run` prints each email instead of sending it, and needs Node 22.15 or later.

Any coordinator can demote or disable another. None can see a code unless its owner chose them, but they do decide who is a warden and under what name.

## Limits
**People**
- **Anyone may join, without approval.** So a stranger can add any address, and its call-out looks like any other, as does its place under "Ring round". A coordinator can disable them, which takes their homes off the wardens' lists.
- **An invitation outlives the coordinator who sent it,** even one that makes another coordinator. After disabling or demoting a coordinator, withdraw any invitation under People that you don't recognise.

**Codes**
- **"48-21" and "1248" are different codes from "4821",** and either clears the reminder to change it. Many boxes take their digits in any order, so choose different ones, as the form warns.
- **Codes are saved unencrypted.** Whoever can read the data folder or a backup can read them, and that isn't recorded. Guard those as you would the keys.
- **Access has no time limit.** If the readings stop, a home stays open, and its wardens are asked for a reading each morning.
- **An owner isn't asked about an unlikely level.** Typing 19 for 1.9 is saved, and keeps the wardens out. Check "Opens at" under "My home" after saving.

**Whether anyone is seeing to a home**
- **A problem doesn't end "I'll see to it myself".** The owner is emailed about the problem, but the home isn't chased. An owner who can't go after all should press "Take that back".
- **A home that locks by mistake forgets that anyone was seeing to it,** even once the reading or level that locked it is corrected. It's chased until someone says so again. Its problems do come back.
- **A second flood can be undone.** If a home never locked, and a correction or a new level closes the seven days between its two floods, what was said in the first counts again. The home may then not be chased, though the call-out says that nobody has gone. A warden who finds the barriers down should report a problem, and an owner should take back an old promise.
- **Earlier releases didn't save when a home locked.** One that's threatened at the upgrade starts with the reports and promise that it had then, even if a correction had already hidden a problem or brought back an old report.

**Known bugs**
- **A reading that the network holds up for minutes is saved for when it arrives,** and can be saved twice if it's also sent again. Two low readings can lock the wardens out. After a bad signal, check the list of readings, strike out any that's wrong, and use "I took it earlier" if one is then missing.
- **A fresh report can be dropped after one is taken back,** if the reply to the first was lost. The page then says "That was the same as your earlier try". Tap the button once more.
- **After mail has been down, a call-out may arrive that's no longer true,** if the warden has stood down, or if that home has locked while another is open. Look at "Call-outs" before setting off.
- **The email about a viewing is lost if the owner is disabled while it's waiting to go.** The viewing is still under "Who has looked", so an owner should look there once they're enabled.
- **After mail has been down, emails about reports can arrive out of order,** such as "Your barriers are up" after the problem that followed it. "My home" has them in order, with their times.
- **A phone link keeps the "(0)" in a number that begins "0044" or "(+44)",** so it dials wrongly. Save the number as "07700 900123" or "+44 7700 900123".

## What's proved, and what's tested
`stet prove` shows the rules below for every input, apart from what's marked as only tested. The proofs are about calls that don't panic, and take Stet's store and sign-in on trust. They end at the server's reply, so they say nothing of the page or of sending emails.

A reading or report *stands* until it's struck out or taken back. A home is *open* while it's threatened and its owner's account isn't disabled, and otherwise it's *locked*. A threat is always worked out afresh, from the readings that stand and the home's present level. So a late reading, a striking out or a new level can move its start, and change which reports belong to it. A *spell* is one unbroken time that the board has had a home as threatened. It begins and ends with a change, and no correction moves it.

**The river**
- A home is threatened exactly from when a reading reaches its level until two in a row fall below, in the order that they were taken. That its "Locked", "Threatened" or "Easing" badge agrees is only tested.
- Only a warden can record a reading, and only in their own name. One that's typed in with its time is accepted exactly when that minute is free, in the last 30 days and not still to come, and is saved as given. It's only tested that one which was taken just now is saved with the right level and time.
- A reading that's sent again changes nothing if that warden has one of that level within two minutes of it, even one that's struck out. Any other is accepted and saved as if it had been typed in with its time. That they're told of the striking out is only tested.
- No change alters or loses a reading. Its warden or a coordinator can strike it out, and nobody else can. Whether a home is threatened is then worked out from all the other readings.
- The list for a period has each of its readings, in order and with its own level and time, and a struck one says who struck it out.

**Codes and viewings**
- A code is revealed exactly when its home is open and the caller is a warden whom the owner chose. Each time, a viewing is added, with that code, the time, the address and the warden's name.
- The board has no other way to read a code, which the compiler checks, and a refusal never has one. The proofs wouldn't stop a new feature from testing guesses at a code.
- Each new viewing is saved with the reading that began the threat and the latest to reach the home's level, going by the readings that stood at that moment.
- It's also saved with just the low readings that were taken after that latest high one and had been struck out. They're in the order taken, each with the name that whoever struck it out then had.
- No change alters or removes a viewing. It keeps the warden's name, however they're renamed.
- An owner's list has each of their viewings once, as it was saved, and nobody else's. It also gives the present name of anyone who's been renamed, and says "Still in use" exactly while one of the owner's boxes has that code. The marks "their own" and "Later struck out" are only tested.
- An owner's screens remind them to change a home's code exactly while the saved one has been viewed, at any of their homes.
- Putting a space of any kind in a code doesn't make it a different one. It's only tested that capitals, wide characters and invisible marks don't either, that no code is accepted which would be revealed with a space, that every key of a keypad is kept, and that codes which were saved earlier are converted.

**Homes**
- Only its owner can change or remove a home, or change its code. An edit that's accepted is saved as they made it. Only a coordinator changes a person's name.
- A warden's list has every home that trusts them, unless its owner is disabled, with the directions exactly while it's open.
- Only its owner and chosen wardens can learn a home's address, level or directions from the lists of homes, call-outs, reports, viewings and readings, or from a refusal. While it's locked, only its owner can learn the directions. "Ring round" has its own rule, below. It's only tested that other replies keep these secret, and that a call-out shows nothing else to the wrong warden, such as reports or a phone number. Nothing is proved about how long a reply takes.

**Reports**
- A report is accepted exactly when it's from a warden who could reveal the code. It's in their name, never changes, and is removed only with its home.
- Later reports never hide a problem. An owner's list of homes has each problem that stands and is under 30 days old. Only its owner gets a home's "All reports", which has every one.
- A call-out has just those problems under seven days old that were made since the threat began, or since the earliest start that's saved for this spell. Any other report that it lists is under seven days old, and from both this threat and this spell.
- When a home's spell is brought up to date, one that goes on keeps its start and every problem that it had, and any other begins then. That this is done after each change that could matter is only tested. So it's partly proved and partly tested that no correction or edit hides a problem, or brings back another report from before the home locked.
- Only the warden who made a report can take it back. They can exactly while it stands, is under an hour old and is on a home that they could still report on. Their call-out offers just those, even one from before this threat. Nothing undoes it, and it changes nobody's access to a code.
- A report that's been taken back is never on an owner's list of homes, and is on a call-out only if it's a problem. There and in "All reports", just those reports are marked as taken back.

**Chasing a home**

The server saves when each home's wait began, and these rules go by what it saved. Three things that they depend on are only tested:
- that a wait is worked out again after each change that could alter it, such as taking back a report
- finding when this flood began, which includes noticing a second flood, and keeping each home's spell up to date
- keeping track of who is still a warden or coordinator, to decide who is on duty and who is emailed

Given those, this is proved:
- When its wait is worked out, a home is waiting exactly if it's open and none of these is so: its barriers were fitted with no problem since, its latest report is "On my way" and under an hour old, or its owner is seeing to it. Reports that were taken back don't count, and nor does a report or promise from before this flood or this spell.
- Working it out again keeps the start of a wait that goes on, unless there's a second flood. No change backdates a wait.
- An owner's list and a call-out say "Needs help" exactly while the home is open and has waited 30 minutes, or is waiting with no warden on duty. So a locked home never does.
- Only a coordinator gets the "Ring round" list. It has each ticked home that needs help and no others, longest waiting first, with its address and when its wait began. It gives away no other home's address, level or wardens, and no directions, codes or reports, beyond whether a home is waiting.
- The homes that are picked for a help email all need help. Each is the reader's own, has chosen them, or is ticked and they're a coordinator. Only the reader's own come with an address. That everyone who should be told gets an email is only tested.
- Only its owner can say that they'll see to a home or take that back, which they can exactly while it's open. Nobody changes someone else's time off. None of this changes who gets a code.

That each minute has at most one reading, and each home a key box, is checked on every change.

Everything else is only tested, by `stet test --thorough --scripts`, mostly in scenes that run the real page against the real server. That includes:
- that the viewing, its reminder and its email are saved before the code is sent, with each single fault that the simulation has, such as a crash or a full disk
- that a reading which is sent again after a lost signal counts once, from when it was first tried. It can still be saved twice if the first try arrives minutes late
- that a reading counts from the press of "Record reading", that its Day never changes by itself once a Time is typed, and that the river's screen catches up on waking, with the page left open or asleep at each point. The sleep is simulated
- which reports and promise a call-out has after each change, against a model that remembers what it has shown
- that an owner is told their wardens can see the code exactly if one could
- that a repeated request doesn't fetch the code again
- a few orders of two reveals and a change of code at once. `stet test --for 1m` tries more
- that the other exports give away nothing about a home, or of its code to a chosen warden in a flood, and that a disabled warden is signed out
- that an owner's edit to a home is accepted, that the latest six reports are shown and in what order, and who gets an owner's phone number
- that a change is refused exactly when it would give a warden or coordinator another's name
- waits, and who is told of them, against a minute-by-minute model, with late and struck readings, with reports that are taken back and with the server stopped
- which days a warden can be off duty until, that nobody else learns the date, and whose phone numbers a coordinator gets
- every email, including the help emails and the 30 minutes between them, the reminders, the call-out for a second flood, the request for a reading and what's sent after mail has been down
- that a report's email is never sent after the one that takes it back, even if an earlier release queued it or the home has been removed
- that viewings, codes, shared names, open homes, threats and reports which earlier releases saved are still read, from the data in test/
- that the compiler refuses an export which takes a code and then fails with it, by test/unrecorded_reveal.sh
- everything on the page, including the chart, and turning a typed date and time into a moment

## Finding your way
NOTES.md has the rules. In src/, start with threat.stet (when a home is threatened), spells.stet (what's remembered while it stays so), opening.stet (revealing a code), waiting.stet and help.stet (when a home is chased), access.stet (who may see what), rules.stet (what every change has to keep) and privacy.stet (the proofs that replies keep secrets). The page starts in site/src/app.stet.

The page uses Stet's look, data tables, dialogs, menus, toasts, tooltips and icons. It leaves out five parts that might have fitted:
- a data table for "Ring round", since its order is fixed and each home has its own list of people, as a call-out has
- RelativeTime, since its tooltip goes by the device's time zone, and can't be replaced
- MultiSelect, since a village has few wardens, and tick boxes show them all at once to people who seldom use the form
- tabs, since the chart's periods filter both the chart and the table, and aren't separate panels
- zoomable, since it would enlarge the chart as a picture, where the periods redraw its axes

## Putting it online
Stet's pages are experimental. The codes are saved unencrypted, so guard the data folder and its backups as you would the keys, and serve the board over TLS.

For a hosting service, run `stet release --verify --target x86_64-linux-gnu` and then `stet deploy docker`, which adds a Dockerfile and out/backup. Ship everything in out/, and give it these settings. `stet doc DEPLOY BACKUPS` has the rest.
- HOST=0.0.0.0 serves other machines, and PORT is 8080 by default. HOSTS lists the names that people call it by, separated by commas, such as notes.example.com or a router's nas.lan or nas.fritz.box. The server refuses any other, apart from an address or a local name such as localhost.
- STET_BEHIND_PROXY=https says that a proxy in front of it handles TLS. With no proxy, as on a local network, set it to `none`. Passwords and cookies then travel unencrypted.
- DATA is the folder that it saves in, which has to be on a disk that lasts. After the first start, set DATA_THERE=1, so that it won't start empty if that disk is missing. Back it up with `out/backup --from FOLDER --to NEW_FOLDER`, and never with cp.
- ADMIN_EMAIL and ADMIN_PASSWORD add a coordinator. Use an address that's yours, since its mail can reset the password. If no coordinator can sign in, a new address adds another.
- SMTP is the mail relay's HOST:PORT, and SMTP_LOGIN is user:password@HOST if it needs a login. MAIL_FROM is the sender's address, and SITE_URL is where a mail's links lead. Without mail nobody can join, and no alert is sent.
