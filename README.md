# Keys When the River Rises

A village flood board. Householders save their key box code, the river level that threatens their home and the wardens they trust. Wardens type in gauge readings and watch the chart. When the river reaches a home's level, its wardens are emailed, and can reveal the code, fit the barriers and report back. The owner sees who looked, and is reminded until they change the code.

## Starting it

    ADMIN_EMAIL=you@example.com ADMIN_PASSWORD=a-long-password stet run --watch

Open http://127.0.0.1:8081, and sign in with those as the coordinator. Under People, give yourself a name and invite the wardens. Householders join by themselves, with a code that's mailed to them. `stet run` prints each email instead of sending it, and needs Node 22.15 or later.

Any coordinator can demote or disable another. None can see a code unless its owner chose them, but they do decide who is a warden and under what name.

## What's proved, and what's tested
`stet prove` shows these for every input. The proofs are about calls that don't panic, and take Stet's store and sign-in on trust.
- A home counts as threatened exactly from when a reading reaches its level until two in a row fall below, going by the times that the readings are saved under. Saving each under the time that it was taken, and leaving out one that's struck out, are only tested.
- Only one function can take a code out of its key box, which the compiler checks. It gives the code exactly when the caller is a warden whom the owner chose, the home is threatened and the owner hasn't left. It also adds a viewing of that code in that warden's name, and the code then counts as seen.
- Each new viewing is saved with the reading that began the threat, going by the home's level and the readings that stood at that moment. By those, the home was locked before that reading and has been open ever since. Picking the latest high reading is only tested.
- No change alters or removes a viewing, and the function that lists a viewing's readings takes their levels and times from that viewing alone. The marks "their own" and "Later struck out" are only tested.
- Only its owner can change or remove a home, or change its code.
- Only a warden records a reading, in their own name and not for the future. No change alters or loses one, and only its warden or a coordinator strikes it out.
- Only a chosen warden reports on a home, and only a coordinator changes a name.

That each minute has at most one reading, and each home a key box, is checked on every change.

The rest is only tested, by `stet test --scripts`, mostly in scenes that run the real page against the real server. That includes:
- that the viewing is on disk before the code is sent, even through a crash, and that a repeated request doesn't fetch the code again
- that no reply gives a home's address, level, directions or code to the wrong person, even by a refusal
- showing owners their viewings and reminders, and every email
- that a viewing which was saved without "Opened by" is still shown, from the data in test/earlier_data
- everything on the page, including the chart, and turning a typed date and time into a moment

## Finding your way
NOTES.md has the rules. In src/, start with threat.stet (when a home is threatened), opening.stet (revealing a code), access.stet (who may see what) and rules.stet (what every change has to keep). The page starts in site/src/app.stet.

The page uses Stet's look, data tables, dialogs, menus, toasts, tooltips and icons. It leaves out three parts that might have fitted:
- MultiSelect, since a village has few wardens, and tick boxes show them all at once to people who seldom use the form
- tabs, since the chart's periods filter both the chart and the table, and aren't separate panels
- zoomable, since it would enlarge the chart as a picture, where the periods redraw its axes

## Putting it online
Stet's pages are experimental. The codes are saved unencrypted, so whoever can read the data folder or a backup can read them, and that isn't recorded. Guard both as you would the keys, and serve the board over TLS.

For a hosting service, run `stet release --verify --target x86_64-linux-gnu` and then `stet deploy docker`, which adds a Dockerfile and out/backup. Ship everything in out/, and give it these settings. `stet doc DEPLOY BACKUPS` has the rest.
- HOST=0.0.0.0 serves other machines, and PORT is 8080 by default. HOSTS lists the names that people call it by, separated by commas, such as notes.example.com or a router's nas.lan or nas.fritz.box. The server refuses any other, apart from an address or a local name such as localhost.
- STET_BEHIND_PROXY=https says that a proxy in front of it handles TLS. With no proxy, as on a local network, set it to `none`. Passwords and cookies then travel unencrypted.
- DATA is the folder that it saves in, which has to be on a disk that lasts. After the first start, set DATA_THERE=1, so that it won't start empty if that disk is missing. Back it up with `out/backup --from FOLDER --to NEW_FOLDER`, and never with cp.
- ADMIN_EMAIL and ADMIN_PASSWORD add a coordinator. Use an address that's yours, since its mail can reset the password. If no coordinator can sign in, a new address adds another.
- SMTP is the mail relay's HOST:PORT, and SMTP_LOGIN is user:password@HOST if it needs a login. MAIL_FROM is the sender's address, and SITE_URL is where a mail's links lead. Without mail nobody can join, and no alert is sent.
