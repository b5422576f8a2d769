# Notes

## Open questions about the spec
- **What happens to a mistyped reading?** The spec doesn't say. Here it can be struck out, and
  access is then worked out as if it had never been taken. So striking out a false high reading
  locks the boxes that it opened, without waiting for two more.
- **What if two readings were taken at the same time?** They'd have no order, and one reading typed
  in by two wardens would count as "two in a row". So each minute has at most one reading.
- **May an owner see their own code?** The spec opens a code only to chosen wardens, so no. An owner
  who isn't sure of it types it again, and is told if it's the one that's saved.
- **What if an owner changes their level or their wardens during a flood?** It takes effect at
  once, for the readings that are already there, even if that ends a warden's access.

## Rules that must always hold
1. A code opens only to a warden whom its owner has chosen, and who is still a warden.
2. A code opens only while the river threatens that home. That begins when a reading reaches the
   owner's level, and ends only when two readings in a row fall below it.
3. Readings count in the order that they were taken, whatever order they were typed in.
4. Every viewing is recorded, with who looked and when. Nobody can change or remove that record.
5. An owner is reminded to change a code that was viewed, until they save one that wasn't.
6. Only its owner can change a home, its code, its level or its wardens.
7. Only a warden can record a reading, in their own name, and never for a time that's still to come.
8. A reading is never altered or lost. One that's struck out stays listed, with who struck it out.

| Who | May see | May do |
|-|-|-|
| A visitor | What the board is for | Join, or sign in |
| A householder | The river. The wardens' names and phone numbers. Their own homes, with who looked and what the wardens reported | Add, change and remove their own homes. Set their own phone number |
| A warden | Also the address, owner and level of each home that trusts them. While one is threatened, its directions, its owner's phone number and the wardens' reports too | Also record readings, and strike out their own. Reveal the code of a threatened home that trusts them, and report on it |
| A coordinator | Also everyone's name, email address and role. No more of any home than a warden would | Also appoint wardens, invite, rename and disable people, name the gauge, and strike out anyone's reading |
