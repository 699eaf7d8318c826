# Notes

## Open questions about the spec
None.

## Rules that must always hold
1. My station is never given an artist that it played less than its separation time ago, under any spelling that README.md's rule counts as that artist. Exactly that many minutes is enough.
2. Nobody who arrives after me on a category gets a card from it while I'm still waiting, even while nothing clears for me.
3. I get the first card in the rotation that can air. It then goes to the back, and the category's other cards stay as they were.
4. Every card is in exactly one category, once.
5. If I'm refused, I've taken nothing, and once I've given up or left, I hold nobody up. I've left once the server sees my close, or finds my connection dead.
6. What the server has confirmed survives a crash, so a restart never lets an artist or a song repeat early.
7. Spellings that are one artist or one song stay one in later builds, and changing to a new build never lets an artist repeat early. Nor a song, if its play was saved with a title. README.md gives the two limits on this.
8. My station is never given a song that it played less than its rest for that category ago, under any card name, from any category, or after a restart. Exactly that many minutes is enough.
9. `DUE` shows `0 0` for exactly the cards that can air on my station.
10. A rest never lets an artist repeat early, or lets anyone pass me in line.
11. An edit never moves, loses or doubles a card, and never changes another card's artist or title.
12. A card has both its old artist and title, or both its new ones, even after a crash.
13. Rules 1 and 8 hold through an edit. A card that my station played counts as played under its new artist and title too.
14. A refused edit changes nothing, and takes go on as before it.

## Other rules
- There's no sign-in, so anyone who can reach the port may speak for any station and change any category. Cards, separations and rests are set over the protocol.
- A card counts as played in the minute when it's taken, even if the reply never arrives.
- There's no longest separation or rest, so each artist's and each song's latest play on each station is kept for good.
- There's no heartbeat, so a station that has vanished keeps its place until its timeout, or until it has left as rule 5 says.
- The station at the front waits for any save that's under way, even someone else's. So a slow disk may make its `TIMEOUT` late, and a failing one may turn that into `ERR unconfirmed`, though it took nothing.
- A minute is a minute of the server's clock, so a play at 9:00:59 with a separation of 1 clears at 9:01:00. If the clock is set back, plays that now seem to be in the future keep their artists and songs blocked, even with a separation and a rest of 0, and `DUE` counts those minutes too. Timeouts ignore changes to the clock.
- Letters, digits and marks are Unicode's, with any numeral as a digit. So the apostrophe-like letters ʼ (U+02BC) and ʻ (U+02BB) count. A private-use or unassigned character is treated as a symbol.
- A symbol that's a compatibility form of letters counts as those letters. So "№ 1" is "No. 1", and "ABBA™" is "ABBA TM" and not "ABBA".
- The Greek iota subscript (U+0345) counts as the letter ι, and not as an accent. The capital of "ᾳ" is "ΑΙ", so rule 7 keeps those one artist.
- A station's separation covers all categories and all of its connections, and a new one applies to its earlier plays too.
- An edit carries over no play of the old artist's other songs. So if "Blondei | Call Me" was played, correcting only "Blondei | Atomic" lets that air, and correcting "Call Me" holds both back.
- Once a play that was saved with no title has followed an edit, it follows the new artist's cards through their edits too.
- `DUE` is for the minute in which the server reads the rotation, which is after any wait for memory. Its numbers are exact, so one can be a little over the largest rest or separation if the clock was set back.
- A station arrives when the server gets to its `TAKE`, which is after that connection's earlier requests have been answered.
- The station at the front is served as soon as the minute comes, or within a second of a new or edited card, a shorter separation or a shorter rest. On an empty category it waits for a card.
- `TAKE` with 0 seconds never waits, so it gets `TIMEOUT` if anyone is ahead, even a station whose take is just being saved. A take that's already being saved when its time runs out still gets its card.
- A `TAKE` from a category that doesn't exist gets `ERR no_such_category`, whoever is ahead. One that runs out of time while its category is being created may get `TIMEOUT`, even if that `CATEGORY` then fails.
- A waiting station that closes its connection, or just its sending side, leaves the line and gets no reply. A `TAKE` that needn't wait is carried out even if its station has already closed.
- Each reply is sent as soon as it's ready, even if more requests have arrived. If a client sends several and disconnects without reading, the later ones may not be carried out.
- A shutdown sends `ERR unavailable` to every station that's waiting. Places in line don't survive a restart.
- A `STATION` that gets an `ERR` leaves the connection speaking for the station that it did before, if any.
- When memory is short, `REMOVE` is the only change that's accepted, so takes and `REST` get `ERR unavailable` too. The slightly earlier limit on `EDIT` applies to every edit, even of a card that was never played. `STATION` is a change, so only a connection that already has a station can use `DUE` then.
- `LIST` and `DUE` need about 250 bytes for an ordinary card, and up to 1.7 KB for the longest. They work if that fits in three quarters of the memory limit along with the data and the open connections, even when changes are refused. Otherwise they wait up to 30 seconds, and then get `ERR unavailable`.
- Stations and categories can't be removed.
- A connection is closed after 24 hours of silence between requests, or if a line takes over 30 seconds to arrive. Waiting for a card doesn't count as silence.
