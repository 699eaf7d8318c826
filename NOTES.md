# Notes

## Rules that must always hold
1. My station is never given an artist that it played less than its separation time ago, whatever its rests, and under any spelling that README.md's rule counts as that artist. Exactly that many minutes is enough.
2. My station is never given a song that it played less than its rest for that category ago, under any card name or from any category. Exactly that many minutes is enough.
3. Rules 1 and 2 hold through an edit, a restart and a change of builds. A card that my station played counts as played under its new artist and title too, and spellings that are one artist or one song stay one in later builds. A play that was saved with no title counts only for its artist, and README.md gives the two ways in which an upgrade can break this rule.
4. Nobody who arrives after me on a category gets a card from it while I'm still waiting, even while no artist or song clears for me. Once I've given up or left, I hold nobody up.
5. I get the first card in the rotation that can air, and `DUE` shows `0 0` for exactly the cards that can. The card then goes to the back, and the category's other cards stay as they were.
6. Every card is in exactly one category, once. An edit never moves a card, or changes another card's artist or title.
7. A refused request changes nothing. So if I'm refused I've taken no card, and takes go on after a refused edit as they did before it.
8. What the server has confirmed survives a crash. Even after one, a card has both its old artist and title, or both its new ones.

## Other rules

### Takes and the line
- A station arrives when the server gets to its `TAKE`, which is after that connection's earlier requests have been answered.
- A `TAKE` from an empty category waits for a card.
- The station at the front waits for any save that's under way, even someone else's. So a slow disk may make its `TIMEOUT` late, and a failing one may turn that into `ERR unconfirmed`, though it took nothing.
- `TAKE` with 0 seconds never waits, so it gets `TIMEOUT` if anyone is ahead, even a station whose take is just being saved. A take that's already being saved when its time runs out still gets its card.
- A `TAKE` from a category that doesn't exist gets `ERR no_such_category`, whoever is ahead. One that runs out of time while its category is being created may get `TIMEOUT`, even if that `CATEGORY` then fails.
- A waiting station that closes its connection, or just its sending side, leaves the line and gets no reply. A `TAKE` that needn't wait is carried out even if its station has already closed.
- A shutdown sends `ERR unavailable` to every station that's waiting. Places in line don't survive a restart.

### Plays and minutes
- A card counts as played in the minute when it's taken, even if the reply never arrives.
- A station's separation covers all categories and all of its connections, and a new one applies to its earlier plays too.
- A minute is a minute of the server's clock, so a play at 9:00:59 with a separation of 1 clears at 9:01:00. Timeouts ignore changes to the clock.
- If the clock is set back, plays that now seem to be in the future keep their artists and songs blocked, even with a separation and a rest of 0. `DUE` counts those minutes too, so one of its numbers can be a little over the largest rest or separation.

### Spellings
- Letters, digits and marks are Unicode's, with any numeral as a digit. So the apostrophe-like letters ʼ (U+02BC) and ʻ (U+02BB) count. A private-use or unassigned character is treated as a symbol.
- A symbol that's a compatibility form of letters counts as those letters. So "№ 1" is "No. 1", and "ABBA™" is "ABBA TM" and not "ABBA".
- The Greek iota subscript (U+0345) counts as the letter ι, and not as an accent. The capital of "ᾳ" is "ΑΙ", so rule 3 keeps those one artist.

### Memory
- The lower memory limit for `EDIT` applies to every edit, even of a card that was never played.
- `STATION` and `REST` are changes, and are refused with the others when memory is short. So only a connection that already has a station can use `DUE` then.
- `LIST` and `DUE` need about 250 bytes for an ordinary card, and up to 1.7 KB for the longest. They work if that fits in three quarters of the memory limit along with the data and the open connections, even when changes are refused. Otherwise they wait up to 30 seconds, and then get `ERR unavailable`. `DUE` is for the minute in which the server reads the rotation, which is after that wait.
- Stations and categories can't be removed.

### Connections
- Each reply is sent as soon as it's ready, even if more requests have arrived. If a client sends several and disconnects without reading, the later ones may not be carried out.
- A connection is closed after 24 hours of silence between requests, or if a line takes over 30 seconds to arrive. Waiting for a card doesn't count as silence.
