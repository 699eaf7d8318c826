# Notes

## Open questions about the spec
- **May a station be passed while nothing clears for it?** The spec says that stations get cards in the order they arrived, so no: a station that can't be served yet holds up everyone behind it on that category, until it's served, gives up or disconnects. Letting others pass would shorten their waits, but would break that sentence.
- **Who may connect?** The spec has no sign-in, so anyone who can reach the port may speak for any station and change any category. Listen on a network that only the group can reach.
- **Where do cards and separation times come from?** The spec doesn't say. Cards are managed over the same protocol, and each station states its own separation when it connects.
- **When is a card played?** Stations don't report what they air, so a card counts as played in the minute when it's taken, even if the reply never arrives.
- **How long may a station that has vanished keep its place?** The server only knows that a station has left once the close reaches it, or TCP's keepalive probes go unanswered. That took about 3 minutes for a station that lost its network, and about 7 for a close that was stuck behind a megabyte of later requests. Until then the station holds up its line, and can be given a card, which falls short of rule 5. Ending it sooner would take a heartbeat, quicker probes that also drop stations in a short outage, or a limit on what a waiting station may send.
- **Is there a longest separation?** There's none, so each artist's latest play on each station is kept forever, and no request frees it. If plays alone fill the memory, takes are refused until the server is given more: 32 MB held about 78,000 plays of the longest names. With a longest separation, older plays could be dropped.
- **Must a timeout be on time when the disk is slow?** The station at the front waits for any save that's under way, even someone else's, so its `TIMEOUT` is late by that long. If that save fails, it can get `ERR unconfirmed` though it took nothing. The alternative is to give up on time, and answer `ERR unconfirmed` whenever the disk is that slow.

## Rules that must always hold
1. My station is never given an artist that it played less than its separation time ago, under any spelling that README.md's rule counts as that artist. Exactly that many minutes is enough.
2. Nobody who arrives after me on a category gets a card from it while I'm still waiting.
3. I get the first card in the rotation that can air. It then goes to the back, and the category's other cards stay as they were.
4. Every card is in exactly one category, once.
5. If I'm refused, I've taken nothing, and once I've given up or left, I hold nobody up.
6. What the server has confirmed survives a crash, so a restart never lets an artist repeat early.
7. Spellings that are one artist stay one in later builds, and changing to a new build never lets an artist repeat early.

## Other rules
- A minute is a minute of the server's clock, so a play at 9:00:59 with a separation of 1 clears at 9:01:00. If the clock is set back, plays that now seem to be in the future keep their artists blocked, even with a separation of 0. Timeouts ignore changes to the clock.
- Letters, digits and marks are Unicode's, with any numeral as a digit. So the apostrophe-like letters ʼ (U+02BC) and ʻ (U+02BB) count. A private-use or unassigned character is treated as a symbol.
- A symbol that's a compatibility form of letters counts as those letters. So "№ 1" is "No. 1", and "ABBA™" is "ABBA TM" and not "ABBA".
- The Greek iota subscript (U+0345) counts as the letter ι, and not as an accent. The capital of "ᾳ" is "ΑΙ", so rule 7 keeps those one artist.
- A station's separation covers all categories and all of its connections, and a new one applies to its earlier plays too.
- A station arrives when the server gets to its `TAKE`, which is after that connection's earlier requests have been answered.
- The station at the front is served as soon as the minute comes, or within a second of a new card or a shorter separation. On an empty category it waits for a card.
- `TAKE` with 0 seconds never waits, so it gets `TIMEOUT` if anyone is ahead, even a station whose take is just being saved. A take that's already being saved when its time runs out still gets its card.
- A waiting station that closes its connection, or just its sending side, leaves the line and gets no reply. A `TAKE` that needn't wait is carried out even if its station has already closed.
- Each reply is sent as soon as it's ready, even if more requests have arrived. If a client sends several and disconnects without reading, the later ones may not be carried out.
- A shutdown sends `ERR unavailable` to every station that's waiting. Places in line don't survive a restart.
- A `STATION` that gets an `ERR` leaves the connection speaking for the station that it did before, if any.
- When memory is short, `REMOVE` is the only change that's accepted, so takes get `ERR unavailable` too. `LIST` still works if the listing, at about 2.5 KB a card, fits in about a twentieth of the memory limit along with the open connections. Otherwise it waits up to 30 seconds, and then gets the same.
- Stations and categories can't be removed.
- A connection is closed after 24 hours of silence between requests, or if a line takes over 30 seconds to arrive. Waiting for a card doesn't count as silence.
