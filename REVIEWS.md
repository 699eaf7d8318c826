# Reviews

## 2027-01-07, of b3a2e44
Two bugs, both seen in the built server. The second is small.

### Bugs
**1. One `EDIT` can stop every station until a restart, with memory only about half full.**
- Input: start with `STET_MEMORY=32M`. Send `CATEGORY h`, and `ADD h cN Artist N | Song N` for N from 0 to 1999. Each of 40 stations sends `STATION sN 0` and then `TAKE h` 2,000 times, so all have played the whole category. Then correct the cards one at a time, with `EDIT cN Fixed N | Song N`.
- Right answer: `OK`, since the data takes about 17 MB, and README.md says that changes are refused from about 70% of the limit. If the edit has to be refused, takes must go on, since nothing has changed after an `ERR`. README.md puts an edit at "a play on every station".
- What it did: 48 edits got `OK`, and takes worked between them. The 49th got `ERR unavailable`, and from then on so did `TAKE`, `STATION` and `ADD`. A take still did over two minutes later. The log said "a command took too much memory and is undone. Until the next start, commands that may grow the state are refused from 45% of the limit". After a restart takes worked, and the same edit stopped them again. No data was lost.
- Also seen with `STET_MEMORY=128M` and 170 stations (69 MB of data), and on the very first edit with 40 stations and 2,048 cards, or 700 stations and 128 cards.

**2. A take from a category that doesn't exist can get `TIMEOUT`.**
- Input: on a fresh server, two connections send `STATION a 60` and `STATION b 60`. Then both send `TAKE nope 0` at once.
- Right answer: `ERR no_such_category` for both, by README.md's table. NOTES.md allows `TIMEOUT` "if anyone is ahead", but there's no category to be in line for, and `TIMEOUT` tells a station with a mistyped name that there's just no song for it yet.
- What it did: one of them got `TIMEOUT` in 356 of 1,000 tries. With 20 stations, 678 of 1,000 replies were `TIMEOUT`.

### For the owner to decide
README.md or NOTES.md names each of the first three. I saw all four, with a separation of 60 in the first three.
1. **Should a corrected spelling still wait for its artist's other songs?** A station takes "Blondei | Call Me", and `DUE` shows that "Blondei | Atomic" must wait 60 minutes. Correct only the second to "Blondie | Atomic", and it airs at once, so Blondie plays twice running. Correcting "Call Me" first avoids that, but can't be done if that card has been removed. The ticket's case 4 needs the same freedom for a card that had the wrong artist, and the server can't tell the two apart.
2. **Should a mistaken edit be possible to undo?** A station with a rest of 180 takes "Cher | Believe". Card k2, "Queen | Flash", has never aired and shows `0 0`. Send `EDIT k2 Cher | Believe` by mistake, and then `EDIT k2 Queen | Flash`. Now k2 shows `60 180`, Queen is held back, and `TAKE` gets `TIMEOUT`. No request clears that play, and a station that waits for it holds up its line.
3. **May a card repeat if its play is from before `REST`?** On that old build (ce7a29e), a station takes `b1 ABBA | Call Me`. On this one, it takes `a1 ABAB | Waterloo` from another category. After `EDIT a1 ABBA | Waterloo` and then `EDIT b1 Blondie | Call Me`, it's given b1 again, seconds after the first time. README.md's last point under "Correcting a card" allows this, but rule 13 in NOTES.md doesn't. It only matters within one separation of that upgrade.
4. **Should README.md say to stop the server before replacing its folder?** I moved the folder aside and put a copy in its place. An edit sent at once got `OK`, but was saved only in the moved folder, so a restart didn't have it. Half a second later, edits got `ERR unavailable`, and the log said why.

### Tried, and found right
- 24,000 random requests against a separate model of cards, spellings, rests, edits and `DUE`, with kills and clean stops among them.
- 30 kills or stops while eight connections edited and four stations took. No confirmed edit was lost, no card was half edited, and no card repeated.
- The largest numbers, labels and lines, and one more than each. Labels with control, direction or invisible characters, extra `|` or bad UTF-8.
- An edit of a resting card while two stations waited for it. Both were served as the next minute began.
- 10,000 edits with 500,000 plays on 50 stations, which took 35 seconds in all. A restart then took one second.
- A second server on the same folder is refused, and a folder behind a link works. A log that's cut short opens at its last whole command and says so, and an emptied one is refused.

I didn't try a failing disk, a clock that's set back, a station that vanishes, or a real container's memory limit.

## 2027-01-07, of 46e284f
The code is the same as in the review above, so its bugs are still open, and this one looked elsewhere. Three more bugs, all seen in the built server. The first two need a small memory limit, and the third is very unlikely to be met.

### Bugs
**1. Cards that have left a category still use up memory, until every take is refused. Removing cards doesn't help.**
- Input: start with `STET_MEMORY=64M`. Send `CATEGORY hits`, `ADD hits a1 ABBA | Waterloo`, `STATION s 0`, `CATEGORY w0`, and `ADD w0 cN Artist N | Song N` for N from 0 to 4999. Then, as a group with a category for each week would, send `CATEGORY w1` and `MOVE cN w1` for each card, then the same for w2, and so on.
- Right answer: `OK` every time. There are never more than 5,001 cards, which take about 3 MB, and no plays. README.md says that changes are refused once the data takes about 70% of the limit, and that removing cards can make room unless plays have filled it.
- What it did: during the moves to w40, `MOVE` began to get `ERR unavailable`, and so did `TAKE hits 0`. I removed all 5,000 cards and waited 70 seconds. With one card left on the whole server, `TAKE`, `STATION` and `ADD` still got `ERR unavailable`, and the log's advice was to "keep less data or raise the limit". A restart with the same limit cured it, and no data was lost.
- Also seen at w40 with `REMOVE` and `ADD` in place of `MOVE`, at w166 with 32 MB and 1,000 cards, and at w49 with 128 MB and 10,000 cards.

**2. A full category can't be listed with a 32 MB limit, though memory is nearly empty.**
- Input: start with `STET_MEMORY=32M`. Send `CATEGORY big`, `STATION s 0`, and `ADD big cN Artist N | Song N` for N from 0 to 9999. Then send `LIST big`, or `DUE big`, on the only connection.
- Right answer: `OK 10000` and the lines, which come to 297 KB for `LIST` and 99 KB for `DUE`. README.md lets these be refused once the data takes about 70% of the limit, and NOTES.md when memory is short. Here the log says that 4 MB of the 32 are in use, and takes work.
- What it did: each waited 30 seconds and got `ERR unavailable`, on every try. With 8,000 cards, or with 64 MB, both answer at once.

**3. An upgrade from the first build can let an artist repeat, if its name is very odd.**
- Input: on 3b9353e, add a card whose artist is U+1FBC U+00AD U+093C (a Greek capital with an iota subscript, a soft hyphen and a Hindi mark). A station with a separation of 60 takes it. Stop the server with SIGTERM, start this build on the same data, and send `STATION` with 60 and `TAKE` with 0 seconds.
- Right answer: `TIMEOUT`, by rule 7 in NOTES.md. The old build gave that too.
- What it did: it gave the card again, seconds after the first time. Only 2 of 6,835 awkward names did so, both of this shape, and none did from a later build. I know of no real artist that's spelled this way.

### For the owner to decide
1. **Is 16 minutes too long for a vanished station to hold up a line?** README.md gives about 3 minutes for a station that lost its network, and I saw 192 seconds. But it took 942 seconds when a reply was sent after the station had vanished. The station sent `TAKE hits 3` and `TAKE gold` together, could air nothing from either, and then dropped every packet. Nobody got a card from gold for that long. README.md should at least give the longer time.
2. **Should there be a way back from a clock that was wrongly ahead?** NOTES.md says that plays in the future stay blocked. With a simulated clock a year ahead, a station with a separation of 0 took an ABBA card. Once the clock was put right, `DUE` showed `525600 525600`, and that station's next `TAKE` held up the line behind it. Replacing the card with another by ABBA didn't help. No request clears such a play, so the station must wait a year for that artist, or change its name and lose all its plays.

### Tried, and found right
- Failed syncs, failed writes and slow syncs, about 600 in all, while four stations took and four connections edited. After a kill, every confirmed take and edit was there, and nothing that got `ERR unavailable` was.
- A disk that takes no writes (by a limit on file size), while serving, at a stop, and at a start after a kill. `LIST` went on, a waiting station kept its place, and changes worked again once there was room.
- 25 lines of 80 stations, with timeouts, closes and resets among them. All 783 that stayed were served in order.
- 144 ways for a waiting station to leave: by a close, a half close or a reset, first or second in line, and with other requests before or after its `TAKE`. None took a card or held anyone up.
- Upgrades from 3b9353e, e43da9c, ce7a29e and 63123a0, with 6,835 awkward names and 9,000 plays, apart from bug 3. The build from before `EDIT` opens this one's data. The one from before `REST` refuses it, and leaves it whole.
- Plays that fill limits of 32, 64 and 128 MB. Takes stop at about 70%, and the server stops cleanly and starts again with the same limit.
- Takes while 30 connections read a full category with `LIST` and `DUE`.
- Ten million songs' plays on 1,000 stations, in 2 GB. An edit then took about 90 ms, a stop 11 seconds and a start 8.
- Every Unicode character in an artist, and requests that look like HTTP or like replies. Beyond what README.md lists, only U+2028, U+2029 and 128 private-use characters are refused.

I didn't try a real power failure or a real container's memory limit, or check README.md's "What's proved" again.
