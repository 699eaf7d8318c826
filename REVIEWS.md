# Reviews

## 2027-01-07, of b3a2e44
Two bugs, both seen in the built server. The second is small.

### Bugs
**1. One `EDIT` can stop every station until a restart, with memory only about half full.**
- Input: start with `STET_MEMORY=32M`. Send `CATEGORY h`, and `ADD h cN Artist N | Song N` for N from 0 to 1999. Each of 40 stations sends `STATION sN 0` and then `TAKE h` 2,000 times, so all have played the whole category. Then correct the cards one at a time, with `EDIT cN Fixed N | Song N`.
- Right answer: `OK`, since the data takes about 17 MB, and README.md says that changes are refused from about 70% of the limit. If the edit has to be refused, takes must go on, since nothing has changed after an `ERR`. README.md puts an edit at "a play on every station".
- What it did: 48 edits got `OK`, and takes worked between them. The 49th got `ERR unavailable`, and from then on so did `TAKE`, `STATION` and `ADD`. A take still did over two minutes later. The log said "a command took too much memory and is undone. Until the next start, commands that may grow the state are refused from 45% of the limit". After a restart takes worked, and the same edit stopped them again. No data was lost.
- Also seen with `STET_MEMORY=128M` and 170 stations (69 MB of data), and on the very first edit with 40 stations and 2,048 cards, or 700 stations and 128 cards.

**2. A take from a category that doesn't exist can get `TIMEOUT`.**
- Input: on a fresh server, two connections send `STATION a 60` and `STATION b 60`. Then both send `TAKE nope 0` at once.
- Right answer: `ERR no_such_category` for both, by README.md's table. NOTES.md allows `TIMEOUT` "if anyone is ahead", but there's no category to be in line for, and `TIMEOUT` tells a station with a mistyped name that there's just no song for it yet.
- What it did: one of them got `TIMEOUT` in 356 of 1,000 tries. With 20 stations, 678 of 1,000 replies were `TIMEOUT`.

### For the owner to decide
README.md or NOTES.md names each of the first three. I saw all four, with a separation of 60 in the first three.
1. **Should a corrected spelling still wait for its artist's other songs?** A station takes "Blondei | Call Me", and `DUE` shows that "Blondei | Atomic" must wait 60 minutes. Correct only the second to "Blondie | Atomic", and it airs at once, so Blondie plays twice running. Correcting "Call Me" first avoids that, but can't be done if that card has been removed. The ticket's case 4 needs the same freedom for a card that had the wrong artist, and the server can't tell the two apart.
2. **Should a mistaken edit be possible to undo?** A station with a rest of 180 takes "Cher | Believe". Card k2, "Queen | Flash", has never aired and shows `0 0`. Send `EDIT k2 Cher | Believe` by mistake, and then `EDIT k2 Queen | Flash`. Now k2 shows `60 180`, Queen is held back, and `TAKE` gets `TIMEOUT`. No request clears that play, and a station that waits for it holds up its line.
3. **May a card repeat if its play is from before `REST`?** On that old build (ce7a29e), a station takes `b1 ABBA | Call Me`. On this one, it takes `a1 ABAB | Waterloo` from another category. After `EDIT a1 ABBA | Waterloo` and then `EDIT b1 Blondie | Call Me`, it's given b1 again, seconds after the first time. README.md's last point under "Correcting a card" allows this, but rule 13 in NOTES.md doesn't. It only matters within one separation of that upgrade.
4. **Should README.md say to stop the server before replacing its folder?** I moved the folder aside and put a copy in its place. An edit sent at once got `OK`, but was saved only in the moved folder, so a restart didn't have it. Half a second later, edits got `ERR unavailable`, and the log said why.

### Tried, and found right
- 24,000 random requests against a separate model of cards, spellings, rests, edits and `DUE`, with kills and clean stops among them.
- 30 kills or stops while eight connections edited and four stations took. No confirmed edit was lost, no card was half edited, and no card repeated.
- The largest numbers, labels and lines, and one more than each. Labels with control, direction or invisible characters, extra `|` or bad UTF-8.
- An edit of a resting card while two stations waited for it. Both were served as the next minute began.
- 10,000 edits with 500,000 plays on 50 stations, which took 35 seconds in all. A restart then took one second.
- A second server on the same folder is refused, and a folder behind a link works. A log that's cut short opens at its last whole command and says so, and an emptied one is refused.

I didn't try a failing disk, a clock that's set back, a station that vanishes, or a real container's memory limit.
