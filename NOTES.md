# Notes

## Open questions about the spec
- **May a station be passed while nothing clears for it?** The spec says that stations get cards in the order they arrived, so no: a station that can't be served yet holds up everyone behind it on that category, until it's served, gives up or disconnects. Letting others pass would shorten their waits, but would break that sentence.
- **Who may connect?** The spec has no sign-in, so anyone who can reach the port may speak for any station and change any category. Listen on a network that only the group can reach.
- **Where do cards and separation times come from?** The spec doesn't say. Cards are managed over the same protocol, and each station states its own separation when it connects.
- **When is a card played?** Stations don't report what they air, so a card counts as played in the minute when it's taken, even if the reply never arrives.

## Rules that must always hold
1. My station is never given an artist that it played less than its separation time ago. Exactly that many minutes is enough.
2. Nobody who arrives after me on a category gets a card from it while I'm still waiting.
3. I get the first card in the rotation that can air. It then goes to the back, and the category's other cards stay as they were.
4. Every card is in exactly one category, once.
5. If I'm refused, I've taken nothing, and once I've given up or left, I hold nobody up.
6. What the server has confirmed survives a crash, so a restart never lets an artist repeat early.
