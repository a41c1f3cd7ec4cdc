# Notes
## Open questions
None.

## Rules that must always hold
1. An honest server's answer is always accepted.
2. A total that's accepted is the exact total of my entries. It's never rounded or wrapped around, and entries outside the bounds that I declared are refused.
3. A false total is rejected, barring odds too small to matter, and I'm told which round failed.
4. A checksum whose random point has been revealed is never used again.
5. My query is refused when no fresh checksum remains, and a call that's refused costs me nothing.
6. My machine keeps only a few numbers, however many entries stream past.
7. An honest server is never rejected because my checks' messages were repeated, late, out of order or mixed up with each other. Once each has arrived in its turn, I get the exact total.
8. A server gets one try at each round. Nothing that it sends out of turn earns it another, or shows it a challenge early.

## Other rules
- A range may be empty, and its total is 0.
- `ask` spends its checksum at once, even if the check is then abandoned.
- A query that has an invalid range is refused for that, even if no checksum remains either.
- A client's checks may overlap with each other and with new entries. Each is about the table as it was when it was asked.
- A check covers the whole table, so a server with a wrong entry is rejected even if that entry is outside the range. There are two exceptions, and in both the accepted total is right: an empty range's 0 is accepted whatever the server holds, and so is a sum of squares from a server that has flipped the sign of every entry.
- Rounds are numbered from 1, and there's always at least one. A lie that's kept consistent is reported in the last round, wherever it began.
- The server refuses a query if it has fewer entries than the client saw, or if an entry in the range is beyond the query's bounds.

### Limits that the owner has settled
- For now, a client doesn't survive a restart, and the entries have to stream past a new one. It can't be saved or copied, since one that was restored twice, or from a backup, would reuse checksums whose points are known, against rule 4.
- An entry never changes once it has streamed past. A correction is a new entry.
- The server's table stays borrowed during a check, so new entries wait elsewhere until its provers are dropped.
- The compiler doesn't check that the client's timing hides its points. That would mean marking them `secret`, and importers shouldn't have to grant anything more than `Random`.
