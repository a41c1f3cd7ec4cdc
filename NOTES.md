# Notes
## Open questions
- **Should a client survive a restart?** SPEC.md doesn't ask for it, and a saved client that was restored twice, or from a backup, would reuse checksums whose points are known. That breaks rule 4, and a package can't prevent it. So a client can't be saved or copied, and after a restart the entries have to stream past a new one.
- **Can an entry change once it has streamed past?** We assume not, as in a ledger, where a correction is a new entry. The client has no records, so it couldn't tell whether a changed entry was still within the bounds.

## Rules that must always hold
1. An honest server's answer is always accepted.
2. A total that's accepted is the exact total of my entries. It's never rounded or wrapped around, and entries outside the bounds that I declared are refused.
3. A false total is rejected, barring odds too small to matter, and I'm told which round failed.
4. A checksum whose random point has been revealed is never used again.
5. My query is refused when no fresh checksum remains, and a call that's refused costs me nothing.
6. My machine keeps only a few numbers, however many entries stream past.

## Other rules
- A range may be empty, and its total is 0.
- `ask` spends its checksum at once, even if the check is then abandoned. If the server can't be reached, keep the check and send its query again.
- A query that has an invalid range is refused for that, even if no checksum remains either.
- Checks may overlap with each other and with new entries. Each is about the table as it was when it was asked.
- A check covers the whole table, so a server with a wrong entry is rejected even if that entry is outside the range. There are two exceptions, and in both the accepted total is right: an empty range's 0 is accepted whatever the server holds, and so is a sum of squares from a server that has flipped the sign of every entry.
- Rounds are numbered from 1, and there's always at least one. A lie that's kept consistent is reported in the last round, wherever it began.
- Replies have no round numbers, so the caller has to deliver each once and in order. One that's repeated is judged as the next round's.
- The server refuses a query if it has fewer entries than the client saw, or if an entry in the range is beyond the query's bounds. It also refuses a challenge after the last round.
