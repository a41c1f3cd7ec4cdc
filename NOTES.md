# Notes
## Open questions
1. **Is it all right that a lock which is moved away, and then put back, counts as never lost?** It's the very same file, so a client can't tell, and saves again. If a second program opened the folder in between, their checks repeat. To notice, a client would have to remember what each `save` wrote, and `save` only reads it, so that tasks can call it together. README.md says never to put a lock back.
2. **Is it all right that a folder which is given as `.`, or by a path that ends in `..`, is the caller's to sync?** Its name isn't in that path, and a package can't reach above its folder. It's left to the caller as a link's target is, so rule 15 holds there only if that's done.

## Rules that must always hold
1. An honest server's answer is always accepted.
2. A total that's accepted is the exact total of my entries. It's never rounded or wrapped around, and entries outside the bounds that I declared are refused.
3. A false total is rejected, barring odds too small to matter, and I'm told which round failed.
4. A checksum whose random point has been revealed is never used again.
5. My query is refused when no fresh checksum remains, and a call that's refused costs me nothing.
6. My machine keeps only a few numbers, however many entries stream past.
7. An honest server is never rejected because my checks' messages were repeated, late, out of order or mixed up with each other. Once each has arrived in its turn, I get the exact total.
8. A server gets one try at each round. Nothing that it sends out of turn earns it another, or shows it a challenge early.
9. However often my machine stops, and at whatever moment, no checksum of a client that's kept on disk goes to two checks, not counting those that were cancelled, and no check number is given out twice.
10. A client that opens has exactly the entries of one whole save, no older than the last that succeeded. An honest server is then accepted with the exact total, and a false total is rejected, as if the machine had never stopped.
11. A cancelled check gives back one checksum, once, so my client never has more than it began with. That checksum serves any later query as well as any other.
12. No check number is given out twice, whatever is cancelled.
13. Changing a link, moving a folder or deleting a lock between calls never makes a checksum or a check number serve twice, and never harms another client.
14. If such a change comes in the middle of a query, I get no check unless the folder that I opened has recorded it.
15. A set-up or a save that has succeeded survives a power cut.

## Other rules
- A range may be empty, and its total is 0.
- `ask` spends its checksum at once, and only cancelling the check brings it back. Dropping the check doesn't.
- A query that has an invalid range is refused for that, even if no checksum remains either.
- A client's checks may overlap with each other and with new entries. Each is about the table as it was when it was asked.
- A check covers the whole table, so a server with a wrong entry is rejected even if that entry is outside the range. There are two exceptions, and in both the accepted total is right: an empty range's 0 is accepted whatever the server holds, and so is a sum of squares from a server that has flipped the sign of every entry.
- Rounds are numbered from 1, and there's always at least one. A lie that's kept consistent is reported in the last round, wherever it began.
- The server refuses a query if it has fewer entries than the client saw, or if an entry in the range is beyond the query's bounds.

### Cancelling
- Only the client that asked can cancel a check, and one that has been opened again counts as another. Checks can be cancelled in any order, and the rest carry on.
- A cancelled check calls every reply out of turn, and its number stays used.
- A refusal changes neither the client nor the check. It gives the first of these reasons that applies: the check is another client's, it has a verdict, it's cancelled already, it has given out a challenge, entries have been added since it was asked, or none of the client's 2^56 check numbers would be left for the checksum.
- A reply that was out of turn doesn't stop a check from being cancelled, and nor does a batch that was empty or refused.

### A client that's kept on disk
- Setting up is refused if the folder holds a client, even a damaged one, which is left as it is.
- Opening is refused if no client is there, it's damaged, it's in use or the disk failed, and says which. It never repairs anything, or falls back on an older save or a new client.
- A folder's client is open in one place at a time, and is free again once it's dropped or its program dies.
- Adding and cancelling don't touch the disk, so a restart before the next save or query loses the entries or the checksum. A save does touch it, and so does a query, before I get its check. One that's refused for its range, or for want of a checksum, writes nothing.
- A folder is the same one under a new name, and a copy is another, even one made of hard links. A lock is the same only if it's the very same file.
- A changed path and a lost lock are refused with one reason, `:folder_changed`. A path that I may not follow, or a folder that I may not list, is a failure of the disk.
- A set-up or an opening that meets such a change in its middle is refused as a failure of the disk, whose error is `:changed`.
- If the disk fails, or the folder changes during a write, the running client is unchanged, and the folder has the old state or the new one, whole. So a restart just then may cost that query's checksum and number, which is the one exception to rule 5.
- A set-up that's refused because the disk failed may still have left its client, which can then be opened.
- Opening a folder that doesn't exist is refused as having no client, and setting one up there as a failure of the disk.
- Opening removes the hidden copies that saves left when they were cut off. One that the disk won't remove doesn't stop the opening, but each save and query then tries again, and fails with the disk while it stays. If tasks do that at the same time, one may be refused, and can be tried again.
- An open check doesn't survive a restart, and its checksum stays spent.
- The folder holds no entries and doesn't grow, apart from a few bytes as the check numbers get longer, and only its owner can read the files. The package touches nothing outside it, except that setting up syncs the folder that holds it.

### Limits that the owner has settled
- A client's folder must never be copied, restored from a backup or shown to the server. Nothing can tell a copy from the real one, and it would reuse checksums whose points are known, against rule 4. A client with no folder can't be saved or copied.
- A check can't be cancelled once it has given out a challenge, since that's part of its secret point (rules 3 and 4).
- Nor can it once entries have been added after it, since its checksum has missed them (rule 1).
- Delivering messages undamaged is the caller's job. One flipped bit can get an honest server rejected.
- Syncing links, and the folders above a client's, is the caller's job.
- An entry never changes once it has streamed past. A correction is a new entry.
- The server's table stays borrowed during a check, so new entries wait elsewhere until its provers are dropped.
- The compiler doesn't check that the client's timing hides its points. That would mean marking them `secret`, and importers shouldn't have to grant anything more than `Random`.
