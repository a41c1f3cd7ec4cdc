# Notes
## Rules that must always hold
These hold within the limits that README.md gives, which the owner has settled.

1. An honest server's answer is always accepted, even if my checks' messages are repeated, late, out of order or mixed up with each other. Once each has arrived in its turn, I get the total.
2. A total that's accepted is the exact total of my entries. It's never rounded or wrapped around, and entries outside the bounds that I declared are refused.
3. A false total is rejected, barring odds too small to matter, and I'm told which round failed. A server gets one try at each round, and nothing that it sends out of turn earns it another, or shows it a challenge early.
4. No checksum or check number is used twice. A checksum only goes to another check if the last was cancelled, and never once any of its point has been revealed. That holds whatever is cancelled, however often and whenever my machine stops, and whatever happens to links, folders and locks between calls.
5. A cancelled check gives back one checksum, once, which serves any later query as well as any other. So my client never has more than it began with.
6. My query is refused when no fresh checksum remains, and a call that's refused costs me nothing. The one exception is a restart just after a query's write has failed, which may cost that query's checksum and number.
7. My machine keeps only a few numbers, however many entries stream past.
8. A set-up or a save that has succeeded lasts, even through a power cut. A client that opens has exactly the entries of one whole save, no older than the last that succeeded, and judges servers as if the machine had never stopped.
9. Changing a link, moving a folder or deleting a lock between calls never harms another client. If such a change comes in the middle of a query, I get no check unless the folder that I opened has recorded it.

## Other rules
### Checks
- A range may be empty, and its total is 0.
- A batch that has too many entries is refused for that, even if one of its amounts is out of bounds too.
- A query that has an invalid range is refused for that, even if no checksum remains either.
- A client's checks may overlap with each other and with new entries. Each is about the table as it was when it was asked.
- A check covers the whole table, so a server with a wrong entry is rejected even if that entry is outside the range. There are two exceptions, and in both the accepted total is right: an empty range's 0 is accepted whatever the server holds, and so is a sum of squares from a server that has flipped the sign of every entry.
- Rounds are numbered from 1. A lie that's kept consistent is reported in the last round, wherever it began.
- A reply that was out of turn doesn't stop a check from being cancelled, and nor does a batch that was empty or refused.

### A client that's kept on disk
- A copy of a folder is another folder, even one that's made of hard links. A lock is the same only if it's the very same file.
- A path that I may not follow, or a folder that I may not list, is a failure of the disk, and not `:folder_changed`.
- Opening a folder that doesn't exist is refused as having no client, and setting one up there as a failure of the disk.
- An opening is refused first for having no client, then for being in use, and then for damage. A set-up is refused first for a client that's there, and then for being in use.
- A lock that's deleted while nobody has the client open is made again by the next opening.
- If an open client's file is deleted or damaged, its next save or query writes a whole one.
- While a hidden copy stays that the opening couldn't remove, each save and query fails with the disk. If tasks try to remove it at the same time, one may be refused, and can be tried again.
- The folder holds no entries. The package touches nothing outside it, except that setting up syncs the folder that holds it.
