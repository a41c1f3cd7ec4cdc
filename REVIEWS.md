# Reviews
## 2027-01-08, at 16c9eee
### Bug: an open client follows a link to another folder, destroys the client there, and reuses a checksum
**Input.** An office keeps a folder for each year, and reaches the current one through a link.

1. Set up a client in `2026` with `Bounds.new(8, 10000)` and 4 checksums, add 1250, -300, 9900 and 475, and save. Set up another in `2027` with `Bounds.new(100, 50)` and 9 checksums, add 1 and 2, and save. Drop both.
2. Run `ln -s 2026 office`, and open `DiskClient.open(grants.writable("office"))`.
3. While that client is open, run `ln -sfn 2027 office`.
4. Have it ask for the sum from 1 up to 4, finish the check with an honest server, and drop the client.
5. Open `2027`. Then point the link back at `2026`, open that, and ask for the same sum.

**The right answer.** The query in step 4 is saved in `2026`, or else refused. `2027` still has its 2 entries and 9 checksums, and no number or challenge is given out twice. SPEC.md says that a checksum whose point has been revealed is never used again, and so do rules 4 and 9 of NOTES.md, which also says that the package touches nothing outside a client's folder. README.md forbids copying or moving a folder and removing its lock, and none of those was done.

**What it did.** Step 4 gave check 1, accepted as 10075, and nothing failed.
- `2027`'s client was gone for good. The folder opened with the other client's 4 entries and 3 checksums. That happened even while another program had `2027` open.
- `2026` still had 4 checksums. Step 5 was check 1 again, with the same two challenges. **A server that had kept the first of them, r, got the false total 10076 accepted.** It claimed 10076 in every round, and added (x - r)(2x - 1) to its first polynomial. If the link is left alone, that server is rejected in round 2.

If the link is pointed at an empty folder, that gets a second copy of the client, and both open.

### For the owner to decide
README.md or NOTES.md names each of these, so they aren't counted as bugs. Each was tried.

1. **One entry added after a query makes its cancel fail,** with `:entries_added`. The ticket refuses only a check that has a verdict or is another client's. An office that goes on streaming while its server is down still loses a checksum if it gives up, though nothing was revealed. This is open question 2 in NOTES.md.
2. **A server that stops after its first reply costs a checksum,** since the cancel fails with `:point_revealed`. A server that does so each time can use them all up. The refusal is needed, as the false total above took just one known challenge. This is open question 1.
3. **Moving an open client's folder, and putting another in its place, does the same harm as the bug,** with no error. So does deleting the folder and setting up a new client under its name, which the old one's next query overwrites. README.md says not to move the folder, but not that another client may be lost. If nothing takes the folder's place, the query is refused.
4. **Removing `lock` lets a second program open a client that's in use.** Both gave out check 1, with the same challenges, and neither failed.
5. **A `client` file that's put back from a backup opens as usual,** and the server above then got 10076 accepted. The owner has settled this one.

### What else was tried, and held
All of it was through programs that add the package, on a real disk.

- 1,200 random runs of adds, queries, cancels, saves and restarts agreed with a separate model. They had honest and lying servers, max_entries from 1 to 2^56, and amounts at the bounds. No challenge came twice.
- An error or a kill at each of about 145 file calls, through a set-up, an opening, queries and saves, never damaged a client or repeated a number or a challenge. Nor did slow writes that ran out of time. Thirty saves at once left a whole file.
- A file cut at each length, changed at each byte or doubled was refused as damaged. A `client` that was a link, a folder or a pipe was refused, and so was a `lock` that was a link. A folder that was open by one name was in use by its other.
- A folder from before cancelling opened, and its next check could be cancelled.
- The benchmark was exact on 300 million entries. A million checksums at a billion entries (565 MB) opened and answered a query in about a second.
- Nine more ways for a caller to copy or alter a client or a check, or read its points, didn't compile.
