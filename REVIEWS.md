# Reviews
Each is about the commit that it names. Both bugs below have since been fixed, and README.md says what holds today.

## 2027-01-08, at 16c9eee
### Bug: an open client follows a link to another folder, destroys the client there, and reuses a checksum
**Input.** An office keeps a folder for each year, and reaches the current one through a link.

1. Set up a client in `2026` with `Bounds.new(8, 10000)` and 4 checksums, add 1250, -300, 9900 and 475, and save. Set up another in `2027` with `Bounds.new(100, 50)` and 9 checksums, add 1 and 2, and save. Drop both.
2. Run `ln -s 2026 office`, and open `DiskClient.open(grants.writable("office"))`.
3. While that client is open, run `ln -sfn 2027 office`.
4. Have it ask for the sum from 1 up to 4, finish the check with an honest server, and drop the client.
5. Open `2027`. Then point the link back at `2026`, open that, and ask for the same sum.

**The right answer.** The query in step 4 is saved in `2026`, or else refused. `2027` still has its 2 entries and 9 checksums, and no number or challenge is given out twice. SPEC.md says that a checksum whose point has been revealed is never used again, and so do rules 4 and 9 of NOTES.md, which also says that the package touches nothing outside a client's folder. README.md forbids copying or moving a folder and removing its lock, and none of those was done.

**What it did.** Step 4 gave check 1, accepted as 10075, and nothing failed.
- `2027`'s client was gone for good. The folder opened with the other client's 4 entries and 3 checksums. That happened even while another program had `2027` open.
- `2026` still had 4 checksums. Step 5 was check 1 again, with the same two challenges. **A server that had kept the first of them, r, got the false total 10076 accepted.** It claimed 10076 in every round, and added (x - r)(2x - 1) to its first polynomial. If the link is left alone, that server is rejected in round 2.

If the link is pointed at an empty folder, that gets a second copy of the client, and both open.

### For the owner to decide
README.md or NOTES.md names each of these, so they aren't counted as bugs. Each was tried.

1. **One entry added after a query makes its cancel fail,** with `:entries_added`. The ticket refuses only a check that has a verdict or is another client's. An office that goes on streaming while its server is down still loses a checksum if it gives up, though nothing was revealed. This is open question 2 in NOTES.md.
2. **A server that stops after its first reply costs a checksum,** since the cancel fails with `:point_revealed`. A server that does so each time can use them all up. The refusal is needed, as the false total above took just one known challenge. This is open question 1.
3. **Moving an open client's folder, and putting another in its place, does the same harm as the bug,** with no error. So does deleting the folder and setting up a new client under its name, which the old one's next query overwrites. README.md says not to move the folder, but not that another client may be lost. If nothing takes the folder's place, the query is refused.
4. **Removing `lock` lets a second program open a client that's in use.** Both gave out check 1, with the same challenges, and neither failed.
5. **A `client` file that's put back from a backup opens as usual,** and the server above then got 10076 accepted. The owner has settled this one.

### What else was tried, and held
All of it was through programs that add the package, on a real disk.

- 1,200 random runs of adds, queries, cancels, saves and restarts agreed with a separate model. They had honest and lying servers, max_entries from 1 to 2^56, and amounts at the bounds. No challenge came twice.
- An error or a kill at each of about 145 file calls, through a set-up, an opening, queries and saves, never damaged a client or repeated a number or a challenge. Nor did slow writes that ran out of time. Thirty saves at once left a whole file.
- A file cut at each length, changed at each byte or doubled was refused as damaged. A `client` that was a link, a folder or a pipe was refused, and so was a `lock` that was a link. A folder that was open by one name was in use by its other.
- A folder from before cancelling opened, and its next check could be cancelled.
- The benchmark was exact on 300 million entries. A million checksums at a billion entries (565 MB) opened and answered a query in about a second.
- Nine more ways for a caller to copy or alter a client or a check, or read its points, didn't compile.

## 2027-01-08, a second look, at faf654d
The bug above is still there: `2027`'s client was overwritten, and `2026` gave out check 1 again with the same challenges. This review found one more, which is small. It found no new way to get a wrong total or to reuse a checksum.

### Bug: a kill during two saves at once leaves a copy of the secret points in the folder for good
**Input.** `save` only reads the client, so two tasks may call it together.

1. Set up a client in `office` with `Bounds.new(8, 10000)` and 200 checksums, add 1250, -300, 9900 and 475, and save.
2. Open it in a program that runs `tasks.all(() => client.save(), () => client.save())`, and `kill -9` that while both are syncing. `strace -f -e inject=fsync:delay_enter=3000000` holds them there.
3. A hundred times, open the client, save, ask a query and drop it. Then run `ls -lA office`.

**The right answer.** The folder has just `client` and `lock`. README.md says that a write that's cut off may leave a hidden file, "which the next one removes", and NOTES.md that the folder doesn't grow.

**What it did.** `.client.c47ea73e7986f3de-2.saving~` was still there after those 200 writes, in three tries of three. It was byte for byte the client of step 1, with all 200 points, and twice the size of `client` by then. It's private, and the client went on working.

It needs no strace. A program that saved from eight tasks was killed ten times, each followed by a run that saved and asked, and that left up to six such files, in a folder six times its proper size. With one save at a time, none stayed.

### For the owner to decide
Each was tried. README.md doesn't name the first two.

1. **A power cut can take the whole client if its folder's own name was never synced,** as after a plain `mkdir`. On the fake disk, make the folder with `io.make_private_folders("office", durable: false)`, set up, add, save, and call `Disk.restart(0)`. Opening then fails with `:no_client`, though `set_up` "returns once it's on disk". On a real disk, set-up didn't sync the parent either. It isn't counted as a bug, since it was seen only on the fake disk, a real journal is likely to save the name too, and the way that README.md's example makes its folder is safe.
2. **A message that's damaged on its way can get an honest server rejected.** One flipped bit in the first challenge still decoded, and the check failed in round 2, blamed the server and cost its checksum. "On a network" doesn't say that messages have to arrive intact.
3. **Two clients' messages that cross do the same.** Both asked check 1 of one table, the first's prover got the second's challenge, and the first rejected it in round 2.
4. **A check that has a verdict gives it for another check's reply.** Check 2, accepted as 950, answered `:accepted(950)` to check 3's reply, whose true total is 10375. A caller that pairs a total with the reply, and not with `check.query`, would record the wrong one.
5. **A client that others can read opens with no warning, and stays readable.** `new_files: :default` made it mode 644. So did one `chmod`, which later saves kept.
6. **A file that's edited and given a new CRC opens as usual.** One that was made to say 5 entries in place of 4 had its query refused by the honest server.

README.md also warns that on Node the lock doesn't keep other programs out. That couldn't be tried, because its `DiskClient` example doesn't build with `--js` ("Only a native program has `unix`"). On WASI, opening fails with `:disk_failed`, for want of a lock.

### What else was tried, and held
All of it was through programs that add the package.

- **Other builds.** 630 checks agreed with Python's integers in each of the plain, `--dev`, `--min`, `--no-avx512`, WASI and JavaScript builds, and on one core. They had the largest amounts that each bound allows, sizes around 256 and 65,536, uneven batches, a cancel before each query, and lying servers. JavaScript took 83 s to the native 0.3 s. An importer's `stet release` passed, and its program shared a folder with a `--dev` one.
- **Hostile bytes.** In 200,000 checks, each with a query, a reply or a challenge garbled, nothing panicked and no false total was accepted.
- **Tasks that are stopped.** A panic, or a CPU limit in the middle of a save, freed the lock and left a whole client. Of 1,000 queries under deadlines of up to 3 ms, just those that returned took a number. Provers that ran out of time or memory ended only their own task. 10,000 openings, half of them refused, leaked no file.
- **Folders.** Odd names, including bytes that aren't UTF-8, all worked, and so did one client's folder inside another's. Files that resemble the package's own, such as `.client.bak`, were left alone. A killed set-up could be done again. A client with no checksums saved, opened and refused its queries.
- **Size and speed.** A client's file of 2.5 GB opened and answered in 9 s. On 100 million entries, no range took much over a second, with max_entries at 2^27 or 2^56. Half a million checks were asked and cancelled in 0.1 s.
