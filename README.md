# sumcheck
Lets a small client verify a server's totals over a huge table, while remembering only a few numbers.

As entries stream past, the client folds them into secret checksums, each the table's polynomial at a random point. Later the server claims the sum, or the sum of squares, of a range of entries. It answers a short series of challenges, halving its table each round, and the client accepts the total or names the round that failed. This is the sum-check protocol, modulo 2^127 - 1.

## Using it
Add the package with `stet add PATH_TO_THIS_FOLDER tax/sumcheck`. It draws its secret points from the system, so put `may use Random`, indented, below its entry in your package.stet. Your first `stet prove` repeats some of the package's proofs, which takes about a minute.

```stet
import tax/sumcheck { Bounds, Client, OutOfTurn, Prover }

fn main() {
  entries = [1250, -300, 9900, 475]

  // Up to a million entries of up to $10 million each, in cents, and 8 queries.
  var client = Client.new(Bounds.new(1_000_000, 1_000_000_000), 8)
  client.add(entries)

  var check = client.ask(:sum, 1, 4)
  var prover = Prover.new(entries, check.query)  // This runs on the server.
  loop {
    match check.receive(prover.reply) {
      :challenge(challenge) => prover.halve(challenge) catch OutOfTurn(_) {}
      :out_of_turn => {}  // Each side ignores a message that's repeated or late.
      :accepted(total) => return Console.print("the total is {total}")
      :rejected(rejection) => fail rejection
    }
  }
}
```

That prints `the total is 10075`. The package has no networking: send the `Query`, each `Reply` and each `Challenge` with `bytes.encode`. demo/main.stet does, and also catches a server that has lost a cent:

    stet build demo/main.stet -o tmp/demo && tmp/demo

| Call | What it does |
|-|-|
| `Bounds.new(max_entries, max_amount)` | Declares a table whose entries are from -max_amount to max_amount. It fails unless max_entries is from 1 to 2^56 and max_entries × max_amount² is below 2^126, which allows a trillion entries of $90 billion each, in cents. |
| `Client.new(bounds, checksums)` | Makes a client that's good for that many queries. The count is a `Size`, so a negative one panics, as it would for a list. |
| `client.add(batch)` | Folds in the next entries, or refuses the whole batch if it's outside the bounds. An entry can't be changed afterwards, so a correction is a new entry. |
| `client.ask(kind, start, end)` | Spends a checksum on the `:sum` or `:sum_of_squares` of entries `start` to `end - 1`, counting from 0. `client.fresh_checksums()` says how many remain. |
| `check.receive(reply)` | Returns the next challenge, the verdict or `:out_of_turn`. A total is an i128. |
| `client.cancel(edit check)` | Gives up a check and makes its checksum fresh again, or fails with a `CancelRefused`. See "Giving up" below. |
| `Prover.new(entries, query)` | Works out the total and the first `reply`. It ignores entries that came after the query. It borrows the list, which can't grow until the prover is done. |
| `prover.halve(challenge)` | Works out the next `reply`, or fails with `OutOfTurn` or `NoRoundsLeft`. |

**Choose the number of checksums for the table's whole life.** More can't be made without seeing the entries again. A `Client` can't be copied or saved, so it lasts only as long as its process. A `DiskClient` outlasts it.

## Keeping a client on disk
A `DiskClient` is kept in a folder, and survives a restart or a power cut. A program that uses one needs `may use Random, files` below the package's entry, and `stet needs --fix` adds the folder to its limits.

```stet
import grants
import io
import tax/sumcheck { Bounds, OutOfTurn, Prover }
import tax/sumcheck/disk { DiskClient }

const entries: List<Int> = [1250, -300, 9900, 475]

fn stream_entries() {
  io.make_private_folders("office")
  bounds = Bounds.new(1_000_000, 1_000_000_000)
  var client = DiskClient.set_up(grants.writable("office"), bounds, 8)
  client.add(entries)
  client.save()
  Console.print("saved {client.size()} entries")
}

fn check_total() {
  var client = DiskClient.open(grants.writable("office"))
  var check = client.ask(:sum, 1, 4)
  var prover = Prover.new(entries, check.query)  // This runs on the server.
  loop {
    match check.receive(prover.reply) {
      :challenge(challenge) => prover.halve(challenge) catch OutOfTurn(_) {}
      :out_of_turn => {}
      :accepted(total) => return Console.print("check {check.query.check_number}: {total}")
      :rejected(rejection) => fail rejection
    }
  }
}

fn main() {
  if Env.args().has("stream") { stream_entries() } else { check_total() }
}
```

`stet run src/main.stet -- stream` prints `saved 4 entries`. Later, `stet run src/main.stet` prints `check 1: 10075`, and the run after that prints `check 2: 10075`.

**Never copy the folder, never restore it from a backup, and keep it from the server.** Leave it out of backups, snapshots and synced folders. It holds the secret points, and a server that knows a point can get a false total accepted. Each check reveals its point as it goes, and a copy or an older version of the folder would use that point again, with the same check number. Nothing can tell such a folder from the real one. If yours is lost or damaged, set up a new client in another folder, and stream the entries again.

| Call | What it does |
|-|-|
| `DiskClient.set_up(folder, bounds, checksums)` | Makes a client in an existing folder, and returns once both are on disk. It fails with `:already_set_up`, even if that client is damaged, with `:in_use` if another set-up is under way, or with `:disk_failed`. |
| `DiskClient.open(folder)` | Returns the client as it was last saved, or fails with `:no_client`, `:damaged`, `:in_use` or `:disk_failed`. It never repairs anything or falls back on an older save. |
| `client.add(batch)` | Works as above, as fast, and doesn't touch the disk. |
| `client.save()` | Saves the entries so far, or fails with `:folder_changed` or `:disk_failed`. Dropping a client doesn't save it. |
| `client.ask(kind, start, end)` | Works as above, and saves before it returns the check, or fails as a save does. A bad range, or want of a checksum, is refused for that first, and writes nothing. |
| `client.cancel(edit check)` | Works as above, and doesn't touch the disk. The next save or query records it, and a restart before then loses that checksum. |
| `client.size()` | Returns the number of entries. After a restart, stream the rest again from there. There are also `bounds()`, `fresh_checksums()` and `checks_asked()`. |

- **If the disk fails,** the running client is unchanged, and the call can be tried again. The folder has the old state or the new one, whole, so a restart just then may cost that query's checksum and number. In the same way, a set-up that failed may have left its client, which can be opened. `:disk_failed` holds the `io.Error`.
- **An open check doesn't survive a restart.** Its checksum stays spent, since a client that's opened again can't cancel it, and its late messages are out of turn for the checks that follow.
- **One at a time.** A folder is in use until its client is dropped or its program dies. It has the file `client`, and an empty one named `lock`, which is there for good.
- **A write that's cut off may leave a hidden copy** of the client, with a name like `.client.c47ea73e7986f3de-2.saving~`. The next opening removes them all, and leaves your own files alone. One that the disk won't remove just then goes with the next save or query. An opening that's refused removes nothing.
- **Setting up syncs the folder's name,** so a plain `mkdir` will do. Links, and the folders above, are yours to sync. So is the folder itself if the path doesn't end in its own name, as with `.`, `..` or a link, or if you may not read the folder above it.
- **Only their owner can read the files,** unless you give `grants.writable` a `new_files` that says otherwise, so don't.
- **Use a local disk** with a journal and file permissions, which FAT and exFAT lack, and a native build. On Node, a lock doesn't keep other programs out.

### If the folder changes
A client only saves in the folder that it was set up or opened in. A save or a query fails with `:folder_changed` if the path no longer leads there, or if `lock` has been removed or replaced. Nothing is written anywhere, and the running client is unchanged. Adding, cancelling and open checks carry on.

- **Once the path leads back,** saves and queries work again, even if the folder has a new name.
- **A client that has lost its lock** must be dropped and opened again, since another program may have used the folder. Never put the old lock's file back: it would pass for one that had never gone, and a checksum could serve twice.

If the change comes in the middle of a query, you get no check unless the opened folder has recorded it. These can't be ruled out during a call, so make such changes between calls.

- A save or a query that's refused may still have been recorded, as when the disk fails. It may also have made an empty hidden file in the other folder for a moment.
- A set-up or an opening fails with `:disk_failed`, whose error's reason is `:changed` or what the system said. It may leave a lock in the other folder. A set-up may leave an unused client there too, or make again a folder that has just been deleted.
- Hidden copies are removed by name, so the other folder may lose one, and a save that's under way there then fails.
- If the path leads away and back again just as a write begins, while the opened folder has another write's hidden copy, that write can replace the other folder's client. A query is then refused, but a save seems to succeed.
- If the lock is deleted during a write, and another program opens the folder and uses it in the instant before that write's rename, the write can undo what that program recorded. Its checks could then be given out again.

## On a network
Messages may be repeated, late, out of order or mixed up among one client's checks. A client numbers its checks from 1, in the order that they're asked, and a refused query takes no number. The `Query`, each `Reply` and each `Challenge` have that `check_number`. A reply also has its `round`, and a challenge has the round of the reply that it answers.

- **An open check** judges only a reply that has its number and the round that's due, which is `check.round`. It returns `:out_of_turn` for any other, whatever that holds, and goes on waiting. That's no verdict on the server. Once there's a verdict, every reply gets it again, even another check's, so a total answers `check.query` and not the reply that was passed in.
- **A prover** takes only a challenge that has its query's number and the round of its current reply. It fails with `OutOfTurn` for any other, and nothing changes, so catch that and carry on. A challenge that's in turn in the last round fails with `NoRoundsLeft`.

The package has no timers, so it's for you to notice when an answer doesn't come.

- **If the client gets no reply,** it sends the query again, and then all of that check's challenges so far, in order. Keep them, since a check gives each out only once. A server that still has its prover ignores those that it has had, and a new one catches up. Do that after a wait, and not for each `:out_of_turn`, or the repeats will multiply. Don't `ask` again, which spends another checksum. If you give up, there's no verdict, and the checksum stays spent unless you cancel the check, as below.
- **The server** answers every query and challenge with `prover.reply`, even one that's repeated or out of turn, since its last reply may have been lost. A repeated query needs no new prover.
- **If the server gets no challenge,** it can send `prover.reply` again, which does no harm, but it's the client that has to resend a lost challenge. No challenge follows the last reply or a rejected one, so the server drops its prover after a wait. If the client wasn't done, it can start another as above.

**Delivering messages undamaged is your job.** They have no error check of their own, and one flipped bit can get an honest server rejected, which costs the checksum. Use a transport that notices damage, such as TLS.

**Keeping different clients' messages apart is your job.** Every client has a check 1, including a new one that replaces another. A `DiskClient` that's opened again goes on with its numbering. If their messages are mixed up, an honest server can be rejected.

## Giving up
If you asked for the wrong range, or the server never answers, call `client.cancel(edit check)` on the client that asked. It then has one more fresh checksum, as good as any other. A check that's only dropped still costs its checksum.

Open checks can be cancelled in any order, and the rest carry on. A cancelled check returns `:out_of_turn` for every reply, so stop waiting on it. Its number stays used, so its late messages are out of turn for the checks that follow. The server needn't be told.

**Cancel before the check's first challenge, and before you add more entries.** If entries arrive while you're waiting for the first reply, you can cancel, add them and ask again, which costs no checksum. A refusal changes neither the client nor the check, and gives the first of these reasons that applies.

| `CancelRefused` | Why |
|-|-|
| `:another_client` | This client didn't ask it. A `DiskClient` that's opened again counts as another. |
| `:has_verdict` | It has been accepted or rejected. |
| `:already_cancelled` | Its checksum has come back already. |
| `:point_revealed` | `receive` has returned a challenge, which is part of the secret point. A server that knew it could get a false total accepted in the next check. The check is still open, and a server that comes back can finish it. |
| `:entries_added` | Entries have been added since it was asked. Its checksum lacks them, and would get an honest server rejected in the next check. This check is still open too. |
| `:no_numbers_left` | None of the client's 2^56 check numbers would be left for the checksum. |

## Size and speed
A check has log2(max_entries) rounds, rounded up, and each reply is its check's number, its round, a total and four 16-byte numbers. A checksum is one such number for each round, and one more: 496 bytes for a billion entries.

These times are for a billion entries, on four cores of a Xeon. To repeat them, with 16 GB of memory, run `stet build bench/main.stet -o tmp/bench && tmp/bench 1000000000`.

| Job | Time |
|-|-|
| The client streams them into four checksums, on one core | 5.9 s |
| The server proves their sum | 1.2 s |
| The server proves their sum of squares | 6.9 s, and 8 more bytes for each entry in the range |
| The server proves either for a hundredth of them | 0.5 s |

A `DiskClient`'s file has about 570 bytes for each fresh checksum at a billion entries, and each save or query writes all of it. It never outgrows the first save, apart from a few bytes as the check numbers get longer. Each save or query also lists the folder three times, which adds about 35 ms for 10,000 files of your own there.

Add entries in batches of a few thousand or more. One at a time, each costs hundreds of times as much.

## What's proved
This list is about the real server and a `Client`, which has no folder. The next one is about a `DiskClient`. proved.stet states the first six rules.

- **An honest answer is always accepted, with the exact total.** That holds for any bounds, batches, range and secret point, as long as the server's table starts with the client's entries. The check ends, and neither side fails or panics.
- **Messages that are repeated, late, out of order or another check's never get that server rejected,** and nor does starting it over from the query. Once the client has sent its challenges again, and the rest arrive in turn, the exact total is accepted. That's for one client's checks: keeping different clients' messages apart is your job.
- **A false total is only accepted by luck.** Whatever a server replies, an accepted total is the exact one, unless a reply was lucky: it wasn't the honest polynomial, and yet agreed with that at a coordinate that was still secret. How unlikely that is isn't proved.
- **A server gets one try at each round.** Whatever it sends, at most one reply is judged for each round, and that round's challenge isn't revealed until then.
- **No secret point is used twice.** Whatever a client is told to do, each of its points is either fresh or in just one check that isn't cancelled. Only cancelling brings one back, and never once a coordinate has been revealed. No call on a check can take it back to an earlier round or change its query.
- **A cancelled check gives back one checksum, once,** so a client never has more than it began with. That checksum is of all the client's entries, so the rules above hold for it as for any other. Telling another client's check apart is only tested.
- Cancelling a client's own check is refused exactly for the reasons under "Giving up", and says which. A refusal changes neither the client nor the check, and a cancelled check judges no reply.
- A client's checks are numbered from 1, in the order that they're asked, with no gap or repeat, whatever is cancelled. Each reply from a prover and each challenge has its check's number and its round.
- Each coordinate of each point is made from 16 random bytes of its own, so none is worked out from another.
- Each checksum is the polynomial, at its point, of just the entries that were added, in their order.
- The server's reply is the honest one in every round, whatever the challenges. It refuses a query exactly when it has too few entries or one in the range is beyond the bounds, and a challenge exactly when it's out of turn or no round is left. It says which, and a refused challenge changes nothing.
- A query is refused exactly when no fresh checksum remains or its range is invalid, and a batch exactly when it's outside the bounds. A refused call changes nothing.
- An open check calls a reply out of turn exactly when it has another number or round, and then nothing changes.
- A reply that's in turn is rejected exactly when its total is out of bounds or has changed, when it doesn't add up to the previous claim, or when it's the last and doesn't match the checksum. The rejection names that round.
- The reason that a rejection or a refusal gives is true, and an entry that it names is the first in the batch or the range that's beyond the bounds. That's about the reason's case, and not its wording.
- A coordinate of the point is revealed only after its round's reply has passed, a total is accepted only in the last round, and a verdict is final.
- A check has the fewest rounds that cover a full table, and at least one.
- A checksum has one coordinate for each round, and `client.add`, `client.ask` and `check.receive` allocate nothing.
- Every query, reply and challenge comes back unchanged from its bytes.
- The arithmetic modulo the prime is right, and loses no carry. That includes the vector code.
- No input can make `Bounds.new`, `client.add`, `client.ask`, `client.cancel`, `check.receive`, `Prover.new` or `prover.halve` panic. That leaves out running out of memory, or of stack in `add`, which recurses once for each round and always ends.

For a `DiskClient`, the proofs take three things for granted.

1. The folder holds the last save that succeeded, or a later one that failed, whole. That's only tested.
2. The lock is really taken, and keeps others out. That's only tested too.
3. Each save puts the bytes that it's given in the folder that was opened, and an opening reads from there. That's only tested as well, and has the limits under "If the folder changes".

Given those, these are proved.

- **No checksum goes to two checks, and no number is given out twice,** however adds, saves, queries, replies, cancels, failed writes and restarts follow each other. A cancelled check doesn't count for its checksum, and does for its number. The client never has more checksums than it began with.
- Its checksums are of just the entries that were added, and its checks are the ones that a `Client` would give. So the rules above about honest and false totals hold for it too. That it refuses a batch only when a `Client` would is only tested.
- Cancelling touches no file, and is refused exactly when a `Client` would refuse it. Which reason it gives is only tested. A client that's opened again can't cancel a check from before then.
- **A client comes back from its file's bytes** with the same bounds, entries, points and numbering. What a query writes has all of the entries so far. That `DiskClient.open` accepts every undamaged folder is only tested.
- A set-up, a save or a query only succeeds if the client, as the call leaves it, has been saved. A query that's refused for its range or for want of a checksum writes nothing, and one that fails leaves the running client unchanged.
- A save or a query only writes the client once it has found that the path leads to the opened folder, and that the lock there is its own. It only succeeds if it finds both again afterwards. That it's refused only when one of them has changed, and with that reason, is only tested.
- A set-up has the folder's name synced before it writes the client, and an opening that's refused removes no file. Which files an opening does remove is only tested.
- A client is only set up or read once the lock is taken, and only opened from a file that has the right size and CRC. A file that's cut short, lengthened or has one byte changed never opens.
- No file can make `DiskClient.open` panic, and no check can make its `cancel` panic, short of running out of memory. That its `set_up`, `add`, `save` and `ask` don't panic is only tested.

The claims rest on definitions in plain integers, in algebra/exact.stet and protocol/honest.stet, which share no arithmetic with the code. Read those to judge them, along with the end of client/check.stet, which says what counts as luck and as a fault. The lemmas are in each folder's proofs/.

The compiler refuses a program that copies a client or a check, reads a secret point, or gets around a `DiskClient`'s save (test/misuse.sh). After changing a proof, run slow/importer.sh, which sees that both examples here still run and prove in a program that adds the package.

## What's only tested
- **The system's bytes are random.** Tests see that coordinates differ, and that each of their 127 bits is set about half of the time. Beyond that, they're trusted.
- **Another client's check can't be cancelled.** Clients are told apart by one secret coordinate, which two would share about once in 2^127 times.
- **`trace` shows no secret** of a client or a check, at any stage (test/trace.sh).
- **Bytes that hold an impossible query or element are refused.** Each is checked as it's read.
- **The disk and the lock.** On a fake disk, the power is cut and a call fails at each step of a write, programs crash or start at once, and each refusal has its reason. On a real one, programs share a folder and are killed, and the files are private and don't grow (test/restart.sh). No test cuts real power.
- **Changed links, folders and locks.** On a fake disk, random runs of them between calls are compared with a plain model, a link changes and changes back at the steps of each call, and a second program deletes the lock during a first one's queries. test/folders.sh changes them on a real disk.
- **New folders and hidden copies.** On a fake disk, the power is cut after a set-up in a folder that wasn't synced, and several saves are killed at each step. test/folders.sh kills real ones.
- **The optimized build,** with real threads and vector instructions, on 30 million entries. Other tests compare the server with a textbook one, and cancelling with a plain model, and try several kinds of liar.

## What's neither
- **A liar's chance is below 2^-119 for each query.** That's the protocol's usual argument: two different cubics modulo a prime agree at three values at most, and there are at most 56 rounds, with one try at each. It needs the points to stay secret.
- Damage to several bytes of a file is missed about once in 2^64 times. The CRC is no defense against someone who can write to the folder.
- Nothing checks that the client's timing hides its points. That would mean marking them `secret`, and importers shouldn't have to grant anything more than `Random`.
