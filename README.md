# sumcheck
This package lets a small client verify a server's totals over a huge table, while remembering only a few numbers.

As entries stream past, the client folds them into secret *checksums*. Each is the table's polynomial at a random *point*, and is good for one query. Later the server claims the sum, or the sum of squares, of a range of entries, and answers a short series of challenges. That exchange is a *check*, and it ends with the client accepting the total or naming the round that failed. This is the sum-check protocol, modulo 2^127 - 1.

## Checking a total
Add the package with `stet add PATH_TO_THIS_FOLDER tax/sumcheck`. It draws its points from the system, so put `may use Random`, indented, below its entry in your package.stet. Then put this in src/main.stet.

```stet
import tax/sumcheck { Bounds, Client, OutOfTurn, Prover }

fn main() {
  entries = [1250, -300, 9900, 475]

  // Up to a million entries of up to $10 million each, in cents, and 8 queries.
  var client = Client.new(Bounds.new(1_000_000, 1_000_000_000), 8)
  client.add(entries)

  var check = client.ask(:sum, 1, 4)
  var prover = Prover.new(entries, check.query)  // This runs on the server.
  loop {
    match check.receive(prover.reply) {
      :challenge(challenge) => prover.halve(challenge) catch OutOfTurn(_) {}
      :out_of_turn => {}  // Each side ignores a message that's repeated or late.
      :accepted(total) => return Console.print("the total is {total}")
      :rejected(rejection) => fail rejection
    }
  }
}
```

`stet run src/main.stet` prints `the total is 10075`. Your first `stet prove` repeats some of the package's proofs, which takes about a minute.

**Choose the number of checksums for the table's whole life.** More can't be made without seeing the entries again.

| Call | What it does |
|-|-|
| `Bounds.new(max_entries, max_amount)` | Declares a table whose entries are from -max_amount to max_amount. It fails unless max_entries is from 1 to 2^56 and max_entries × max_amount² is below 2^126, which allows a trillion entries of $90 billion each, in cents. |
| `Client.new(bounds, checksums)` | Makes a client that's good for that many queries. The count is a `Size`, so a negative one panics, as it would for a list. |
| `client.add(batch)` | Folds in the next entries, or refuses the whole batch if it's outside the bounds. An entry can't be changed afterwards, so a correction is a new entry. |
| `client.ask(kind, start, end)` | Spends a checksum on the `:sum` or `:sum_of_squares` of entries `start` to `end - 1`, counting from 0. `client.fresh_checksums()` says how many remain. |
| `check.receive(reply)` | Returns the next challenge, the verdict or `:out_of_turn`. A total is an i128. |
| `client.cancel(edit check)` | Gives up a check and makes its checksum fresh again, or fails with a `CancelRefused`. See "Cancelling a check". |
| `Prover.new(entries, query)` | Works out the total and the first `reply`. It fails if it has fewer entries than the client saw, or one in the range is beyond the bounds, and it ignores entries that came after the query. It borrows the list, which can't grow until the prover is done. |
| `prover.halve(challenge)` | Works out the next `reply`, or fails with `OutOfTurn` or `NoRoundsLeft`. |

## What's proved
The compiler proves these for every input.

- **An honest answer is always accepted, with the exact total,** as long as the server's table starts with the client's entries. That holds even if one client's messages are repeated, late, out of order or mixed up among its checks, once they've been sent again in turn.
- **A false total is only accepted by luck.** One of the server's replies has to be wrong, and yet agree with the honest one at a coordinate that's still secret. The server gets one try at each round, before it sees that round's challenge.
- **No secret point is used twice.** Only cancelling brings one back, just once, and never after any of it has been revealed. Each coordinate is made from random bytes of its own, and checks are numbered from 1 with no gap or repeat.
- **Refusals and rejections are right.** A `Client` and a `Prover` refuse a call exactly when this page says, give a true reason, and change nothing. A rejection names the round that failed and a true reason, and a verdict is final.
- **The client stays small.** A checksum has one coordinate for each round, and `Client.add`, `Client.ask` and `check.receive` allocate nothing.
- **Messages come back unchanged from their bytes,** and the arithmetic is right, including the vector code.
- **No call in the table panics,** apart from `Client.new`, unless it runs out of memory or stack.

A `DiskClient` is a client that's kept in a folder. Its proofs assume that the lock keeps others out, that reads and writes reach the folder that was opened, and that this holds the last save that succeeded, or a later one that failed, whole.

- **No checksum or check number is used twice,** however saves, queries, cancels, failed writes and restarts follow each other. Its checks are the ones that a `Client` would give, so they judge servers in the same way.
- **A set-up, a save or a query only succeeds once the client has been saved,** and the client comes back from those bytes as it was. A query that fails leaves the running client unchanged.
- **A save or a query writes just the client's bytes.** It passes all of them on to be written, once, and sends the disk no others. It verifies its folder and its lock before it writes, and again before it succeeds.
- **A file that's cut short, lengthened or has one byte changed never opens,** and no file makes `open` panic. A client is only read or set up once the lock is taken.

The main laws are in laws/, and the other claims are on the functions themselves. To judge them, also read the definitions that they rest on, in algebra/exact.stet, protocol/honest.stet and the end of client/check.stet.

## What's only tested
- **The assumptions about the disk and the lock** are tested on a fake disk, with power cuts, failing calls, crashes, and changed links, folders and locks. Scripts also kill programs and change folders on a real disk. No test cuts real power.
- **The last step of a write** is left to tests. One line of `LockedFolder.replace_client` joins the proved code to the standard library's `save_with`, and no claim says that every byte gets through that line and the library's buffer, or that the file is then synced and renamed.
- **Some of a `DiskClient`'s answers** are only tested. Tests show that every undamaged folder opens, that an opening removes just the hidden copies, that a batch or a save isn't refused without cause, and that its refusals give the right reasons. They also show that `set_up`, `add`, `save` and `ask` don't panic.
- **Another client's check can't be cancelled.** Clients are told apart by one secret coordinate, which two would share about once in 2^127 times.
- **The points look random, and `trace` shows none of them.** Beyond that, the system's random bytes are trusted.
- **Misuse is refused.** Bytes that hold an impossible query or number don't decode, and a program that copies a client or a check, or reads a point, doesn't compile.
- **The optimized build** is run on 30 million entries, with real threads and vector instructions.

Three things are neither proved nor tested.

- A liar's chance is below 2^-119 for each query, as long as the points stay secret. That's the protocol's usual argument: two different cubics agree at three values at most, and there are at most 56 rounds.
- Damage to several bytes of a client's file is missed about once in 2^64 times. Its CRC is no defense against someone who can write to the folder.
- Nothing checks that the client's timing hides its points, since marking them `secret` would make importers grant more than `Random`.

## On a network
The package has no networking or timers. Send the `Query`, each `Reply` and each `Challenge` with `bytes.encode`, as demo/main.stet does. To see it catch a server that has lost a cent, run `stet build demo/main.stet -o tmp/demo && tmp/demo` in this folder.

**Delivering messages undamaged is your job.** One flipped bit can get an honest server rejected, which costs the checksum, so use a transport such as TLS.

**Keeping different clients' messages apart is your job too.** Every client has a check 1, including one that replaces another, so a mix-up can get an honest server rejected.

One client's messages may be repeated, late or out of order, since each has its `check_number`, and a reply or a challenge has its `round`. A check returns `:out_of_turn` for a reply that isn't due, and a prover fails with `OutOfTurn` for such a challenge. Nothing changes, so carry on. Once a check has a verdict, it gives that for every reply, even another check's, so a total answers `check.query` and not the reply.

- **If the client gets no reply,** send the query again, and then all of that check's challenges so far, in order. Keep them, since a check gives each out only once. Do this after a wait, and not for each `:out_of_turn`, or the repeats will multiply. Don't `ask` again, which spends another checksum.
- **The server** should answer every query and challenge with `prover.reply`, even one that's repeated or out of turn. No challenge follows the last reply or a rejected one, so drop a prover after a wait. If the client wasn't done, a new prover catches up from what it sends again.

## Cancelling a check
If you asked for the wrong range, or the server never answers, call `client.cancel(edit check)` to get the checksum back. A check that's only dropped still costs its checksum. Checks can be cancelled in any order, the rest carry on, and the server needn't be told. A cancelled check returns `:out_of_turn` for every reply, so stop waiting on it. Its number stays used.

**Cancel before the check's first challenge, and before you add more entries.** If entries arrive while you're waiting for the first reply, you can cancel, add them and ask again, which costs no checksum. A refusal changes neither the client nor the check, and gives the first of these reasons that applies.

| `CancelRefused` | Why |
|-|-|
| `:another_client` | This client didn't ask it. A `DiskClient` that's opened again counts as another. |
| `:has_verdict` | It has been accepted or rejected. |
| `:already_cancelled` | Its checksum has come back already. |
| `:point_revealed` | `receive` has returned a challenge, which is part of the secret point. A server that knew it could get a false total accepted in the next check. The check is still open, and a server that comes back can finish it. |
| `:entries_added` | Entries have been added since it was asked. Its checksum lacks them, and would get an honest server rejected in the next check. This check is still open too. |
| `:no_numbers_left` | None of the client's 2^56 check numbers would be left for the checksum. |

## Keeping a client on disk
A `Client` can't be copied or saved, so it lasts only as long as its process. A `DiskClient` survives a restart or a power cut. It needs `may use Random, files` below the package's entry, and `stet needs --fix` adds its folder to your program's limits.

```stet
import grants
import io
import tax/sumcheck { Bounds, OutOfTurn, Prover }
import tax/sumcheck/disk { DiskClient }

const entries: List<Int> = [1250, -300, 9900, 475]

fn stream_entries() {
  io.make_private_folders("office")
  bounds = Bounds.new(1_000_000, 1_000_000_000)
  var client = DiskClient.set_up(grants.writable("office"), bounds, 8)
  client.add(entries)
  client.save()
  Console.print("saved {client.size()} entries")
}

fn check_total() {
  var client = DiskClient.open(grants.writable("office"))
  var check = client.ask(:sum, 1, 4)
  var prover = Prover.new(entries, check.query)  // This runs on the server.
  loop {
    match check.receive(prover.reply) {
      :challenge(challenge) => prover.halve(challenge) catch OutOfTurn(_) {}
      :out_of_turn => {}
      :accepted(total) => return Console.print("check {check.query.check_number}: {total}")
      :rejected(rejection) => fail rejection
    }
  }
}

fn main() {
  if Env.args().has("stream") { stream_entries() } else { check_total() }
}
```

`stet run src/main.stet -- stream` prints `saved 4 entries`. Later, `stet run src/main.stet` prints `check 1: 10075`, and the run after that prints `check 2: 10075`.

**Never copy the folder, never restore it from a backup, and keep it from the server.** Leave it out of backups, snapshots and synced folders. A copy or an older version would use points that have been revealed, and a server that knows a point can get a false total accepted. Nothing can tell such a folder from the real one. If yours is lost or damaged, set up a new client in another folder, and stream the entries again.

**Use a native build, and a local disk** with a journal and file permissions, which FAT and exFAT lack. A program with a `DiskClient` doesn't build with `--js`, and on WASI it can't take the lock. Only their owner can read the files, unless you give `grants.writable` a `new_files` that says otherwise, so don't.

| Call | What it does |
|-|-|
| `DiskClient.set_up(folder, bounds, checksums)` | Makes a client in an existing folder, and returns once both are on disk. It fails with `:already_set_up`, even if that client is damaged, with `:in_use` if another set-up is under way, or with `:disk_failed`. |
| `DiskClient.open(folder)` | Returns the client as it was last saved, or fails with `:no_client`, `:damaged`, `:in_use` or `:disk_failed`. It never repairs anything or falls back on an older save. |
| `client.add(batch)` | Works like a `Client`'s, as fast, and doesn't touch the disk. |
| `client.save()` | Saves the entries so far, or fails with `:folder_changed` or `:disk_failed`. Dropping a client doesn't save it. |
| `client.ask(kind, start, end)` | Works like a `Client`'s, and saves before it returns the check, or fails as a save does. A bad range, or want of a checksum, is refused for that first, and writes nothing. |
| `client.cancel(edit check)` | Works like a `Client`'s, and doesn't touch the disk. The next save or query records it, and a restart before then loses that checksum. |
| `client.size()` | Returns the number of entries. After a restart, stream the rest again from there. There are also `bounds()`, `fresh_checksums()` and `checks_asked()`. |

- **A client is open in one place at a time,** until it's dropped or its program dies. Its folder has the file `client`, and an empty one named `lock`, which is there for good.
- **An open check doesn't survive a restart.** Its checksum stays spent, and its late messages are out of turn.
- **If the disk fails,** `:disk_failed` holds the `io.Error`. The running client is unchanged, and you can try again. The folder has the old state or the new one, whole, so a restart just then may cost that query's checksum and number. A set-up that failed may have left its client, which can be opened.

## Size and speed
A check has log2(max_entries) rounds, rounded up, and at least one. Each reply holds its check's number, its round, a total and four 16-byte numbers. For a billion entries, a checksum takes 496 bytes in memory, and about 570 in a `DiskClient`'s file. Each save or query writes that whole file, which never outgrows the first save, apart from a few bytes as the check numbers get longer.

Add entries in batches of a few thousand or more. One at a time, each costs hundreds of times as much.

These times are for a billion entries, on four cores of a Xeon. To repeat them, with 16 GB of memory, run `stet build bench/main.stet -o tmp/bench && tmp/bench 1000000000`.

| Job | Time |
|-|-|
| The client streams them into four checksums, on one core | 5.9 s |
| The server proves their sum | 1.2 s |
| The server proves their sum of squares | 6.9 s, and 8 more bytes for each entry in the range |
| The server proves either for a hundredth of them | 0.5 s |

## Working on the package
A change has to pass `stet prove --thorough` and `stet test --thorough --scripts`. The tests in tests/ are filed by subject, with those of a `DiskClient` in tests/disk/, and the scripts are in test/. After changing a proof or an example here, run slow/importer.sh, which runs and proves both examples in a program that adds the package.

## Rarer limits of a client on disk
- **Setting up syncs the folder's name,** so a plain `mkdir` will do. Links, and the folders above, are yours to sync. So is the folder itself if it's given as `.`, or by a path that ends in `..` or a link, or if you may not read the folder above it. Otherwise a power cut can take the whole client.
- **A write that's cut off may leave a hidden copy** of the client, with a name like `.client.c47ea73e7986f3de-2.saving~`. The next opening that succeeds removes them all, and leaves your own files alone. If the disk won't remove one, each save or query tries again.
- **Other files in the folder slow each write,** by about 35 ms for 10,000 of them.
- **A client only saves in the folder that it was set up or opened in.** If the path no longer leads there, or `lock` has been removed or replaced, a save or a query fails with `:folder_changed` and changes nothing. Adding, cancelling and open checks carry on. Once the path leads back, saves work again, even if the folder has a new name.
- **Never put a lock back,** just as you never restore a backup. One that's moved away and put back counts as never lost, so if another program used the folder in between, a checksum would serve twice. Drop a client that has lost its lock, and open it again.

Change links, folders and locks only between calls. If a change comes in the middle of a query, you get no check unless the opened folder has recorded it, but these can't be ruled out.

- A save or a query that's refused may still have been recorded, as when the disk fails. It may also have made an empty hidden file in the other folder for a moment.
- A set-up or an opening fails with `:disk_failed`, whose error's reason is `:changed` or what the system said. It may leave a lock in the other folder. A set-up may leave an unused client there too, or make again a folder that has just been deleted.
- Hidden copies are removed by name, so the other folder may lose one, and a save that's under way there then fails.
- If the path leads away and back again just as a write begins, while the opened folder has another write's hidden copy, that write can replace the other folder's client. A query is then refused, but a save seems to succeed.
- If the lock is deleted during a write, and another program opens the folder and uses it in the instant before that write's rename, the write can undo what that program recorded. Its checks could then be given out again.
