# sumcheck
Lets a small client verify a server's totals over a huge table, while remembering only a few numbers.

As entries stream past, the client folds them into secret checksums, each the table's polynomial at a random point. Later the server claims the sum, or the sum of squares, of a range of entries. It answers a short series of challenges, halving its table each round, and the client accepts the total or names the round that failed. This is the sum-check protocol, modulo 2^127 - 1.

## Using it
Add the package with `stet add PATH_TO_THIS_FOLDER tax/sumcheck`. It draws its secret points from the system, so put `may use Random`, indented, below its entry in your package.stet.

```stet
import tax/sumcheck { Bounds, Client, Prover }

fn main() {
  entries = [1250, -300, 9900, 475]

  // Up to a million entries of up to $10 million each, in cents, and 8 queries.
  var client = Client.new(Bounds.new(1_000_000, 1_000_000_000), 8)
  client.add(entries)

  var check = client.ask(:sum, 1, 4)
  var prover = Prover.new(entries, check.query)  // This runs on the server.
  loop {
    match check.receive(prover.reply) {
      :challenge(challenge) => prover.halve(challenge)
      :accepted(total) => return Console.print("the total is {total}")
      :rejected(rejection) => fail rejection
    }
  }
}
```

That prints `the total is 10075`. The package has no networking: send the `Query`, each `Reply` and each challenge (an `Element`) with `bytes.encode`. demo/main.stet does, and also catches a server that has lost a cent:

    stet build demo/main.stet -o tmp/demo && tmp/demo

| Call | What it does |
|-|-|
| `Bounds.new(max_entries, max_amount)` | Declares a table whose entries are from -max_amount to max_amount. max_entries × max_amount² has to be below 2^126, which allows a trillion entries of $90 billion each, in cents. |
| `Client.new(bounds, checksums)` | Makes a client that's good for that many queries. |
| `client.add(batch)` | Folds in the next entries, or refuses the whole batch if it's outside the bounds. |
| `client.ask(kind, start, end)` | Spends a checksum on the `:sum` or `:sum_of_squares` of entries `start` to `end - 1`, counting from 0. `client.fresh_checksums()` says how many remain. |
| `check.receive(reply)` | Returns the next challenge, or the verdict. A total is an i128. |
| `Prover.new(entries, query)` | Works out the total and the first `reply`. It borrows the entries, and ignores any that came after the query. |
| `prover.halve(challenge)` | Works out the next `reply`. |

**Choose the number of checksums for the table's whole life.** More can't be made without seeing the entries again. A client can't be copied or saved, so it lasts only as long as its process (NOTES.md says why).

## Size and speed
A check has log2(max_entries) rounds, rounded up, and each reply is a total and four 16-byte numbers. A checksum is one such number for each round, and one more: 496 bytes for a billion entries.

These times are for a billion entries, on four cores of a Xeon. To repeat them, with 16 GB of memory, run `stet build bench/main.stet -o tmp/bench && tmp/bench 1000000000`.

| Job | Time |
|-|-|
| The client streams them into four checksums, on one core | 5.9 s |
| The server proves their sum | 1.2 s |
| The server proves their sum of squares | 6.9 s, and 8 more bytes for each entry in the range |
| The server proves either for a hundredth of them | 0.5 s |

Add entries in batches of a few thousand or more. One at a time, each costs hundreds of times as much.

## What's proved
- Whatever a client is told to do, each of its secret points goes to at most one check, and never comes back (proved.stet).
- A query is refused exactly when no fresh checksum remains or its range is invalid, and a batch exactly when it's outside the bounds. A refused call changes nothing.
- The true total of entries within the bounds always passes the client's test of a total's size. A claimed total has to match the first reply exactly, and not only modulo the prime.
- A reply is rejected exactly when its total is out of bounds or has changed, when it doesn't add up to the previous claim, or when it's the last and doesn't match the checksum. The rejection names that round. Evaluating a reply, and working out what the last one has to match, are only tested.
- A coordinate of the point is revealed only after its round's reply has passed, a total is accepted only in the last round, and a verdict is final.
- No reply can make `check.receive` panic.
- Addition, subtraction and reduction modulo the prime are right.

The compiler refuses a program that copies a client or a check, or reads a secret point (test/misuse.sh).

## What's only tested
- **An honest answer is accepted, with the exact total.** The server's replies are compared with a textbook server's, and totals with plain sums, for every range of small tables, at the edges of the bounds, and on 30 million entries.
- **Multiplication and the checksums' values,** against big integers and the polynomial's definition.
- **A false total is rejected.** Tests try several kinds of liar. By the protocol's usual argument, which isn't machine-checked here, any liar's chance is below 2^-119 for each query, as long as the points stay secret. Nothing checks that the client's timing hides them.
- **The client stays small.**

The server's indexes and sums, and the ranges of field elements, keep some checks at run time.
