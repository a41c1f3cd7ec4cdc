// Gathers the laws, which are claims made from a caller's side, mostly about several calls. They're
// only here for their proofs, and users can't import them.
import ./laws/bounds
import ./laws/checksums
import ./laws/honest_servers
import ./laws/liars
import ./laws/restarts
import ./laws/writes
