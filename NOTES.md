# Notes
## Open questions
- **Should a client survive a restart?** SPEC.md doesn't ask for it, and a saved client that was restored twice, or from a backup, would reuse checksums whose points are known. That breaks rule 4, and a package can't prevent it. So a client can't be saved or copied, and after a restart the entries have to stream past a new one.
- **Can an entry change once it has streamed past?** We assume not, as in a ledger, where a correction is a new entry. The client has no records, so it couldn't tell whether a changed entry was still within the bounds.

## Rules that must always hold
1. An honest server's answer is always accepted.
2. A total that's accepted is the exact total of my entries. It's never rounded or wrapped around, and entries outside the bounds that I declared are refused.
3. A false total is rejected, barring odds too small to matter, and I'm told which round failed.
4. A checksum whose random point has been revealed is never used again.
5. My query is refused when no fresh checksum remains, and a call that's refused costs me nothing.
6. My machine keeps only a few numbers, however many entries stream past.
