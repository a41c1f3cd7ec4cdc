# sumcheck
A package that lets a small client verify a server's totals over a huge table, while remembering only a few numbers. SPEC.md has the brief, and NOTES.md the rules.
