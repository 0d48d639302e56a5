# Search Before It's Erased

An HTTP service that queues signal searches of a radio telescope's recordings, and chooses which
recordings to give up when the disk fills. SPEC.md is the brief, and NOTES.md has the rules.
