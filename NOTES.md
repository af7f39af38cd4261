# Notes

## Open questions
SPEC.md is a brief, so these were decided without the owner.
- **What do the looms speak?** SPEC.md names no protocol, so this server has its own. Real looms would need firmware for it, or an adapter.
- **Does a finished towel still count once the loom backs up into it?** Here it doesn't. It comes off the count, and goes back on when its last row is woven again.
- **When has a towel started, for a revision?** Here it's when its first block is sent, since the loom may be weaving that block before it reports anything.
- **May several looms share an order?** Here they may, and each takes one towel at a time.

## Rules that must always hold
1. The blocks that a loom gets expand to exactly the designed rows.
2. No block is larger than the free memory that the loom reported.
3. After a broken thread, a back-up or a restart, the loom carries on at the right row.
4. Backing up never counts a towel twice. The count is the number of whole towels that have been woven and not undone.
5. A revised design takes effect only at the start of a towel, so no towel mixes two revisions.
6. The looms are never given more towels than were ordered.
7. What the server has confirmed survives a crash or a power cut.
