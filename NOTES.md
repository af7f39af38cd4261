# Notes

## Rules that must always hold
1. The blocks that a loom gets expand to exactly the designed rows.
2. No block is larger than the free memory that the loom reported.
3. After a broken thread, a back-up or a restart, the loom carries on at the right row.
4. Backing up never counts a towel twice. The count is the number of whole towels that have been woven and not undone, and aren't seconds. So a towel that's cut off stops counting only by being rejected.
5. A revised design takes effect only at the start of a towel, so no towel mixes two revisions.
6. The counted towels, the unfinished ones that aren't seconds, and the unstarted ones always add up to the order's quantity as it is now. So each second is made up exactly once, and the looms have no other towels beyond the quantity.
7. What the server has confirmed survives a crash or a power cut.
8. Repeating a `CUT`, a `CLOSE`, a `REJECT` or a `PASS` that took effect changes nothing, whatever has happened since.
9. A closed order's count, its quantity and its list of seconds are never lost and never change.
10. A slip that's passed or gone stays so.
11. An order's quantity changes only by `AMEND`, which changes no count and no slip.
12. No `REJECT`, `PASS` or `AMEND` changes any loom's place, or a row that it was sent.
13. Many slips don't slow the looms.
14. No loom loses its connection because of uploads, however many arrive at once. An upload that doesn't fit is told so, and keeps nothing out afterwards.
15. A loom's replaced connections never keep anyone out.
16. Whatever designs, orders and slips the server accepts, its log can still be compacted. A design or an order also leaves room for 1,000 more slips with the longest names, even once 40 looms have connected.

## Other rules

**Towels and cloths**
- A towel has started, for a revision, once its first block is sent.
- Several looms may share an order, and each takes one towel at a time.
- A loom may back up as far as pick 0, which takes all its uncut towels off the count.
- A towel that's undone to its first row goes back to the order. Any loom may start it, with the latest revision.
- A loom keeps its place on each order that it has worked on.
- A loom that disconnects keeps its unfinished towels until it returns or the office sends `CUT`. After a `CUT`, it gets `ERR missing` until it signs in again.

**Seconds**
- A second whose loom has backed into it is unfinished, for `ERR early`, but a new slip for it still gets `ERR conflict`. If it's passed meanwhile, it counts once its last row is woven.
- A towel that's woven in the place of a second that's gone is an ordinary one.
- Slips that are passed or gone count towards an order's 100,000.
- `SECONDS` lists the slips as they were when it began. Until it has been read, a design that's discarded meanwhile keeps its room.

**Orders**
- The last `AMEND` to arrive wins, even if it's a repeat of an older one.
- Looms get `ERR missing` for a closed order. So do `CUT`, `REJECT`, `PASS` and `AMEND`, even as repeats.
- Closed orders are kept for good, in memory, with their slips and the number of towels on each cloth that was cut. Nothing gives that room back.

**Connections**
- A replaced connection has a tenth of a second to take a reply that's on its way, and is then reset.
- The server works on one change for each 4 MiB of its memory, and the rest wait their turn.
- Saving a very large revision holds up the looms' replies for a fraction of a second.

**Memory**
- What's stored has to fit in 75% of the server's memory, along with 4 MiB for the program, 22 KiB for each connection that the server would take, 512 bytes for each open order's first loom, and the room for compacting. That's 3¼ copies of the largest revision and a little for its repeats, or 64 bytes a repeat if that's more. A server that has been busy counts a few MB of its buffers as stored, so it refuses sooner than a fresh one. For up to a second after a step of compacting, it may count a copy of a revision too.
- When the store is full, `AMEND`, `CLOSE`, `PASS`, `DISCARD` and a repeated `REJECT` work, and the looms carry on while the store's reserve lasts. Past about 77% of the memory, they get `ERR down`.
- The 1,000 slips that a design or an order left room for are accepted even after a restart on less memory, unless the store has reached 75% of it.
- Repeating an upload that was saved gets `OK`, however full the store is. If the design is discarded during the repeat, its room isn't freed, and the repeat stores it again if it still fits.
- An upload takes room as its rows arrive, and gives it back as soon as it's refused or abandoned. So a slow or stalled one holds up neither a loom nor another upload for which there's room.
- A new order has to fit beside the rows that uploads in progress hold, and so does a slip once the 1,000 are used. An order, a slip or an upload that needs the room of a save in progress waits up to 10 s for it.
- A request that finds no memory, or whose turn it is to compact the log when there's none, is tried again for up to five minutes before its connection is closed. An upload is tried for three seconds, and then gets `ERR full`, or `ERR busy` if there are others.

**Data from earlier builds**
- A cloth that was saved before cloths had numbers is number 1.
- An order that was closed before counts were kept has left no trace, so its name is free.
- A cloth that was cut before there were slips has left no record, so `REJECT` gets `ERR missing` for its towels.
- Data from before room was left for 1,000 slips has no such room until its next design or order, so each slip has to fit.
