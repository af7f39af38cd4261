# Notes

## Open questions
- **Should a sign-in or a `CUT` ever get `ERR full`?** Each new cloth takes about 400 bytes for good, and a loom's cloth takes a little more for each revision that it weaves. None of that is refused, and only an order's first cloth has room kept for it. So on a store that's already full, some thousands more cloths can take the room for compacting.
- **Should blocks be smaller on a small server?** Compacting is put off while the memory is taken by blocks on their way to looms, and is tried again later. On a full 64 MB store, 250 looms that take 64 KiB at a time don't hold it up, but 32 that take 1 MiB without a pause do. So do 200 office connections that have each uploaded a design, until they close.

## Rules that must always hold
1. The blocks that a loom gets expand to exactly the designed rows.
2. No block is larger than the free memory that the loom reported.
3. After a broken thread, a back-up or a restart, the loom carries on at the right row.
4. Backing up never counts a towel twice. The count is the number of whole towels that have been woven and not undone, and aren't seconds.
5. A revised design takes effect only at the start of a towel, so no towel mixes two revisions.
6. The looms never have more towels than the order's quantity as it is now, apart from one to make up each second.
7. What the server has confirmed survives a crash or a power cut.
8. Repeating a `CUT` or a `CLOSE` that took effect changes nothing, whatever has happened since.
9. A closed order's count and its list of seconds are never lost and never change.
10. No loom loses its connection because of uploads, however many arrive at once.
11. A second never counts, and is made up exactly once. The counted towels, the unfinished ones that aren't seconds, and the unstarted ones always add up to the quantity.
12. Repeating a `REJECT` or a `PASS` that took effect changes nothing, whatever has happened since.
13. Neither `REJECT` nor `PASS` changes any loom's place, or a row that it was sent.
14. A towel that's cut off stops counting only by being rejected.
15. A slip that's passed or gone stays so.
16. Many slips don't slow the looms.
17. An order's quantity changes only by `AMEND`, and never once it's closed.
18. `AMEND` changes no finished count, no slip, no loom's place and no row that was sent.
19. Whatever designs, orders and slips the server accepts, its log can still be compacted.
20. A loom's replaced connections never keep anyone out.
21. An upload that doesn't fit is told so, and keeps nothing out afterwards.
22. A design or an order that's accepted leaves room for 1,000 more slips with the longest names, even once 40 looms have connected.

## Other rules
- The server has a protocol of its own, so a loom needs firmware for it, or an adapter.
- A finished towel comes off the count when its loom backs up into it, and goes back on when its last row is woven again. A second stays off it throughout, and is unfinished meanwhile, for `ERR early`.
- A towel has started, for a revision, once its first block is sent.
- Several looms may share an order, and each takes one towel at a time.
- A loom may back up as far as pick 0, which takes all its uncut towels off the count.
- A loom can have two unfinished towels: the one it's weaving and the next. For a third it gets `ERR early`.
- A towel that's undone to its first row goes back to the order. Any loom may start it, with the latest revision.
- A second that's undone to its first row, or cut off unfinished, is gone, and doesn't go back to the order again. A towel that's later woven in its place is an ordinary one.
- A new slip for a second gets `ERR conflict`, even if its loom has backed into it.
- A second that's passed while it's unfinished counts once its last row is woven.
- A cloth that was cut before there were slips has left no record, so `REJECT` gets `ERR missing` for its towels.
- After a `CUT`, a loom's finished towels can't be undone, but can still be rejected. Only `CLOSE` makes the count final.
- `ERR done` isn't final, since a back-up, a `CUT`, a `REJECT` or an `AMEND` may give the order another towel to start. A loom finds out only by asking again.
- A loom that disconnects keeps its unfinished towels until it returns or the office sends `CUT`. After a `CUT`, it gets `ERR missing` until it signs in again.
- A cloth that was saved before cloths had numbers is number 1. An order that was closed before counts were kept has left no trace, so its name is free.
- A loom keeps its place on each order that it has worked on.
- A replaced connection has a tenth of a second to take a reply that's on its way, and is then reset.
- Every revision of a design has the same width. The number of rows may change.
- An order always follows its design's latest revision.
- The lowest quantity that `AMEND` accepts is `quantity` less `unstarted` in `STATUS`, or 1. To go lower, the office can first `CUT` the unfinished towels.
- The last `AMEND` to arrive wins, even if it's a repeat of an older one.
- Looms and `CUT` get `ERR missing` for a closed order, even for a cloth that was already cut. So do `REJECT`, `PASS` and `AMEND`, even as repeats.
- Closed orders are kept for good, in memory, with their slips and the number of towels on each cloth that was cut. Nothing gives that room back.
- A loom is disconnected after an hour of silence, and the office after a minute. Neither loses anything.
- Designs are held in memory. When the store is full, `UPLOAD`, `ORDER` and a new slip get `ERR full`, `DISCARD` makes room, and the looms carry on while the store's reserve lasts. Past about 77% of the memory, they get `ERR down`.
- `AMEND`, `CLOSE`, `PASS` and a repeated `REJECT` work when the store is full.
- `SECONDS` lists the slips as they were when it began. Until it has been read, a design that's discarded meanwhile keeps its room.
- Slips that are passed or gone still count towards an order's 100,000.
- What's stored has to fit in 75% of the server's memory (`STET_MEMORY`, or else the machine's), along with 4 MiB for the program, 22 KiB for each connection that the server would take, 512 bytes for each open order's first loom, and the room for compacting. That's 3¼ copies of the largest revision and a little for its repeats, or 64 bytes a repeat if that's more. A server that has been busy counts a few MB of its buffers as stored, so it refuses sooner than a fresh one. For up to a second after a step of compacting, it may count a copy of a revision too.
- The 1,000 slips that a design or an order left room for are accepted even after a restart on less memory, unless the store has reached 75% of it. Data from an earlier build has no such room until its next design or order, so each slip has to fit.
- Repeating an upload that was saved still gets `OK`. If the design is discarded during the repeat, its room isn't freed, and the repeat stores it again if it still fits.
- A new order has to fit beside the rows that uploads in progress hold, and so does a slip once the 1,000 are used. If it needs the room of a save in progress, it waits up to 10 s for it.
- An upload takes room as its rows arrive, and gives it back as soon as it's refused or abandoned. So a slow or stalled one holds up neither a loom nor another upload for which there's room. One that needs the room of a save in progress waits up to 10 s for it.
- The server takes one connection for each 256 KiB of its memory. Any more get `ERR busy`, and are closed. It works on one change for each 4 MiB, and the rest wait their turn.
- A request that finds no memory, or whose turn it is to compact the log when there's none, is tried again for up to five minutes before its connection is closed. An upload is tried for three seconds, and then gets `ERR full`, or `ERR busy` if there are others.
- Saving a very large revision holds up the looms' replies for a fraction of a second.
