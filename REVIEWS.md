# Reviews

## 2027-01-07, of 45c24dd
One bug was found. No wrong row, wrong count or panic was seen, and no kill lost confirmed work.

### Bug: once uploads have filled a small server, its log isn't compacted and grows by gigabytes
**Input.** Start with `STET_MEMORY=64M` and an empty folder.
1. Upload `bath` (1 byte wide, the rows `00` to `09`), and send `ORDER spa bath 1000000`.
2. Upload a design of 8 MiB: `UPLOAD big 1 4096 2048`, with random rows.
3. Upload designs of 64 KiB (`UPLOAD f0 1 4096 16`, `f1` and so on) until one gets `ERR full`. About 180 get `OK`. Disconnect the office.
4. Have 32 looms, with names of 64 characters, weave `spa` as fast as they can, with `FEED` and `WOVEN`. Watch the data folder.

**Right answer.** The log goes on being compacted. NOTES.md and the ticket both speak of the room that uploads leave for that, and README.md says that a store whose memory is full still compacts its log. There are no slips here and only one order, so the open question about `ORDER` doesn't cover it. With slips in place of step 3, the log was rewritten at 74 MB.

**What it did.** The data takes 19 MB. The folder passed 4 GB in the first minute, was compacted once, and was at 5.9 GB and growing when the run was stopped at 200 s, with 711,228 towels woven. The server logged this 20 times: `two changes ran out of memory or time while compacting patterns or what follows it, so the journal will keep growing`. Every request still got `OK`, so the office isn't told.
- A restart doesn't end it. After 100 of the small designs were discarded, it compacted again.
- Compacting also fails with 160 small designs, before any upload is refused, but didn't with 130.
- It's the same on 64M with a design of 4 MiB (2.8 GB), and on 128M with one of 16 MiB (3.1 GB). On 64M with one of 1.2 MB, compacting failed after a restart.
- It wasn't seen on 256M with a design of 32 MiB, or where the designs were all of one size.

### For the owner to decide
Each of these was seen. All but the last follow from NOTES.md.
- **Should a store that the last version filled with slips be usable on the same memory?** Case 6's store, made by the build before `AMEND`, opens on 64M and takes `AMEND`, but isn't compacted: its folder reached 990 MB in 25 s. So did one with half of those slips (960 MB). Slips can't be removed, so rule 19 doesn't hold for such a store until it has more memory or fewer designs.
- **Should `ORDER` be refused sooner?** On case 6's server, 112,405 orders were accepted. Compacting then failed, and a new slip got `ERR full`. Closing an order doesn't remove it.
- **Should one upload be able to shut out every slip?** On a fresh 64M server, a design of 10 MiB gets `OK`, and then the very first `REJECT` gets `ERR full`, so a faulty towel stays in the count. Orders and small uploads still get `OK`.
- **Should a loom be able to back up any distance?** One `BACK 0`, as from a loom that has lost its place, took 50 woven towels off the count, and made their slip gone for good.
- **Should the server start on a log that has been cut short,** as by a copy that didn't finish? With `state.1` cut in the middle, it started with 18 of 50 confirmed towels, and logged only that it had removed 48 bytes. That's how Stet's store treats a torn write.

### What else was tried
All of it was on the built server, over sockets.
- 160,000 random steps on 400 orders, against a model written for this review, with 186 kills. They mixed feeding, reports, back-ups, revisions, cuts, slips, passes and `AMEND`. Every reply, block, `STATUS` and `SECONDS` agreed.
- 12 looms and 4 clerks at once, through 25 revisions and kills. The count matched the cloth, and every confirmed slip and pass was kept.
- Slips until `ERR full`, on 64M and 128M, beside designs of 64 KiB to 16 MiB, some with very many repeats. The log was compacted each time.
- Odd numbers, spaces, line ends and bytes, the widest row, tokens of the wrong kind, 300 silent strangers, and a loom that was silent for two minutes.
- Designs of 65,535 rows, on looms with as little as 19 bytes free. The slowest took 0.5 ms a block.
- A second server on the same folder, a log that was damaged, emptied or missing, a folder behind a link or replaced while in use, and a write that the disk refused.

## 2027-01-07, of be067dd
This review looked where the one above didn't, at the same code, so that one's bug and questions still stand. One more bug was found. No wrong row, wrong count, panic or lost work was seen.

### Bug: an upload that's just too large hangs for five minutes, and meanwhile every new slip and upload is refused
**Input.** Start with `STET_MEMORY=64M` and an empty folder.
1. Upload `bath` (1 byte wide, the rows `00` to `09`), send `ORDER spa bath 1000000`, and have loom `a` weave a few towels.
2. Upload a design of 10.5 MiB: `UPLOAD big 1 4096 2688`, with random rows.
3. While that waits, send `REJECT spa s1 a 1 1` on another connection, and upload a design of ten bytes.

**Right answer.** Step 2 gets `OK` or `ERR full` after its last row. README.md says that an upload "gets `ERR full` if it wouldn't fit in the server's memory". One of 10 MiB gets `OK` at once, and one of 11.25 MiB gets `ERR full` at once. If the design isn't stored, both requests in step 3 get `OK`, as they do before step 2. NOTES.md lets a request that finds no memory be tried for five minutes, but this one was alone on an almost empty server, so there was nothing to wait for.

**What it did.** Step 2 got no reply for 300 s. Then its connection was reset, and the design wasn't stored. README.md tells the office to repeat a request that gets no reply, so it never learns that the design is too large. All that time, each new slip waited 10 s and got `ERR full`, so its faulty towel stayed in the count, and each upload of ten bytes waited 10 s and got `ERR busy`. Both got `OK` once the five minutes were over. The server kept logging `task stopped: Memory: there isn't enough memory left to copy its data`.
- It lasts just as long if the office disconnects after 3 s. The looms and `ORDER` carried on.
- On an empty store, it happened with each size tried from 10.1 to 11 MiB on 64M, and from 20.2 to 21.9 MiB on 128M, with wide rows or narrow ones.
- On a 64M store that was partly full, it happened with designs of 3 to 8 MB that had very many repeats, such as 65,535 rows of 48 bytes, with two different rows in the order of the Fibonacci word.
- It wasn't seen with a design of 32 MiB, on 176M to 200M, or on 256M and 512M as they filled up.

### For the owner to decide
- **Should a loom's newest sign-in close its older connections?** They stay open until they speak or have been silent for an hour, so a loom that reconnects without closing can take every place. On 64M, one loom signed in 255 times. The office and the other looms then got `ERR busy` when they connected, and still did 70 s later. A loom that was already connected carried on.

### What else was tried
All of it was on the built server, over sockets.
- One folder taken through four earlier builds to this one, with weaving, cuts and closes in each. Full stores from this build and the two before it were reopened on the same memory, from 64M to 256M.
- About 4,500 random uploads, discards and restarts on 64M and 128M, beside a loom. That's how the bug was found.
- A store filled with 136,000 orders, which were then all closed. Another was pushed past 77% by sign-ins: a sign-in got `ERR down`, as NOTES.md says, `AMEND`, `CLOSE` and `DISCARD` still worked, and sign-ins did after that.
- 200 slow looms that took blocks of 1 MiB, on a full 64M store. Also 100 revisions of 32 MiB, which held up a loom for 0.7 s at most, and took 13 s to reopen.
- 40 looms on one order through 950 revisions. A loom's request slowed from 0.2 ms to 6 ms.
- Requests sent without waiting for replies, and followed by a bad line, a long one or half of one. Clients that closed their sending side, even before a long `SECONDS`. Tokens that look like HTTP.
- 30 stops by SIGTERM or SIGINT during weaving and an upload. Every confirmed report and upload was kept.
- 300 designs with repeats inside repeats, fed from random rows, and the designs whose repeats should be slowest to find. Those took 1.1 s at most.
