# Reviews

The two bugs below have since been fixed, and the owner has answered the questions. NOTES.md,
README.md and PRINTER.md say what holds today.

## 2027-01-06, of 526a933

### What was tried
The built spooler was run against the simulated printer, and a scripted one written from PRINTER.md.
Nothing here went wrong, except as listed below.

- Odd texts, the limits, CRLF, requests that are cut off, and malformed reports.
- Six random runs of batches, rushes, holds, releases, cancels and answers, through lost, damaged
  and repeated frames, jams, a forgetful printer and about 450 restarts. The 9,200 labels that came
  out were compared with what the spooler had said.
- 30 of the largest batches at once, one batch from eight callers at once, and 900 connections.
  Nearly all of a line of 10,000 batches was rushed, and 60,000 labels then printed in 51 seconds.
- A data folder that's reached by a link, opened twice, moved or replaced while in use, cut short or
  damaged. Two spoolers on one printer.

### Bugs
**1. A bad reply whose message ends in a carriage return holds up every batch for good.**

- *Input.* Send batch `a` (X1:1, X1:2, X1:3), and then `b` (Q1). The printer prints properly on R-1,
  R-2 and so on, but answers every command about R-2 with `REPORT R-3 R-2 Job#7 1 test page` and a
  carriage return. The number is right, and so is the checksum, which covers all but the newline as
  PRINTER.md says. The reply to an ASK is `8ef7eb63 1 REPORT R-3 R-2 Job#7 1 test page\r\n`.
- *Right answer.* That's a malformed message with the right checksum and number, so it's a bad
  reply. After three ASKs, `a` stops with `label=2 blank=R-2 why=bad_report`, and `b` prints
  (README.md, and rule 8 in NOTES.md). The program does just that if the carriage return is left
  out, or is in the middle of the text.
- *What it did.* After 90 seconds and 14 ASKs, both batches were `queued`, and `PRINTER` said
  `no_answer`. KEEP and REPRINT got `ERR stale`. `RUSH b`, `CANCEL a` and a restart didn't help: a
  minute later, `a` was `queued` with `then=canceled`, and `b` hadn't printed. The same happens if
  the record is the label's own, as in `ddec48d5 1 REPORT R-3 R-2 a 2 X1:2\r\n`.

### For the owner to decide
Each of these was seen.

1. **Can a reply ever be repeated on a later connection,** as by a relay in front of the printer?
   Frames are numbered from 1 on each connection, so the old reply passes for a new one. A PRINT for
   R-1 was lost, the ASK got `REPORT R-1 R-1`, and the second PRINT came out with no reply. After
   `CANCEL a`, that report was repeated on the next connection, and `LABELS a` said
   `1 canceled R-1 X1:1` of a label that had come out. TCP alone can't do this, and PRINTER.md
   doesn't mention it. If it can happen in the shop, it breaks rule 12 in NOTES.md.
2. **Should a reply that's nearly right be taken?** `REPORT R-1 R-1` with one space after it counts
   as a usable report, and the label is sent again. With two spaces it's a bad reply. A frame that
   ends in CRLF is taken if its checksum leaves out the carriage return, though by PRINTER.md that
   checksum is wrong.

Earlier tickets accepted the rest, and NOTES.md has them. They can still hurt a user:

3. A reply of over 512 bytes about a sent label holds up every batch for as long as it keeps coming.
   Neither CANCEL nor RUSH gets past it.
4. A label that the printer never takes holds up even a rushed batch, which `BATCHES` lists first.
   Getting past it took a CANCEL of that label's whole batch, and taking its blank out.
5. With the journal cut in half, 36 of 50 finished labels came out again. With an older copy of the
   data, a finished batch came out again, and a canceled one was printed.
6. A printer that keeps a printed blank loaded and forgets it printed on that blank eight times in
   five seconds. After a CANCEL, the label was shown as `canceled`.
7. Anyone who can reach the port can cancel anyone's batch, for good.

## 2027-01-07, of c6a18db

### What was tried
The code hasn't changed since the review above, so its bug and its questions still stand, and weren't
tried again. This one looked elsewhere. Nothing here went wrong, except as listed below.

- Data from three earlier versions, with sent and stopped labels, which was then held, canceled,
  rushed and answered for.
- Failed and slow writes, a full disk, too few file descriptors, and little memory. Each data file
  was removed or had a bit changed, including the tables that only appear once there's much data.
- Three random runs with six technicians at once, through about 245 disk faults and 170 restarts,
  with jams and bad replies. The 9,600 labels that came out matched what the spooler had said.
- A history of 384,000 batches, 1,500 callers in WAIT, 100 that don't read their replies, requests
  that are pipelined or typed slowly, and the limits of one minute and ten.
- The spooler as its own printer, a printer that echoes, replies a byte at a time, floods of junk,
  and frames of 512 and 513 bytes. README.md's example, and a slow or empty simulated printer.

### Bugs
**1. If the next label can't be read from disk, the spooler panics, and does so after each restart.**

- *Input.* With no printer running, send batches `old-0` to `old-11`, each with 10,000 labels of 190
  random letters, and cancel each. That's enough for the store to write a table. After `old-3`, send
  `old-3x` (X1:1, X1:2, X1:3), and then `urgent` (Q1). Stop the spooler with SIGTERM. In the data
  folder's `store/*.table`, find the bytes `X1:1`, which these names put near the middle, and flip
  the low bit of the `X`. Start the simulated printer, and then the spooler.
- *Right answer.* No panic, and word that the storage is at fault. Either it stays up, with
  `PRINTER` saying `storage_failed` and requests that need the label getting `ERR storage`
  (README.md), or it exits with code 4 for damaged data (src/main.stet). It does the first when a
  write fails, and the second, naming the file, when the damage is in a part that's read at the
  start.
- *What it did.* It said that it was listening, and at once exited with code 101 and
  `Panic at std/runtime.stet:200 "the task gave up"`. The log named no file, and didn't mention
  damage. Every restart did the same, so `urgent` never printed and no technician could connect. It
  also panics if the table is cut short while it's running.
- *With the printer off,* it stayed up, and `LABELS old-3x` got `ERR storage`. But a HOLD and a
  CANCEL of that batch each got a reset connection and no reply, so it couldn't be set aside.
  `RUSH urgent` did get Q1 printed once the printer was back, and then it panicked again. No wrong
  label came out.

### For the owner to decide
Each of these was seen.

1. **Must the printer keep a connection open?** PRINTER.md doesn't say so. With a printer that
   hangs up after each reply, or a link that loses every second frame, nothing ever prints. Each ASK
   is answered and each PRINT is lost, so the label stays `sent`, and `PRINTER` says `no_answer`.
2. **Should a loaded blank be used when the same report says that it's printed on?** `ASK *` got
   `REPORT R-1 R-1 old 1 K9`, for a blank that the spooler had never used. It sent
   `PRINT R-1 a 1 X1:1`, and called the label done. That printer breaks rule 2 of PRINTER.md, but
   rule 7 in NOTES.md says that no label is sent for a blank that another may be on.
3. **Is a text that can't be seen blank?** One of only U+00AD, U+2800, U+3164 or U+FE0F is accepted
   and printed, so a label with nothing to read on it can be `done`.
4. **May the simulated printer leave labels out of its output?** README.md says that it writes a line
   for each. When its output was a pipe that wasn't read for eight seconds, 1,789 of 10,000 lines
   were lost, though the labels were reported as printed. It warned of that on standard error, and
   exited with code 101 when it was stopped. A pause of three seconds lost none.
