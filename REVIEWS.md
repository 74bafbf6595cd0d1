# Reviews

## 2027-01-06, of 526a933

### What was tried
The built spooler was run against the simulated printer, and a scripted one written from PRINTER.md.
Nothing here went wrong, except as listed below.

- Odd texts, the limits, CRLF, requests that are cut off, and malformed reports.
- Six random runs of batches, rushes, holds, releases, cancels and answers, through lost, damaged
  and repeated frames, jams, a forgetful printer and about 450 restarts. The 9,200 labels that came
  out were compared with what the spooler had said.
- 30 of the largest batches at once, one batch from eight callers at once, and 900 connections.
  Nearly all of a line of 10,000 batches was rushed, and 60,000 labels then printed in 51 seconds.
- A data folder that's reached by a link, opened twice, moved or replaced while in use, cut short or
  damaged. Two spoolers on one printer.

### Bugs
**1. A bad reply whose message ends in a carriage return holds up every batch for good.**

- *Input.* Send batch `a` (X1:1, X1:2, X1:3), and then `b` (Q1). The printer prints properly on R-1,
  R-2 and so on, but answers every command about R-2 with `REPORT R-3 R-2 Job#7 1 test page` and a
  carriage return. The number is right, and so is the checksum, which covers all but the newline as
  PRINTER.md says. The reply to an ASK is `8ef7eb63 1 REPORT R-3 R-2 Job#7 1 test page\r\n`.
- *Right answer.* That's a malformed message with the right checksum and number, so it's a bad
  reply. After three ASKs, `a` stops with `label=2 blank=R-2 why=bad_report`, and `b` prints
  (README.md, and rule 8 in NOTES.md). The program does just that if the carriage return is left
  out, or is in the middle of the text.
- *What it did.* After 90 seconds and 14 ASKs, both batches were `queued`, and `PRINTER` said
  `no_answer`. KEEP and REPRINT got `ERR stale`. `RUSH b`, `CANCEL a` and a restart didn't help: a
  minute later, `a` was `queued` with `then=canceled`, and `b` hadn't printed. The same happens if
  the record is the label's own, as in `ddec48d5 1 REPORT R-3 R-2 a 2 X1:2\r\n`.

### For the owner to decide
Each of these was seen.

1. **Can a reply ever be repeated on a later connection,** as by a relay in front of the printer?
   Frames are numbered from 1 on each connection, so the old reply passes for a new one. A PRINT for
   R-1 was lost, the ASK got `REPORT R-1 R-1`, and the second PRINT came out with no reply. After
   `CANCEL a`, that report was repeated on the next connection, and `LABELS a` said
   `1 canceled R-1 X1:1` of a label that had come out. TCP alone can't do this, and PRINTER.md
   doesn't mention it. If it can happen in the shop, it breaks rule 12 in NOTES.md.
2. **Should a reply that's nearly right be taken?** `REPORT R-1 R-1` with one space after it counts
   as a usable report, and the label is sent again. With two spaces it's a bad reply. A frame that
   ends in CRLF is taken if its checksum leaves out the carriage return, though by PRINTER.md that
   checksum is wrong.

Earlier tickets accepted the rest, and NOTES.md has them. They can still hurt a user:

3. A reply of over 512 bytes about a sent label holds up every batch for as long as it keeps coming.
   Neither CANCEL nor RUSH gets past it.
4. A label that the printer never takes holds up even a rushed batch, which `BATCHES` lists first.
   Getting past it took a CANCEL of that label's whole batch, and taking its blank out.
5. With the journal cut in half, 36 of 50 finished labels came out again. With an older copy of the
   data, a finished batch came out again, and a canceled one was printed.
6. A printer that keeps a printed blank loaded and forgets it printed on that blank eight times in
   five seconds. After a CANCEL, the label was shown as `canceled`.
7. Anyone who can reach the port can cancel anyone's batch, for good.
