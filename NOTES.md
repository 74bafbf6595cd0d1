# Notes

## Open questions
None.

## Rules that must always hold
1. No label comes out twice, unless a technician asks for it again.
2. No label is skipped: a batch's labels come out in order, with the text that was sent.
3. A label is never reported done without the printer's evidence.
4. When the evidence is unclear, the batch stops, and stays stopped until a technician answers. A
   CANCEL counts as the answer, even one that came first, and the label then stays `unclear`.
5. A batch that was accepted is never lost, and sending it again doesn't print it again.
6. The printer gets one frame at a time, and a damaged or repeated frame is never acted on.
7. No label is sent for a blank that another label may be on, in its own batch or any other.
8. A printer that keeps giving bad replies about one label can't hold up the other batches for good.
9. A bad reply about a sent label never makes it done, and never causes it to be sent again.
10. A link that only loses, damages or repeats frames never stops a batch.
11. Once CANCEL gets `OK`, no label of that batch ever comes out but the one already sent, whatever
    requests or crashes follow. The same goes for HOLD, until RELEASE.
12. A label that's shown as `canceled` didn't come out, apart from a copy that a technician had
    already rejected.
13. Holding and releasing never skip, double or reorder a batch's labels.
14. Once RUSH gets `OK` for a queued batch, that batch doesn't wait for the waiting labels of any
    other, even after a restart. That lasts until it leaves the line or another batch is rushed.
15. A rush never changes the order of the other batches among themselves.
16. Saved data that can't be read never crashes the spooler, leaves a request without a reply, or
    has a label skipped or doubled.
17. Any line of up to 65,536 bytes with the right checksum and the awaited number is either a usable
    report or a bad reply. No other line is either.
18. No label is sent for a blank on a report that says that it's printed on.

## Other rules
- Anyone who can reach the port may send batches, answer for a stopped one, and hold, release,
  cancel or rush any. So listen only on the shop's own network.
- Batches are printed one at a time, in the order that they were accepted, unless one is rushed. The
  others pass one that has stopped or is held, and it joins the end of the line when it goes on.
- A rushed batch does wait for another's `sent` label, though `BATCHES` lists it first at once. That
  label is seen through as usual, which may send it again, so only one is ever `sent` at a time.
- A batch that says `queued` and `then=held` can be rushed. It moves to the front and keeps its
  hold.
- A RUSH that's refused, or is for a batch that isn't queued, doesn't end another batch's rush.
- A KEEP or REPRINT that leaves a batch held doesn't move it in `BATCHES`. Only RELEASE does.
- A label that a technician vouches for is `kept`, which is counted apart from `done`.
- A hold or cancel waits for a `sent` label to be settled, which takes the printer. Until then the
  batch is `queued`: it keeps its place, and counts toward the limit.
- A batch's name is taken for good, and its labels can always be listed. Nothing is ever removed.
- Two labels may have the same text, and both are printed. Spaces in a text are kept as they are.
- A printer that's unreachable, out of blanks, offering a used one or refusing doesn't stop a batch,
  since nothing is unclear. But every batch waits. Printing goes on by itself once it's mended.
- A label that the printer never takes doesn't stop its batch, even if each PRINT gets a bad reply,
  so long as each ASK says that its blank is unprinted and still loaded. It's sent again, and every
  batch waits. CANCEL is the way out, and HOLD and RUSH aren't.
- Zeros before a frame's number or a label's are allowed, so long as the frame fits in 512 bytes.
- A message that's missing or isn't UTF-8 is malformed, and a report on `*` for a sent label is
  about another blank. So both are bad replies, if the checksum and the number are right.
- Each bad reply may take a whole timeout, so a stop for them takes about 20 seconds by default.
  `PRINTER` says how the latest try ended, which is `no_answer` if silence follows a bad reply.
- A blank counts as used from when a label is first sent for it, and for good. So if a roll is put
  back with the blank that a batch stopped on, that one has to be taken out, even if it's untouched.
  Earlier versions kept no trace of some blanks that got a REPRINT, so those count as unused.
- A loaded blank that's only reported as printed on isn't remembered. If a later report offers it
  without saying so, it's used.
- A damaged label is only noticed once the printer has answered, so until then `PRINTER` says
  `no_answer`. It's read again after each pause, and each try logs the store's trace.
- A technician's connection is closed after ten minutes of silence.
- A printer that keeps a printed blank loaded, and also loses its record of it, is outside the
  promise. That looks just like a lost PRINT, so the same label is printed on it again, or after a
  CANCEL is shown as `canceled`.
- The spooler doesn't detect a restored backup, or a journal that's cut short. The labels whose
  record was lost are printed again, and a hold or cancel whose record was lost is undone.
