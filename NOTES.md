# Notes

## Rules that must always hold
1. No label is skipped, and none comes out twice unless a technician asks for it again. A batch's
   labels come out in order, with the text that was sent, however it's held and released.
2. A batch that was accepted is never lost, and sending it again doesn't print it again.
3. A label is never reported done without the printer's evidence. A bad reply is no evidence, so it
   never makes a label done, or has it sent again.
4. When the evidence is unclear, the batch stops, and stays stopped until a technician answers. A
   CANCEL counts as the answer, even one that came first, and the label then stays `unclear`.
5. No label is sent for a blank that another label may be on, whether it was used for any batch or
   the report says that it's printed on.
6. The printer gets one frame at a time. A damaged or repeated frame is never acted on, and a link
   that only loses, damages or repeats frames never stops a batch.
7. A line of up to 65,536 bytes with the right checksum and the awaited number is either a usable
   report or a bad reply, and no other line is either. Bad replies about one label can't hold up the
   other batches for good.
8. Once CANCEL gets `OK`, no label of that batch ever comes out but the one already sent, whatever
   requests or crashes follow. The same goes for HOLD, until RELEASE. A label that's shown as
   `canceled` didn't come out, apart from a copy that a technician had already rejected.
9. Once RUSH gets `OK` for a queued batch, that batch doesn't wait for the waiting labels of any
   other, even after a restart, until it leaves the line or another queued batch is rushed. The
   other batches keep their order.
10. Saved data that can't be read never crashes the spooler, leaves a request without a reply, or
    has a label skipped or doubled.

## Other rules
### Technicians
- Anyone who can reach the port may send any request, about any batch. So listen only on the shop's
  own network.
- A technician's connection is closed after ten minutes of silence.
- A batch's name is taken for good, and its labels can always be listed.
- Two labels may have the same text, and both are printed. Spaces in a text are kept as they are.
- Until a hold or a cancel takes effect on a `queued` batch, the batch keeps its place and counts
  toward the limit. If it's a hold, the batch can still be rushed.
- A KEEP or REPRINT that leaves a batch held doesn't move it in `BATCHES`. Only RELEASE does.

### The printer
- A printer that's unreachable, out of blanks, offering a used one or refusing doesn't stop a batch,
  since nothing is unclear. But every batch waits. Printing goes on by itself once it's mended.
- A label that the printer never takes is sent again and again, even if each PRINT gets a bad reply,
  so long as each ASK says that its blank is unprinted and still loaded. CANCEL is the way out, and
  HOLD and RUSH aren't.
- Zeros before a frame's number or a label's are allowed, so long as the frame fits in 512 bytes.
- A message that's missing or isn't UTF-8 is malformed, and a report on `*` for a sent label is
  about another blank. So both are bad replies, if the checksum and the number are right.
- Each bad reply may take a whole timeout, so a stop for them takes about 20 seconds by default.
  `PRINTER` says how the latest try ended, which is `no_answer` if silence follows a bad reply.

### Blanks and saved data
- A blank counts as used from when a label is first sent for it, and for good. So if a roll is put
  back with the blank that a batch stopped on, that one has to be taken out, even if it's untouched.
  Earlier versions kept no trace of some blanks that got a REPRINT, so those count as unused.
- A loaded blank that's only reported as printed on isn't remembered. If a later report offers it
  without saying so, it's used.
- A damaged label is only noticed once the printer has answered, so until then `PRINTER` says
  `no_answer`. It's read again after each pause, and each try logs the store's trace.
