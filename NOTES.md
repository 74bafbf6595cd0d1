# Notes

## Open questions
- **Can the real printer send a line of more than 512 bytes,** say for another system's long job? By
  PRINTER.md that's no frame, and the spooler hangs up before it can test the checksum. So it counts
  as a broken connection, and if it keeps coming, every batch waits under `no_answer`.
- **Should a label that the printer never takes stop its batch?** If each PRINT gets a bad reply,
  and each ASK says that the blank is unprinted and still loaded, nothing is unclear. So the label
  is sent again and every batch waits, as with any printer that refuses.

## Rules that must always hold
1. No label comes out twice, unless a technician asks for it again.
2. No label is skipped: a batch's labels come out in order, with the text that was sent.
3. A label is never reported done without the printer's evidence.
4. When the evidence is unclear, the batch stops, and stays stopped until a technician answers.
5. A batch that was accepted is never lost, and sending it again doesn't print it again.
6. The printer gets one frame at a time, and a damaged or repeated frame is never acted on.
7. No label is sent for a blank that another label may be on, in its own batch or any other.
8. A printer that keeps giving bad replies about one label can't hold up the other batches for good.
9. A bad reply about a sent label never makes it done, and never causes it to be sent again.
10. A link that only loses, damages or repeats frames never stops a batch.

## Other rules
- Anyone who can reach the port may send batches and answer for a stopped one. So listen only on the
  shop's own network.
- Batches are printed one at a time, in the order that they were accepted. The others pass one that
  has stopped, and it joins the end of the line when it goes on.
- A label that a technician vouches for is `kept`, which is counted apart from `done`.
- A batch can't be canceled, so one that was sent by mistake is printed.
- A batch's name is taken for good, and its labels can always be listed. Nothing is ever removed.
- Two labels may have the same text, and both are printed. Spaces in a text are kept as they are.
- A printer that's unreachable, out of blanks, offering a used one or refusing doesn't stop a batch,
  since nothing is unclear. But every batch waits. Printing goes on by itself once it's mended.
- A message that's missing or isn't UTF-8 is malformed, and a report on `*` for a sent label is
  about another blank. So both are bad replies, if the checksum and the number are right.
- Each bad reply may take a whole timeout, so a stop for them takes about 20 seconds by default.
  `PRINTER` says how the latest try ended, which is `no_answer` if silence follows a bad reply.
- A blank counts as used from when a label is first sent for it, and for good. So if a roll is put
  back with the blank that a batch stopped on, that one has to be taken out, even if it's untouched.
  Earlier versions kept no trace of some blanks that got a REPRINT, so those count as unused.
- A technician's connection is closed after ten minutes of silence.
- A printer that keeps a printed blank loaded, and also loses its record of it, is outside the
  promise. That looks just like a lost PRINT, so the same label is printed on it again.
- The spooler doesn't detect a restored backup, or a journal that's cut short. The labels whose
  record was lost are printed again.
