# Notes

## Open questions
- **Should a report that can't be read stop the batch?** One with the right checksum and a malformed
  message, such as another system's job name, counts as damaged. So every batch waits, under
  `no_answer`, and no technician can answer for it. One about the wrong blank does the same, under
  `refusing`. Stopping the batch would let the others go on, but would stop each in turn if the
  printer garbles all of its reports.

## Rules that must always hold
1. No label comes out twice, unless a technician asks for it again.
2. No label is skipped: a batch's labels come out in order, with the text that was sent.
3. A label is never reported done without the printer's evidence.
4. When the evidence is unclear, the batch stops, and stays stopped until a technician answers.
5. A batch that was accepted is never lost, and sending it again doesn't print it again.
6. The printer gets one frame at a time, and a damaged or repeated frame is never acted on.
7. No label is sent for a blank that another label may be on, in its own batch or any other.

## Other rules
- Anyone who can reach the port may send batches and answer for a stopped one. So listen only on the
  shop's own network.
- Batches are printed one at a time, in the order that they were accepted. The others pass one that
  has stopped, and it joins the end of the line when it goes on.
- A label that a technician vouches for is `kept`, which is counted apart from `done`.
- A batch can't be canceled, so one that was sent by mistake is printed.
- A batch's name is taken for good, and its labels can always be listed. Nothing is ever removed.
- Two labels may have the same text, and both are printed. Spaces in a text are kept as they are.
- A printer that's unreachable, out of blanks, offering a used one or refusing doesn't stop a batch,
  since nothing is unclear. But every batch waits. Printing goes on by itself once it's mended.
- A blank counts as used from when a label is first sent for it, and for good. So if a roll is put
  back with the blank that a batch stopped on, that one has to be taken out, even if it's untouched.
  Earlier versions kept no trace of some blanks that got a REPRINT, so those count as unused.
- A technician's connection is closed after ten minutes of silence.
- A printer that keeps a printed blank loaded, and also loses its record of it, is outside the
  promise. That looks just like a lost PRINT, so the same label is printed on it again.
- The spooler doesn't detect a restored backup, or a journal that's cut short. The labels whose
  record was lost are printed again.
