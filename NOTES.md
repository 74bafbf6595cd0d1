# Notes

## Open questions
- **Who may connect?** SPEC.md names no accounts, so anyone who can reach the port may send batches
  and answer for a stopped one. Listen only on the shop's own network.
- **Does one stopped batch hold up the others?** SPEC.md says that "the batch" stops, so the others
  go on printing.
- **What if the technician finds the label that the printer couldn't vouch for?** Printing it again
  would double it, and calling it done would be without the printer's evidence. So it's reported as
  `kept`, which is counted apart from `done`.
- **Can a batch be canceled?** SPEC.md doesn't ask for that, so it can't. One that was sent by
  mistake is printed.
- **What if the printer offers a blank that was already used?** SPEC.md says that identifiers are
  unique, so the printer is at fault, and printing there could spoil a finished label. Nothing is
  unclear about the label that's waiting, so its batch doesn't stop. It waits for another blank.
- **Is it all right to throw away an untouched blank after a stop?** If its roll is put back, every
  batch waits until that blank is taken out. Using it would need a number on each stop, for KEEP and
  REPRINT to name, and a way to say whether a label was missing or spoiled.
- **Can the real printer keep a printed blank loaded, and also lose its record of it?** That looks
  just like a lost PRINT, so the same label is printed on it again. The alternative is to stop the
  batch after every lost PRINT, which SPEC.md doesn't want.
- **Should a report that can't be read stop the batch?** One with the right checksum and a malformed
  message, such as another system's job name, counts as damaged. So every batch waits, under
  `no_answer`, and no technician can answer for it. One about the wrong blank does the same, under
  `refusing`. Stopping the batch would let the others go on, but would stop each in turn if the
  printer garbles all of its reports.
- **What should happen after the data is restored from a backup?** Every label that came out since
  the backup is printed again, with no warning, as it is if the store's journal has been cut short.
  The printer can't be asked for a label by its name, so the spooler can't tell. It could instead
  hold the queue for a technician, if it were told of the restore.

## Rules that must always hold
1. No label comes out twice, unless a technician asks for it again.
2. No label is skipped: a batch's labels come out in order, with the text that was sent.
3. A label is never reported done without the printer's evidence.
4. When the evidence is unclear, the batch stops, and stays stopped until a technician answers.
5. A batch that was accepted is never lost, and sending it again doesn't print it again.
6. The printer gets one frame at a time, and a damaged or repeated frame is never acted on.
7. No label is sent for a blank that another label may be on, in its own batch or any other.

## Other rules
- Batches are printed one at a time, in the order that they were accepted. One that goes on after a
  stop joins the end of the line.
- A batch's name is taken for good, and its labels can always be listed. Nothing is ever removed.
- Two labels may have the same text, and both are printed. Spaces in a text are kept as they are.
- A printer that's unreachable, out of blanks, offering a used one or refusing doesn't stop a batch,
  since nothing is unclear. But every batch waits. Printing goes on by itself once it's mended.
- A blank counts as used from when a label is first sent for it, and for good. So if a roll is put
  back with the blank that a batch stopped on, that one has to be taken out, even if it's untouched.
  Earlier versions kept no trace of some blanks that got a REPRINT, so those count as unused.
- A technician's connection is closed after ten minutes of silence.
