# Panel label spooler

In a shop that wires electrical panels, every terminal and breaker needs exactly one printed label.
Technicians send batches of labels to this server over TCP. It saves them, and feeds them to a label
printer one at a time, so that none is skipped or printed twice.

Every blank label has its own identifier, and the spooler saves which blank a label is for before it
sends it. If the printer's acknowledgment is lost, or anything crashes, it asks about that blank:

| The printer says that the blank is | The spooler |
|-|-|
| printed with this label, and no longer loaded | reports the label done |
| unprinted, and still loaded next | sends the label again, for the same blank, unless its batch has been canceled |
| anything else | stops the batch, so that a technician can look for the label |

## Printing a batch
These commands build and start the spooler and a simulated printer. The printer is told to lose its
first acknowledgment, and to jam on its second label.

    stet build -o tmp/spooler
    stet build src/printer -o tmp/printer
    tmp/printer --listen 127.0.0.1:9100 --roll R --fault 1=lose_reply --fault 2=jam &
    tmp/spooler --listen 127.0.0.1:9000 --printer 127.0.0.1:9100 --data data &

Then connect to port 9000, as with `nc 127.0.0.1 9000`, and type what follows each `>`:

    > BATCH panel-7
    > LABEL X1:1
    > LABEL Q1 16A
    > END
    OK accepted 2
    > WAIT panel-7
    OK panel-7 stopped labels=2 done=1 kept=0 label=2 blank=R-2 why=no_record
    > REPRINT panel-7 2 R-2
    OK panel-7 queued labels=2 done=1 kept=0
    > WAIT panel-7
    OK panel-7 finished labels=2 done=2 kept=0
    > LABELS panel-7
    OK 2
    1 done R-1 X1:1
    2 done R-3 Q1 16A

The spooler got over the lost acknowledgment by itself. The jam stopped the batch until you asked
for a reprint, which went on a new blank. To try it again, stop both programs and delete `data`.

The spooler gives the printer 5 seconds to acknowledge a command, or what `--timeout` says. After a
failure it connects again, with pauses of up to 2 seconds, for as long as it takes.

The simulated printer writes a line for each label that comes out. `--noise 20` gives a fifth of its
frames a random fault of the link, and [faults.stet](src/printer/faults.stet) lists the kinds for
`--fault`. If you keep the data, give each run a different `--roll`, or none, since the spooler
won't use a blank twice.

[PRINTER.md](PRINTER.md) has the printer's protocol, [NOTES.md](NOTES.md) has the finer rules, and
[AGENTS.md](AGENTS.md) is a map of the code.

## The technicians' protocol
Requests and replies are lines of UTF-8, and a request's may end in CRLF. A name has 1 to 64
letters, digits, `-`, `_` or `.`. A batch has 1 to 10,000 labels. A label's text has up to 200
bytes, isn't blank, and has no control characters or marks that change the direction of text. The
spooler doesn't promise that a text shows on the label, as with one that's only a soft hyphen.

| Request | Reply |
|-|-|
| `BATCH name`, then `LABEL text` for each label, then `END` | `OK accepted n` once it's on disk, or `OK repeated n` if it already was |
| `STATUS name` | `OK name queued\|stopped\|held\|canceled\|finished labels=n done=n kept=n` |
| `WAIT name` | The same, once the batch is no longer `queued`, or after a minute |
| `LABELS name` | `OK n`, then n lines of `number waiting\|sent\|unclear\|done\|kept\|canceled blank text`, with `*` for no blank |
| `BATCHES` | `OK n`, then the status of each of the n unfinished batches, which are those that are queued, stopped or held |
| `PRINTER` | `OK` and `idle`, `printing`, `no_answer`, `bad_report`, `out_of_blanks`, `used_blank`, `refusing` or `storage_failed` |
| `KEEP name number blank` | The new status. The technician has found the stopped label, and it's good |
| `REPRINT name number blank` | The new status. The stopped label is missing or spoiled, so it's printed again |
| `HOLD name` | The new status, once it's on disk. The batch is set aside, and the others pass it |
| `RELEASE name` | The same. A held batch joins the end of the line, and goes on from its next label |
| `CANCEL name` | The same. The rest of the batch is never printed |
| `RUSH name` | The same. A queued batch goes to the front of the line |

Batches are printed one at a time, in the order that they were accepted, unless one is rushed. That
order is the *line*. The others pass a batch that has stopped or is held, and it joins the end of
the line when it goes on. A label is `done` if the printer vouches for it, and `kept` if only a
technician does.

A stopped batch's status ends with the label's number, the blank to look for, and why it stopped.
That's `no_record` if the blank has gone and the printer has no record of it, `still_loaded` if it's
said to be both printed and loaded, `another_label` if something else was printed on it, or
`bad_report` if the printer kept giving [bad replies](PRINTER.md#bad-replies) about it.

`PRINTER` tells you why the line isn't moving. It says `bad_report` while bad replies hold it up. It
says `used_blank` if the loaded blank has been used before, or is said to be printed on. Take that
blank out, and printing goes on by itself.

| `ERR` and | Means |
|-|-|
| `syntax`, `text`, `size` | A malformed or overlong line, a bad text, or no labels or too many. The connection is closed, except after an empty batch |
| `conflict` | That name belongs to a batch with different labels |
| `missing` | There's no such batch |
| `stale` | The batch isn't stopped at that label and blank, or has been canceled |
| `canceled` | A HOLD, a RELEASE or a RUSH came after a CANCEL |
| `full`, `busy` | 10,000 batches are unfinished, or there are too many connections |
| `storage` | The disk or the memory failed or is full, or saved data is damaged. A write may still have been saved |

After `ERR storage` or no reply, send the same request again. A KEEP or REPRINT that had already
taken effect then gets `ERR stale`.

### Holding and canceling
HOLD, RELEASE and CANCEL need no printer, and repeating one changes nothing. A hold or a cancel
takes effect at once, except as below. Until it does, the status ends with ` then=held` or
` then=canceled`, and RELEASE drops such a hold without moving the batch.

| The batch | After HOLD | After CANCEL |
|-|-|-|
| has a `sent` label | The label is seen through first, which may send it again or stop the batch | A PRINT that's under way may still come out, but from then on the spooler only asks. The batch stays `queued` until the label is settled |
| is stopped | It stays stopped, and KEEP or REPRINT then leaves it held | It's canceled at once, and the label stays `unclear` |

After a CANCEL, a sent label is `done` if it came out. It's `canceled` if its blank is unprinted and
still loaded, and then that blank stays used, so take it out. Whatever would have stopped the batch
leaves the label `unclear`. The canceled batch's status names it as a stopped one's does, so that
someone can find it and bin it, and KEEP and REPRINT get `ERR stale`. Waiting labels become
`canceled *`.

A cancel is final, and replaces any hold. But a batch whose labels are all done or kept is
`finished`, whatever was pending, and all three requests then just give its status. A held or
canceled batch keeps its name, and sending it again changes nothing. `PRINTER` says `idle` whenever
no batch is queued.

### Rushing
RUSH needs no printer either, and repeating it changes nothing. `BATCHES` lists the batch first, and
the rest in the order that they had, so the latest RUSH goes first. It's printed next, even ahead of
a batch that's partly printed, which goes on afterward from where it left off. But a label that's
already `sent` is seen through first.

A rush is one move. If the batch then stops or is held, it joins the end of the line when it goes
on, and can be rushed again. For a batch that's stopped, held or finished, RUSH just gives the
status. It never drops a hold, even one that has yet to take effect.

## Limits
- The data folder is the only record of what has been printed. If you restore an older copy, or the
  store's journal is cut short, the labels whose record was lost are printed again, with no warning.
  A hold or a cancel whose record was lost is undone too.
- If the spooler finds damaged data as it starts, it exits with code 4. If it finds some later, it
  logs that and stays up, and a request that needs that data gets `ERR storage`. Stop the spooler
  and put back the file that the log names, since in time a damaged one stops all new batches too.
- A label that can't be read is neither sent nor skipped, and `PRINTER` says `storage_failed` while
  it holds up the line. Its batch can't be held or canceled, but RUSH takes another past it unless
  the label is `sent`.
- A line from the printer of over 65,536 bytes counts as a broken connection. If that keeps coming,
  every batch waits under `no_answer`, and not even CANCEL settles a `sent` label.
- A printer that has a printed blank loaded, and has also lost its record of it, looks just like one
  that never got the label. So the same label is sent for that blank again, or after a CANCEL is
  shown as `canceled`.
- No relay may repeat a reply on a later connection. It could pass for a new one, and a label that
  came out could be shown as `canceled`.
- The checksum is a CRC-32, which misses heavy damage to a frame about one time in four billion.
- The simulated printer drops lines of its output, with a warning, if they aren't read for several
  seconds.

## What's proved
`stet prove` checks the proofs. They trust the toolchain's store to keep what it confirms, and most
say nothing of a call that hangs or panics. Those about all of the saved data start from an empty
folder, so they don't cover data from an earlier version.

**The saved data** keeps these rules, whatever the printer and the technicians say
([src/state/](src/state)):
- A batch is saved whole before it's accepted, and sending it again changes nothing.
- A batch's labels are sent in order, with their saved texts, and each only after its blank is
  saved.
- No two labels are sent for the same blank, and none for one that the report says is printed on.
- A label is done exactly when the printer reports it on its own blank, and that's no longer loaded.
- Unless a technician asks for a reprint, a label is only sent again if its blank is unprinted and
  still loaded.
- A usable report on that blank that shows neither of those stops the batch. Only a KEEP or REPRINT
  that names that label and blank moves the label then.
- A HOLD, RELEASE, CANCEL or RUSH is saved before it gets `OK`, and moves no label. A cancel is
  final, and a rush leaves the other batches in their order.
- `LABELS` shows each label as it's saved.

Every change is also checked as it's made, against [the store's rules](src/state/safeguards.stet).
Those go by the report or the request that the change names. It's proved that the program's own
changes keep them.

**The link** keeps these, once a line has been read from it ([src/link.stet](src/link.stet)):
- No frame follows an unacknowledged one on the same connection.
- A report is only acted on if it has the right checksum and number, fits in a frame, is spelled as
  in PRINTER.md, and is about the blank that was named, if any. A frame with one byte changed is
  always refused.
- A bad reply never makes a label done, or has it sent again. Silence, a broken connection, a wrong
  checksum or a wrong number never stops a batch.

**What comes out of the printer** is proved of the real saved data, inside [a model](src/model.stet)
of the spooler's loop, a printer and a technician. It holds however frames, KEEPs and REPRINTs are
lost, repeated or delayed, and through crashes, jams, changed rolls, bad replies and a printer that
loses its records:
- No accepted batch is lost, no label comes out twice or is skipped, and each finished label is on
  the blank that's shown for it.
- After a CANCEL, or a HOLD until its RELEASE, only the label that was already sent can come out. A
  label that's shown as `canceled` didn't come out.
- Only one label is `sent` at a time, and a rushed batch waits for no other label than that, until
  it leaves the line or another is rushed. There's no limit on how long that label takes.

The model assumes that the technician sends KEEP if the label came out, and REPRINT only if it
didn't. It makes an exception for a printer that forgets a blank that's still loaded, and leaves out
a relay that repeats replies, as Limits says. It also leaves out a printer that gives two blanks one
identifier, reports a label that didn't come out, or acts on a frame that's older than one it has
replied to. With those, the saved data keeps its rules, but may not match what came out.

## What's only tested
`stet test --scripts` runs the tests. Nothing proves these:
- that the programs match the model, and that printing ever finishes
- reading requests, which names and texts are allowed, and the wording of the other replies
- the order in which batches take their turns, which ones `BATCHES` lists and the limit counts, and
  when `WAIT` returns
- the timeouts and retries, splitting what the printer sends into lines, and the limit on their size
- refusing a malformed command, and lines that are cut short or joined
- that every bad reply is noticed, that a usable report never counts as one, and that they stop a
  batch at the third ASK
- that the data survives a crash, and that the blanks in an earlier version's data aren't used again
- that damaged data crashes nothing, leaves no request without a reply, and skips or doubles no
  label

The tests compare the spooler with plain models, under generated requests and replies. They run it
with the simulated printer through crashes, power failures, bad disks and each of the printer's
faults. Scripts run the built programs on the largest batch, the longest line and damaged files.
