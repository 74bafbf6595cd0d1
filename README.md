# Panel label spooler

Technicians send batches of electrical panel labels to this server over TCP. It saves them, and
feeds them to a label printer one frame at a time, so that each comes out exactly once.

Every blank label has its own identifier. The spooler saves which blank a label is for before it
sends it. If the acknowledgment is lost, or anything crashes, it asks the printer about that blank:

| The printer says that the blank is | The spooler |
|-|-|
| printed with this label, and no longer loaded | reports the label done |
| unprinted, and still loaded next | sends the label again, for the same blank, unless its batch has been canceled |
| anything else | stops the batch for the technician |

A *bad reply* has the right checksum and number, but its message is malformed or, once a label has
been sent, is about another blank. It says nothing, so the spooler asks again. When three ASKs about
a sent label's blank have each got a bad reply and no usable one, with no usable report in between,
the batch stops for the technician, and the others go on. Silence and damaged frames never stop a
batch, and nor does a bad reply while no label has been sent. `PRINTER` says `bad_report` while bad
replies hold up the queue.

A line that's too long for a frame counts as malformed, up to 65,536 bytes with its newline. A
longer one is a broken connection. If that keeps coming, every batch waits under `no_answer`, and
not even CANCEL settles a `sent` label.

The spooler also remembers each blank that it has used. If the printer offers one again, or says
that the loaded blank is printed on, nothing is sent, and `PRINTER` says `used_blank`. Take that
blank out, and printing goes on by itself.

Batches are printed one at a time, in the order that they were accepted, unless one is rushed. The
others pass one that has stopped or is held, and it joins the end of the line when it goes on. A
label that a technician vouches for is `kept`, which is counted apart from `done`.

[PRINTER.md](PRINTER.md) has the printer's protocol, and [NOTES.md](NOTES.md) the finer rules.

## Running it
This builds the spooler and a simulated printer, which will lose its first acknowledgment and jam on
its second label:

    stet build -o tmp/spooler
    stet build src/printer -o tmp/printer
    tmp/printer --listen 127.0.0.1:9100 --roll R --fault 1=lose_reply --fault 2=jam &
    tmp/spooler --listen 127.0.0.1:9000 --printer 127.0.0.1:9100 --data data &

Then connect to port 9000, as with `nc 127.0.0.1 9000`, and type the lines that are marked `>`:

    > BATCH panel-7
    > LABEL X1:1
    > LABEL Q1 16A
    > END
    OK accepted 2
    > WAIT panel-7
    OK panel-7 stopped labels=2 done=1 kept=0 label=2 blank=R-2 why=no_record
    > REPRINT panel-7 2 R-2
    OK panel-7 queued labels=2 done=1 kept=0
    > WAIT panel-7
    OK panel-7 finished labels=2 done=2 kept=0
    > LABELS panel-7
    OK 2
    1 done R-1 X1:1
    2 done R-3 Q1 16A

The spooler gives the printer 5 seconds to acknowledge a frame, or what `--timeout` says. After a
failure it connects again, with pauses of up to 2 seconds, for as long as it takes.

The data folder is the only record of what has been printed. If you restore an older copy, or the
store's journal is cut short, the labels whose record was lost are printed again, with no warning.
A hold or a cancel whose record was lost is undone too.

If the spooler finds damaged data as it starts, it exits with code 4. If it finds some later, it
logs that and stays up, and a request that needs that data gets `ERR storage`. A label that can't be
read is neither sent nor skipped, and `PRINTER` says `storage_failed` while it holds up the line.
Its batch can't be held or canceled, but RUSH takes another past it unless the label is `sent`. Stop
the spooler and put back the file that the log names, since in time a damaged one stops all new
batches too.

The simulated printer writes a line for each label that comes out, but drops lines, with a warning,
if its output isn't read for several seconds. `--noise 20` gives a fifth of its frames a random
fault of the link, and [faults.stet](src/printer/faults.stet) lists the kinds for `--fault`. Give
each run a different `--roll`, or none, since the spooler won't use a blank twice.

## The technicians' protocol
Requests and replies are lines of UTF-8, and a request's may end in CRLF. A name has 1 to 64
letters, digits, `-`, `_` or `.`. A batch has 1 to 10,000 labels. A label's text has up to 200
bytes, isn't blank, and has no control characters or marks that change the direction of text. The
spooler doesn't promise that a text shows on the label, as with one that's only a soft hyphen.

| Request | Reply |
|-|-|
| `BATCH name`, then `LABEL text` for each label, then `END` | `OK accepted n` once it's on disk, or `OK repeated n` if it already was |
| `STATUS name` | `OK name queued\|stopped\|held\|canceled\|finished labels=n done=n kept=n` |
| `WAIT name` | The same, once the batch is no longer `queued`, or after a minute |
| `LABELS name` | `OK n`, then n lines of `number waiting\|sent\|unclear\|done\|kept\|canceled blank text`, with `*` for no blank |
| `BATCHES` | `OK n`, then the status of each of the n unfinished batches, which are those that are queued, stopped or held |
| `PRINTER` | `OK` and `idle`, `printing`, `no_answer`, `bad_report`, `out_of_blanks`, `used_blank`, `refusing` or `storage_failed` |
| `KEEP name number blank` | The new status. The technician has found the stopped label, and it's good |
| `REPRINT name number blank` | The new status. The stopped label is missing or spoiled, so it's printed again |
| `HOLD name` | The new status, once it's on disk. The batch is set aside, and the others pass it |
| `RELEASE name` | The same. A held batch joins the end of the line, and goes on from its next label |
| `CANCEL name` | The same. The rest of the batch is never printed |
| `RUSH name` | The same. A queued batch goes to the front of the line |

A stopped batch's status ends with the label's number, the blank to look for, and why it stopped.
That's `no_record` if the blank has gone and the printer has no record of it, `still_loaded` if it's
said to be both printed and loaded, `another_label` if something else was printed on it, or
`bad_report` if the printer kept giving bad replies about it.

| `ERR` and | Means |
|-|-|
| `syntax`, `text`, `size` | A malformed or overlong line, a bad text, or no labels or too many. The connection is closed, except after an empty batch |
| `conflict` | That name belongs to a batch with different labels |
| `missing` | There's no such batch |
| `stale` | The batch isn't stopped at that label and blank, or has been canceled |
| `canceled` | A HOLD, a RELEASE or a RUSH came after a CANCEL |
| `full`, `busy` | 10,000 batches are unfinished, or there are too many connections |
| `storage` | The disk or the memory failed or is full, or saved data is damaged. A write may still have been saved |

After `ERR storage` or no reply, send the same request again. A KEEP or REPRINT that had already
taken effect then gets `ERR stale`.

### Holding and canceling
HOLD, RELEASE and CANCEL need no printer, and repeating one changes nothing. A hold or a cancel
takes effect at once, except as below. Until it does, the status ends with ` then=held` or
` then=canceled`, and RELEASE drops such a hold without moving the batch.

| The batch | After HOLD | After CANCEL |
|-|-|-|
| has a `sent` label | The label is seen through first, which may send it again or stop the batch | A PRINT that's under way may still come out, but from then on the spooler only asks. The batch stays `queued` until the label is settled |
| is stopped | It stays stopped, and KEEP or REPRINT then leaves it held | It's canceled at once, and the label stays `unclear` |

After a CANCEL, a sent label is `done` if it came out. It's `canceled` if its blank is unprinted and
still loaded, and then that blank stays used, so take it out. Whatever would have stopped the batch
leaves the label `unclear`. The canceled batch's status names it as a stopped one's does, so that
someone can find it and bin it, and KEEP and REPRINT get `ERR stale`. Waiting labels become
`canceled *`.

A cancel is final, and replaces any hold. But a batch whose labels are all done or kept is
`finished`, whatever was pending, and all three requests then just give its status. A held or
canceled batch keeps its name, and sending it again changes nothing. `PRINTER` says `idle` whenever
no batch is queued.

### Rushing
RUSH needs no printer either, and repeating it changes nothing. `BATCHES` lists the batch first, and
the rest in the order that they had, so the latest RUSH goes first. It's printed next, even ahead of
a batch that's partly printed, which goes on afterward from where it left off. But a label that's
already `sent` is seen through first.

A rush is one move. If the batch then stops or is held, it joins the end of the line when it goes
on, and can be rushed again. For a batch that's stopped, held or finished, RUSH just gives the
status. It never drops a hold, even one that has yet to take effect.

## What's proved
The proofs trust the toolchain's store to keep what it confirms, and they don't show that printing
ever finishes. Most say nothing of a call that hangs or panics. Those about all of the saved data
start from an empty folder. So for data from an earlier version, rules such as never using a blank
twice aren't proved.

**The saved data,** whatever the printer and the technicians say ([state.stet](src/state.stet)):
- A batch is saved whole, with its texts in order, and is only reported as accepted once the store
  has confirmed that. No label is ever removed or reworded.
- Sending a batch again changes nothing. It's `repeated` exactly when the texts are the same.
- A batch's labels are sent in order, with their saved texts, and only after the store has confirmed
  the change that saved the label's blank.
- A label is saved as done exactly when the printer reports that label on the blank that it was sent
  for, and no longer has that blank loaded. A technician's word never makes it done.
- Unless a technician asks for a reprint, a label is only sent again for the same blank, when the
  printer says that it's unprinted and still loaded. After a CANCEL, that report saves it as
  canceled instead, and no other does. Any other well-formed report on that blank stops the batch.
  Only a KEEP or REPRINT that names that label and blank moves the label then, and such an answer is
  taken exactly if the batch hasn't been canceled.
- A HOLD, RELEASE, CANCEL or RUSH only gets `OK` once the store has confirmed it, and moves no
  label. It's taken for any unfinished batch, except that only a CANCEL is taken after a cancel. No
  label is begun for a batch that has a hold or a cancel.
- A RUSH changes no batch's status and no other batch's turn, so the others keep their order. It
  changes nothing at all if its batch isn't queued, or is already listed first.
- No two labels are sent for or reported on the same blank, in one batch or in several, and a
  reprint goes on a new one. No label is sent for a blank on a report that says that it's printed
  on. A waiting label whose turn has come takes any other unused blank.
- `LABELS` shows each label as it's saved, so a `done` and its blank are what the printer vouched
  for.
- The data only changes by a batch, an answer, or a HOLD, RELEASE, CANCEL or RUSH that was read from
  a technician, by the printer's latest report, or by a stop for bad replies.
- Such a stop is only made after an ASK about that label's blank has got a bad reply. It finishes no
  label and frees no blank, and the batch then stays stopped like any other.

**The link** ([link.stet](src/link.stet), [frame.stet](share/frame.stet)), where an *exchange* is
one command and the wait for its reply:
- An exchange sends at most one frame, which has its command and the next number. No frame follows
  an unacknowledged one on the same connection.
- A frame whose checksum is wrong is refused, and so is a line with any one byte changed. Worse
  damage can get past a CRC-32, about one time in four billion.
- An exchange only returns the report in a frame that has the right checksum and its own number. A
  command or a report that's spelled as in PRINTER.md is read exactly as it was written. The
  checksum covers every byte up to the newline.
- A bad reply never makes a label done, or has it sent again, whether it's about the wrong blank,
  too long for a frame or not spelled as in PRINTER.md. Which names and texts are allowed is only
  tested.
- An exchange only ends as a bad reply if it read a line with the right checksum and its own number.
  So silence, a broken connection, a wrong checksum or a wrong number never stops a batch.
- The simulated printer's machine ignores just the frames that are repeated or overtaken, and only
  prints on the blank that's named and loaded.

Those proofs start from a line that has been read, with its ending. Splitting what arrives into
lines is only tested, and so is the limit of 65,536 bytes.

**What comes out.** Across any number of batches, no accepted batch is lost, no label comes out
twice or is skipped, and each that's finished is on the blank that's reported for it. Once a
CANCEL has got `OK`, no label of that batch comes out but the one that was already sent, and the
same goes for a HOLD until a RELEASE. A label that `LABELS` shows as `canceled` didn't come out.

Once a queued batch is rushed, it's first in the list that `BATCHES` is made from, and no other
batch's waiting label is tried, until it leaves the line or another is rushed. Only one label is
ever `sent` at a time, so it waits for one label at most, though there's no limit on how long.

All of that holds however frames, KEEPs and REPRINTs are lost, repeated or delayed. It holds through
holds, releases, cancels, rushes, crashes, repeated batches, jams, changed rolls, bad replies and a
printer that loses its records.

It's proved of the real state and its changes, inside [a model](src/model.stet) of the spooler's
loop, a printer and a technician. That the programs match the model is only tested. The model takes
two things for granted:
- The technician sends KEEP if the label came out, and REPRINT only if it didn't.
- A reply only arrives on the connection that it was sent on. If a relay repeats one on a later
  connection, it can pass for a new one, and a label that came out can be shown as `canceled`.

The model's printer follows PRINTER.md, but it may keep a printed blank loaded or offer it again.
Even then, no label is printed over with another. The proof stops at these printers:
- One that has a printed blank loaded and has also lost its record of it. That looks just like a
  lost PRINT, so the same label is sent for that blank again, or after a CANCEL is called canceled.
- One that gives two blanks the same identifier, reports a label that didn't come out, or acts on a
  frame that's older than one it has replied to, even badly. The saved data still keeps its rules,
  but may not match what came out.

## What's checked or tested
Every change is also checked at run time against [the store's rules](src/safeguards.stet), and it's
proved that the program's own changes keep them. They refuse one that marks a label done without a
report that vouches for it, frees a stopped batch without a verdict, skips, rewords or reopens a
label, miscounts, takes or frees a used blank, takes one that's reported as printed on, begins a
label in spite of a hold or a cancel, or undoes a cancel. They go by the report, the request or the
bad replies that the change names.

The rest is only tested:
- reading the technicians' requests, and the wording of the other replies, including which `ERR`,
  `why` or `then` is given
- refusing a malformed command whose checksum is right, and lines that are cut short or joined
- that each line with the right checksum and number counts as a bad reply, unless it's usable
- that bad replies do stop a batch, so that the others go on, and that it's at the third ASK
- that a usable report is never taken for a bad reply
- that the batches' turns follow the order of arrival and of release, which ones `BATCHES` lists and
  the limit counts, and when `WAIT` returns
- the timeouts and retries, and that printing ever finishes
- that the data survives a crash, and that the blanks in an earlier version's data aren't used again
- that damaged data crashes nothing, leaves no request without a reply, and skips or doubles no
  label

The tests compare the spooler with a plain list of batches under any reports, answers, holds,
releases, cancels and rushes, and under any mix of usable, bad, damaged and missing replies. They
run both programs together through each of the printer's faults, crashes, power failures and bad
disks, and run the built programs on the largest batch, the longest line and damaged files.
