# The printer link

The spooler connects to the printer over TCP. It sends one frame, and waits for the printer's reply
before it sends another.

## Frames
A frame is one line of UTF-8, of at most 512 bytes, which ends with a newline:

    CHECKSUM SEQUENCE MESSAGE

CHECKSUM is the CRC-32 (as in zlib) of every byte from SEQUENCE up to the newline, as eight
lower-case hex digits. A carriage return is a byte like any other, so a frame can't end in CRLF.
SEQUENCE counts the spooler's frames from 1 on each connection, and a reply has the number of the
frame that it answers. Both sides drop a damaged frame without a word.

To the spooler, a line of 513 to 65,536 bytes, with its newline, is a bad reply if it has the right
checksum and the awaited number, whatever it says. Otherwise it's dropped like a damaged frame. A
longer line is a broken connection.

## Messages
Fields are separated by single spaces, and only a label's text may end in one. A blank's identifier
has 1 to 64 letters, digits, `-`, `_` or `.`, and `*` stands for no blank. A batch's name, a label's
number and its text have the limits in README.md, and a message that breaks them is malformed. The
printer drops a malformed command like a damaged frame.

| From | Message | Meaning |
|-|-|-|
| Spooler | `ASK blank` | Which blank is loaded, and what did you print on this one? It may be `*`. |
| Spooler | `PRINT blank batch number text` | Print the text, but only if this very blank is loaded. |
| Printer | `REPORT loaded blank` | `loaded` is next, and I have no record of printing on `blank`. |
| Printer | `REPORT loaded blank batch number text` | `loaded` is next, and this is what I printed on `blank`. |

A REPORT acknowledges either command, if it's about the blank that the command named. Any REPORT
acknowledges `ASK *`. If it says that the loaded blank is printed on, no label is sent.

## Bad replies
A *bad reply* is a frame with the right checksum and the awaited number, whose message is malformed,
too long or, once a label has been sent, about a blank other than that label's. It's no
acknowledgment, so the spooler waits on for a usable reply until its time is up, and then asks on a
new connection.

- When three ASKs about a sent label's blank have each got a bad reply and no usable one, with no
  usable report in between, its batch stops with `why=bad_report`. The reply to a PRINT doesn't
  count toward the three.
- Silence, a broken connection, a wrong checksum or a wrong number neither adds to the count nor
  clears it. Each label and blank has its own count, which begins again if the spooler restarts.
- While no label has been sent, no batch stops. So a printer that garbles everything stops one batch
  at most, and the rest wait.

## What a printer has to do
1. Print only on the blank that the command names, and only if it's loaded.
2. Report a blank as loaded only while it's untouched. One that has jammed is no longer loaded.
3. Report a blank as printed only once its label has come out whole. A printer that loses its record
   is safe, but a batch may stop.
4. Finish one command before it starts the next, even if they came on different connections.
5. Ignore a frame unless it's newer than each that it has acted on or replied to. A frame is newer
   if its connection was opened later, or on the same connection, if its number is higher. So a
   PRINT that was repeated or held up can't take effect after the printer has said that it didn't
   print, or after its batch has stopped or its cancel has taken effect.
6. Keep a connection open for an ASK and the PRINT that follows it, or nothing prints.
7. Let a reply arrive only on the connection that asked for it. So no relay may carry one over to a
   later connection, where it would pass for a new one.
