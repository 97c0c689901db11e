# Reviews

## 2027-01-07, at 02a56bc

**No bug was found.** All of this was tried on the built server:
- About 1,000 random books of up to 120 steps each, with 113 kills among them, against a model that shares no code with the program. It compared refusals, replacements, excerpts, overlaps, corrections, bills, estimates and invoices' lines, in pages of 1 to 4.
- The edges of ranges, prices, rounds and cursors, another book's cursor, and odd or malformed text.
- The routes about a book's proofs and money as a stranger, an outsider and each role. A token or a seat taken away in the middle of a replacement. Repeats under one key, also after a restart, a new token and a change of role.
- Races, 400 times each: two uploads, a mark with a replacement, two rival approvals, a release with a mark and a replacement, and two invoices with a reclassifying.
- 25 kills during 13 MB replacements, data from two earlier versions, a second server on the same data, a journal cut short (it refuses to start), and too little memory (507).
- One proof with 400,000 marks, where no request took over 1.2 s. A book with 50 rounds of 16 MB and 20,000 marks each, whose invoice took 0.5 s.

### For the owner to decide
Each of these follows NOTES.md, and could still hurt someone. The worst is first.

1. **A replacement can move an approved mark to other words, and the author pays for it.** Nobody is warned, and the approval stands. NOTES.md asks about insertions, but a short mark can do it too.
   - On "Call me Ishmael. Some", the author inserts " Jones" at 1:15, and it's approved. The editor adds the missing first line "CHAPTER 1. Loomings.", and gets 200. After the release the typesetter is told to insert " Jones" in "Loomings", and the invoice lists the heading as altered.
   - On the same line, the author changes the "e" of "me" (1:6 to 1:7) to "y", and it's approved. The editor replaces the line with "The Deep Sea", which also has an "e" there, and gets 200. The typesetter is told to change that one, and the author is invoiced 2.50 for it.
2. **A mark that's sent after a replacement lands on text that its maker never saw.** The author reads line 2 as "years ago, never mind". The editor adds a line above it. The author marks 2:0 to 2:5 to change "years", and gets 201 for a mark on "Call ". Only the reply's `excerpt` shows it, and it's collected and invoiced like any other.
3. **One rejected mark can stop a wrong proof from being replaced.** A proofreader marks "Wrong" with the note "wrong file?", and the editor rejects it. The right text now gets 409 `marked`, and withdrawing the mark gets 409 `ruled_on`. That leaves the unmeant release, and the lost round, that replacing was added to avoid.

The owner has already accepted these, which were seen again: a release approves marks that the editor never saw, so an author's rewrite that's called a fix is free; 1,000 lines inserted in one line cost one line; and an author who's made editor can reclassify their own bill down to 0.00.

## 2027-01-07, a second look, at 2802870

**No bug was found.** This went where the review above didn't, also on the built server:
- Tokens: repeats and twins of issuing and revoking one, 300 replacements checked at once over 16 connections, and a new `PUBLISHER_TOKEN`. No token that was searched for is in the log or the data.
- Repeats: one key with two 10 MB bodies that differ in the last line, and a proofreader who makes and withdraws 100,000 long marks, each under a new key. They got 429, and other books went on.
- HTTP: chunked, cut-off, gzipped and Latin-1 bodies, a field sent twice, HEAD, a body of just 16 MiB and of one byte more, and 16 MiB bodies that are costly to parse. README.md's example works as written.
- Lists: paging through marks while they're withdrawn, a 37 MB page of corrections, and 20,000 overlaps read by 20 callers at once.
- One book with 700 invoices and credits over 12 rounds, against a model, with every invoice's lines read again after a kill.
- Up to 16 replacements of 16 MB at once, with 256 MB to 2 GB of memory. Below 2 GB some got 500, 503 or 507, but the server stayed up. At 512 MB each proof was then read back, and had its new text just if the reply was 200.
- The data folder copied while in use, reached through a link, and removed while in use. Each of its files missing, or with a bit flipped, and a disk that stops taking writes. A damaged journal stops the server from starting, and the other cases that could be read back had lost nothing.
- The slowest request was a replacement that changes the character beside each of 160,000 marks, on lines of 1,000 Chinese characters. It took 3.3 s.

### For the owner to decide
These are in addition to the three above. None breaks a rule in NOTES.md. The worst is first.

1. **An author who loses their seat leaves marks that the remaining author pays for.** The publisher seats the wrong person as an author of a book with no free lines and a price of 2.50. That person marks 1:0 to 1001:0 as a deletion, and is unseated. The real author's withdrawing it gets 403, and the list of overlaps is empty. Unless the editor finds and rejects it, the release approves it, and the invoice is for 2,500.00.
2. **A full memory stops rulings too, but not releases or invoices.** NOTES.md says only that new marks are refused. With `STET_MEMORY=512M` and memory full, approving, rejecting and reclassifying each got 507, so overlaps couldn't be settled. Yet a proof with a pending alteration was released while a ruling on it got 507, and its author was invoiced. Uploads have no quota but 50 rounds of 16 MiB, so one book's editor brought that server to its limit in 9 s, with 41 uploads and releases. Other books' marks and rulings then got 507 on and off.
3. **Only LF and CR count as line breaks in a proof.** The ticket refuses "a line with a line break in it", but a line with U+2028, U+2029, U+0085, a vertical tab or a form feed gets 200. If a typesetter's export uses one of those, two printed lines are numbered and billed as one.
