# Reviews

## 2027-01-07, at 02a56bc

**No bug was found.** All of this was tried on the built server:
- About 1,000 random books of up to 120 steps each, with 113 kills among them, against a model that shares no code with the program. It compared refusals, replacements, excerpts, overlaps, corrections, bills, estimates and invoices' lines, in pages of 1 to 4.
- The edges of ranges, prices, rounds and cursors, another book's cursor, and odd or malformed text.
- The routes about a book's proofs and money as a stranger, an outsider and each role. A token or a seat taken away in the middle of a replacement. Repeats under one key, also after a restart, a new token and a change of role.
- Races, 400 times each: two uploads, a mark with a replacement, two rival approvals, a release with a mark and a replacement, and two invoices with a reclassifying.
- 25 kills during 13 MB replacements, data from two earlier versions, a second server on the same data, a journal cut short (it refuses to start), and too little memory (507).
- One proof with 400,000 marks, where no request took over 1.2 s. A book with 50 rounds of 16 MB and 20,000 marks each, whose invoice took 0.5 s.

### For the owner to decide
Each of these follows NOTES.md, and could still hurt someone. The worst is first.

1. **A replacement can move an approved mark to other words, and the author pays for it.** Nobody is warned, and the approval stands. NOTES.md asks about insertions, but a short mark can do it too.
   - On "Call me Ishmael. Some", the author inserts " Jones" at 1:15, and it's approved. The editor adds the missing first line "CHAPTER 1. Loomings.", and gets 200. After the release the typesetter is told to insert " Jones" in "Loomings", and the invoice lists the heading as altered.
   - On the same line, the author changes the "e" of "me" (1:6 to 1:7) to "y", and it's approved. The editor replaces the line with "The Deep Sea", which also has an "e" there, and gets 200. The typesetter is told to change that one, and the author is invoiced 2.50 for it.
2. **A mark that's sent after a replacement lands on text that its maker never saw.** The author reads line 2 as "years ago, never mind". The editor adds a line above it. The author marks 2:0 to 2:5 to change "years", and gets 201 for a mark on "Call ". Only the reply's `excerpt` shows it, and it's collected and invoiced like any other.
3. **One rejected mark can stop a wrong proof from being replaced.** A proofreader marks "Wrong" with the note "wrong file?", and the editor rejects it. The right text now gets 409 `marked`, and withdrawing the mark gets 409 `ruled_on`. That leaves the unmeant release, and the lost round, that replacing was added to avoid.

The owner has already accepted these, which were seen again: a release approves marks that the editor never saw, so an author's rewrite that's called a fix is free; 1,000 lines inserted in one line cost one line; and an author who's made editor can reclassify their own bill down to 0.00.
