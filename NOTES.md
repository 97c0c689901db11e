# Notes

## Open questions
- **Should a release be refused once even rulings have no room?** They go on when memory is full, but only until the store's small reserve is used up (README.md has the limits). A release may still work then, and bill an alteration that the editor has just failed to reject.

## Rules that must always hold
1. The typesetter never gets two corrections that overlap, nor any mark before an editor has released its proof.
2. Once a proof is released, its corrections stay as they are: none is added, lost, reworded or ruled on again.
3. An author pays only for lines that approved alterations touch, beyond the allowance, at the contract's price. Fixes, rejected marks and other people's marks cost them nothing.
4. A line of a proof counts once, however many alterations touch it.
5. Only a book's editor rules on a mark, reclassifies it or releases a proof, and only in their own name.
6. The lines that a mark touches never change while it exists, and the contract behind a bill never changes.
7. Nobody sees or changes a book that they don't work on, apart from the publisher.
8. Two marks that overlap are never both approved, and an editor whose release is refused for overlaps is shown them.
9. A mark lies within its proof's text.
10. A typesetter learns nothing of a proof's marks but its corrections. Neither a typesetter nor a proofreader learns anything of the contract.
11. Nobody's marks use up another person's quota.
12. Whenever an invoice is issued, the book's invoices add up to exactly what its released rounds then cost, so no line is paid for twice and the allowance is given once.
13. An issued invoice and its lines never change or disappear, and a closed book's bill never changes.
14. Proofreaders and typesetters learn nothing of estimates or invoices, except that a book is closed.
15. Only a book's editor replaces a proof's text, and never once it's released.
16. A replacement happens whole or not at all, and a proof's `line_count` is always the number of its lines.
17. A replacement uses up no round, and changes no other round.
18. A mark is made only on the version that it names, and each replacement makes the next version.
19. A release never approves a pending alteration whose maker is no longer one of the book's authors.
20. A replacement removes no mark but a rejected one whose lines it changes or drops, and a rejected mark never stops one.

## Other rules
- A release approves a pending mark even if it was made after the editor last looked, and a rewrite that its author called a fix is free until it's reclassified.
- A line that's altered in two rounds counts as two.
- Only the lines of the proof that a mark touches are counted, so a paragraph that's inserted in one line counts as one line.
- Marks don't move when a proof's text is replaced, so adding a missing page above one usually changes its lines. Its maker withdraws it first, or the editor rejects it, and it's made again on the new version.
- A mark gets `replaced` for any other version, even if the lines that it touches are the same in both.
- An author who's made the book's editor may rule on and reclassify their own marks.
- An invoice is issued if any line is added or removed, even if its amount is zero. A change to which marks touch a line isn't enough.
- A book with no proofs can be closed.
- In a closed book, reclassifying a mark gets `closed` whatever kind is asked for, even the one that it has. Marking, withdrawing, ruling and releasing get `released`.
- A book with several authors has one allowance and one bill, which they share.
- An approved alteration is on the bill at once, even before the release, and comes off it if the editor then rejects it.
- Approving one side of an overlap doesn't reject the other. The editor rejects each loser, or its maker withdraws it.
- A mark can't be edited. Its maker withdraws it and marks again, and a withdrawn mark is gone.
- A mark may leave the text as it is, so that its note can ask for something else, such as italics.
- To take in the last line's break, a range may end at offset 0 of the line after it.
- A person who loses their seat, or changes role, leaves their marks as they were. Without a seat, they can't withdraw them. An alteration that an editor approved before they left is still billed.
- An author whose token is revoked is still an author while they have the seat, so a release approves their alterations.
- Books, proofs and people are never deleted, and a release can't be undone. A closed book stays in memory too, so a full memory stays full until the server is given more.
- A price has at most two decimal places, is at most 1,000,000, and is in the publisher's one currency.
- A book has at most 50 rounds. A proof has at most 100,000 lines of 1,000 characters, and its upload or replacement at most 16 MiB of JSON.
- Each person may have 20,000 marks on a proof, with 16 MiB of replacements and notes in all. Their rejected marks count, until a replacement removes them, and their withdrawn ones don't.
- A replacement has 5 s of CPU time, and saves nothing if it needs more. Removing 160,000 rejected marks at once takes about 4 s.
- A mark's replacement has at most 5,000 characters, a note 1,000, and a name or a title 300.
