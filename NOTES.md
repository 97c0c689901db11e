# Notes

## Rules that must always hold
1. Two marks that overlap are never both approved, so the typesetter never gets two corrections that overlap. An editor whose release is refused for overlaps is shown them.
2. Once a proof is released, its corrections stay as they are: none is added, lost, reworded or ruled on again.
3. An author pays only for lines that approved alterations touch, beyond the allowance, at the price in a contract that never changes. A line of a proof counts once, however many alterations touch it. Fixes, rejected marks and other people's marks cost the author nothing.
4. Only a book's editor rules on a mark, reclassifies it, releases a proof or replaces its text. They act only in their own name, and never replace a text once it's released.
5. A release never approves a pending alteration whose maker is no longer one of the book's authors.
6. A mark is made only on the version that it names, and lies within that text. The lines that it touches never change while it exists.
7. A replacement happens whole or not at all, and makes the proof's next version. It uses up no round and changes no other round, and a proof's `line_count` is always the number of its lines.
8. A replacement removes no mark but a rejected one whose lines it changes or drops, and a rejected mark never stops one.
9. Nobody sees or changes a book that they don't work on, apart from the publisher.
10. A typesetter learns nothing of a proof's marks but its corrections, and gets those only once an editor has released it. Neither a typesetter nor a proofreader learns anything of the contract, the estimate or the invoices, except that a book is closed.
11. Nobody's marks use up another person's quota.
12. Whenever an invoice is issued, the book's invoices add up to exactly what its released rounds then cost, so no line is paid for twice and the allowance is given once.
13. An issued invoice and its lines never change or disappear, and a closed book's bill never changes.

## Other rules
**Marks**
- A mark can't be edited. Its maker withdraws it and marks again, and a withdrawn mark is gone.
- A mark may leave the text as it is, so that its note can ask for something else, such as italics.
- To take in the last line's break, a range may end at offset 0 of the line after it.
- Approving one side of an overlap doesn't reject the other. The editor rejects each loser, or its maker withdraws it.
- A release approves a pending mark even if it was made after the editor last looked.

**People**
- A person who loses their seat, or changes role, leaves their marks as they were, and an approved alteration is still billed. Without a seat, they can't withdraw them.
- An author whose token is revoked is still an author while they have the seat, so a release approves their alterations.
- An author who's made the book's editor may rule on and reclassify their own marks.

**Money**
- Only the proof's own lines are counted, so a paragraph that's inserted in one line counts as one. A line that's altered in two rounds counts as two.
- A rewrite that its author called a fix is free until it's reclassified.
- An approved alteration is on the bill at once, even before the release, and comes off it if the editor then rejects it.
- A book with several authors has one allowance and one bill, which they share.
- An invoice is issued if any line is added or removed, even if its amount is zero. A change to which marks touch a line isn't enough.

**Books**
- A book with no proofs can be closed.
- In a closed book, reclassifying a mark gets `closed` even if the mark already has that kind. Marking, withdrawing, ruling and releasing get `released`.
- Books, proofs and people are never deleted, and a release can't be undone.
