# Notes

## Open questions
- **Does a mark that overlaps nothing need a ruling?** The spec has editors rule only on overlaps, yet only approved marks are collected or charged. Here an editor may rule on any mark, and releasing a proof approves those that are left. That includes one made just after the editor last looked, and an author's rewrite that they called a fix, which is free until it's reclassified. The alternative is to refuse a release until every mark has a ruling.
- **Is a line that's altered in two rounds one line or two?** Here it's two, since each round is set afresh and its lines are numbered afresh. The allowance is for the whole book, and isn't renewed.
- **May a proofreader's mark be an author alteration?** Here it can't, even by an editor's reclassifying it, since the author would pay for a change that they didn't ask for.
- **What does added text cost?** Only the lines of the proof that a mark touches are counted, so a paragraph that's inserted in one line counts as one line.
- **When is a bill final?** The service takes no payments, so the bill is a running total. An editor can still change it after a release, by reclassifying a mark.
- **Should an editor be able to discard a wrong proof?** Here the only way past one is to release it, which approves and bills its pending alterations. So the editor has to reject its marks first.
- **May an author who becomes the book's editor rule on their own marks?** Here they may, and can clear their own bill by reclassifying. Only the publisher can give them that seat.
- **How long is a finished book kept?** Here it's kept for good, in memory. Once that's three quarters full, no book takes new marks until the server is given more. An editor alone can upload 800 MiB to a book. The alternatives are to let the publisher delete a book, or to read the texts from disk.

## Rules that must always hold
1. The typesetter never gets two corrections that overlap, nor any mark before an editor has released its proof.
2. Once a proof is released, its corrections stay as they are: none is added, lost, reworded or ruled on again.
3. An author pays only for lines that approved alterations touch, beyond the allowance, at the contract's price. Fixes, rejected marks and other people's marks cost them nothing.
4. A line of a proof counts once, however many alterations touch it.
5. Only a book's editor rules on a mark, reclassifies it or releases a proof, and only in their own name.
6. The text under a mark, and the contract behind a bill, never change.
7. Nobody sees or changes a book that they don't work on, apart from the publisher.
8. Two marks that overlap are never both approved, and an editor who's refused a release is shown the overlaps.
9. A mark lies within its proof's text.
10. A typesetter learns nothing of a proof's marks but its corrections. Neither a typesetter nor a proofreader learns anything of the contract.
11. Nobody's marks use up another person's quota.

## Other rules
- A book with several authors has one allowance and one bill, which they share.
- An approved alteration is on the bill at once, even before the release, and comes off it if the editor then rejects it.
- Approving one side of an overlap doesn't reject the other. The editor rejects each loser, or its maker withdraws it.
- A mark can't be edited. Its maker withdraws it and marks again, and a withdrawn mark is gone.
- A mark may leave the text as it is, so that its note can ask for something else, such as italics.
- To take in the last line's break, a range may end at offset 0 of the line after it.
- A person who loses their seat, or changes role, leaves their marks as they were. Without a seat, they can't withdraw them.
- Books, proofs and people are never deleted, and a release can't be undone.
- A price has at most two decimal places, is at most 1,000,000, and is in the publisher's one currency.
- A book has at most 50 rounds. A proof has at most 100,000 lines of 1,000 characters, and its upload at most 16 MiB of JSON.
- Each person may have 20,000 marks on a proof, with 16 MiB of replacements and notes in all. Their rejected marks count, and their withdrawn ones don't.
- A replacement has at most 5,000 characters, a note 1,000, and a name or a title 300.
