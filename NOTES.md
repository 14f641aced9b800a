# Notes

## Open questions about the spec
- **Should rule 10 hold even at the cost of a slower start?** One order of list breaks its "twice". If a list goes round just under 32,768 runs in turn, a few repeats from other runs in each round stop those runs from sharing their stems. A million numbers then held 35 MB in place of 17, and longer numbers would do worse. No number ever takes more than one that shares nothing. Catching this would mean repacking any shuffled list that has a repeat, which takes several times as long as its start, so it's left.

## Rules that must always hold
1. A number is called recalled exactly when it has been listed or added, and not withdrawn since, however many slots have adapted and whatever is remembered. Withdrawing one number never changes the answer for another.
2. A recall is announced only after the master list confirms it: for that question, or for an earlier one whose number is still remembered.
3. After a false alarm, the slot takes a fingerprint that rejects the mistaken number, whenever one of its choices does. So asking again right away costs no slow read.
4. The counts are honest: every read of the master list is counted, and a read is called avoided only if the question made none. The reads of adds, withdrawals and bulletins all go to upkeep, and they change no other count. The master list's own housekeeping, which frees the memory of repeats and withdrawn numbers, is no read.
5. The filter takes about two bytes for each number recalled or planned for, whichever is more: at most 2.4 at the start and 3 after any call, plus 64 in all. Remembered numbers are outside that, and numbers crafted against the seed are excused.
6. A bulletin takes effect whole, or not at all. One that has a number in both lists is refused, and changes not even a count.
7. Asking again about a remembered number makes no slow read.
8. The filter never remembers more numbers than the caller allowed.
9. A program that doesn't ask the filter to remember gets the answers, counts and speed that it would if the filter couldn't.
10. Repeats and withdrawn numbers never pile up in the master list's memory. Once it's made, a filter and its master list hold at most about twice what they would with each number given once, and the memory comes back as numbers are withdrawn.
11. No list that's made up from the seed alone makes the filter rebuild over and over. It costs a few rebuilds at most, however long it is. Someone who also knows the whole list is excused.
12. The same calls with the same seed give the same counts on every run.

## Other rules
- A slot tries its selectors in a circle, starting after its current one. If none of them rejects the mistaken number, the slot stays as it is, and that number costs a slow read each time.
- A question about a recalled number can raise a false alarm at another slot first. That slot adapts too. A question about a remembered number raises none.
- Any text is a serial number, even an empty one.
- Adds, withdrawals and bulletins adapt no slot. Unless they rebuild, every number that stays keeps what its slot has learned.
- Adding and withdrawing a few numbers over and over doesn't keep rebuilding a list of 1,000 or more.
- Only a question that's answered "recalled" makes its number remembered. Past the limit, the one that was last asked about longest ago is forgotten.
- A withdrawal, alone or by bulletin, forgets its number and frees its place. If the number is recalled again, the next question about it costs a read.
- Adds, withdrawals, bulletins and rebuilds change nothing else about what's remembered, nor its order.
- Adds, withdrawals and bulletins read every slot that they need to, whether or not its number is remembered. Their reads can still depend on what's remembered, since a remembered question adapts no slot. Another number's slot may then go on matching, and cost a withdrawal up to two more reads.
