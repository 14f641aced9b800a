# Notes

## Rules that must always hold
1. A number is called recalled exactly when it has been listed or added, and not withdrawn since, however many slots have adapted and whatever is remembered. So withdrawing one number never changes the answer for another.
2. A recall is announced only after the master list confirms it: for that question, or for an earlier one whose number is still remembered.
3. After a false alarm, the slot takes a fingerprint that rejects the mistaken number, whenever one of its choices does. So asking again right away costs no slow read.
4. Asking again about a remembered number makes no slow read, and the filter never remembers more numbers than the caller allowed.
5. A bulletin takes effect whole, or not at all. One that has a number in both lists is refused, and changes not even a count.
6. The counts are honest and repeatable. Every read of the master list is counted, and a read is called avoided only if the question made none. The reads of adds, withdrawals and bulletins all go to upkeep, and they change no other count. Freeing the memory of repeats and withdrawn numbers is no read. The same calls with the same seed give the same counts on every run.
7. The filter takes about two bytes for each number recalled or planned for, whichever is more: at most 2.4 at the start and 3 after any call, plus 64 in all. Remembered numbers are outside that, and numbers crafted against the seed are excused.
8. Repeats and withdrawn numbers never pile up in the master list's memory. Once it's made, a filter and its master list hold at most about twice what they would with each number given once, and the memory comes back as numbers are withdrawn. A list that goes round tens of thousands of runs in turn is the exception to "twice", since catching it would slow the start. Even there, no number takes more than one that shares nothing.
9. No list that's made up from the seed alone makes the filter rebuild over and over. It costs a few rebuilds at most, however long it is. Someone who also knows the whole list is excused.

## Other rules
- Any text is a serial number, even an empty one.
- A slot tries its selectors in a circle, starting after its current one. If none of them rejects the mistaken number, the slot stays as it is, and that number costs a slow read each time.
- A question about a recalled number that isn't remembered can raise a false alarm at another slot first. That slot adapts too.
- Adds, withdrawals and bulletins adapt no slot. They read every slot that they need to, even if its number is remembered, and they don't change the order in which remembered numbers are forgotten.
- A withdrawal frees its number's place among the remembered ones. If the number is recalled again, the next question about it costs a read.
- Adding and withdrawing a few numbers over and over doesn't keep rebuilding a list of 1,000 or more.
