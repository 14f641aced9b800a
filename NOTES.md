# Notes

## Open questions about the spec
- Does it cost slow reads when the master list frees the memory of withdrawn numbers? Here it doesn't. That's the simulated store's own housekeeping, which tells the filter nothing and changes no slot. If it were counted, a withdrawal within the plan would now and then cost as many reads as a rebuild.

## Rules that must always hold
1. A number is called recalled exactly when it has been listed or added, and not withdrawn since, however many slots have adapted. Withdrawing one number never changes the answer for another.
2. A recall is announced only after the master list confirms it.
3. After a false alarm, the slot takes a fingerprint that rejects the mistaken number, whenever one of its choices does. So asking again right away costs no slow read.
4. The counts are honest: every read of the master list is counted, and a read is called avoided only if the question made none. The reads of adds, withdrawals and bulletins all go to upkeep, and they change no other count.
5. The filter takes about two bytes for each number recalled or planned for, whichever is more: at most 2.4 at the start and 3 after any call, plus 64 in all. Numbers crafted against the seed are excused.
6. A bulletin takes effect whole, or not at all. One that has a number in both lists is refused, and changes not even a count.

## Other rules
- A slot tries its selectors in a circle, starting after its current one. If none of them rejects the mistaken number, the slot stays as it is, and that number costs a slow read each time.
- A question about a recalled number can raise a false alarm at another slot first. That slot adapts too.
- Any text is a serial number, even an empty one.
- Adds, withdrawals and bulletins adapt no slot. Unless they rebuild, every number that stays keeps what its slot has learned.
- Adding and withdrawing a few numbers over and over doesn't keep rebuilding a list of 1,000 or more, and withdrawn numbers don't pile up in the master list's memory.
