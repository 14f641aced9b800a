# Notes

## Open questions about the spec
- Are `ab-100` and `AB-100` the same serial number? The spec doesn't say, so numbers are compared byte for byte. A hotline has to put the recalled numbers and its callers' numbers in one spelling, or a recalled number that's spelled another way is called safe.
- What is a slow read "avoided"? Here it's a question that was answered with no slow read, since a hotline without the filter would make one for each question.
- Must repeated questions stop costing slow reads even when there are thousands of callers for each recall? Here they don't, since a slot has only four choices (README.md has figures). Giving a short list more room would help, but would take over two bytes for each number.
- May the filter forget what it has learned when it grows? Here it does, and each mistaken number can then cost a read again. Keeping that would mean storing the mistaken numbers.
- Could callers or the recall list be hostile? Here they're taken not to be, so the default seed is 0 and runs repeat exactly. With a known seed, made-up numbers can cost time, memory and slow reads, but never change an answer.

## Rules that must always hold
1. A recalled number is never reported as safe, however many slots have adapted.
2. A recall is announced only after the master list confirms it.
3. After a false alarm, the slot takes a fingerprint that rejects the mistaken number, whenever one of its choices does. So asking again right away costs no slow read.
4. The counts are honest: every read of the master list is counted, and a read is called avoided only if the question made none.
5. The filter takes about two bytes for each recalled number.

## Other rules
- A slot tries its selectors in a circle, starting after its current one. If none of them rejects the mistaken number, the slot stays as it is, and that number costs a slow read each time.
- A question about a recalled number can raise a false alarm at another slot first. That slot adapts too.
- Any text is a serial number, even an empty one.
- A recall can't be withdrawn.
- `add` doesn't count as a question, and a repeat that it finds adapts no slot.
