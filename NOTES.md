# Notes

## Open questions about the spec
- Are `ab-100` and `AB-100` the same serial number? The spec doesn't say, so numbers are compared byte for byte. A hotline has to put the recalled numbers and its callers' numbers in one spelling, or a recalled number that's spelled another way is called safe.
- What is a slow read "avoided"? Here it's a question that was answered with no slow read, since a hotline without the filter would make one for each question.

## Rules that must always hold
1. A recalled number is never reported as safe, however many slots have adapted.
2. A recall is announced only after the master list confirms it.
3. After a false alarm, the slot takes a fingerprint that rejects the mistaken number, whenever one of its choices does. So asking again costs no slow read.
4. The counts are honest: every read of the master list is counted, and a read is called avoided only if the question made none.
5. The filter takes about two bytes for each recalled number.
