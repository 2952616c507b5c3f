# Notes

## Open questions about the spec
- **What are "swapped hands"?** It could mean that the two hands land in the wrong order ("the" becomes "teh"), or that the wrong hand makes the right movement ("kind" becomes "dind"). Both are made: the first is `swapped_hands`, and the second `mirrored_key`.
- **May two slips cancel each other?** Dropping one "o" of "book" and repeating the other would be two slips that each change the text, and no typo. That's taken to be forbidden, so a few places aren't eligible that otherwise would be (rule 2).
- **Must the slips be packed so that the budget fits?** "No eligible place remains" is read as "remains after the slips already made". Slips are drawn one at a time and never moved, so a swap can use up "he" where two smaller slips would have fitted.

## Rules that must always hold
1. Undoing the recorded slips gives me my text back exactly.
2. Every slip changes my text, and slips never add up to no change.
3. No two slips overlap.
4. What I protect is never touched.
5. I get as many slips as I asked for, and fewer only if no eligible place remains.
6. A neighboring-key slip uses a key that really touches the one I meant.
