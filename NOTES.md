# Notes

## Open questions
- **Does a notice that's too early count once the window opens?** SPEC.md only says that it's flagged. Here it doesn't count for that exit, and has to be sent again, since assuming that it does is what traps people.
- **Which exit does a notice achieve when two windows are open at once?** The one that it asks for. If it names none, the earliest, even if that exit has a fee.
- **Is a contract that starts on 28 February or 30 April anchored to the end of the month?** Only if it says so. Otherwise it renews on the 28th or the 30th, which gives the earlier deadline.

## Rules that must always hold
1. Notice sent at the reported last moment achieves that exit, and notice sent a minute later doesn't.
2. Every minute from the reported first moment to the last is safe, and no other is.
3. Notice received before its window opens is flagged as too early, and never achieves that exit.
4. Renewals anchored to the end of a month never drift after February.
5. Nobody is told that a contract ends on a day when it doesn't, and no exit is left off the list.
6. The fees still committed count each payment up to the true end once, and none after it.
