# Notes

## Open questions about the spec
- **What is a block?** Taken as one stretch of a street between two neighboring corners, with both sidewalks counted in one pass. A count that walks each side separately would need another rule.
- **Where do areas come from?** Taken as outlines in the map file, each named after its team. A block on a shared border is in both areas, and either team may count it.
- **What about three counts?** The spec has three states, so anything above once is "counted twice".

## Rules that must always hold
1. Every block is reported as exactly one of counted once, missed or counted twice, across all teams. A block that nobody counts is never shown as covered.
2. A stretch that's marked as just passing through counts nothing.
3. Left and right are the walker's own, whichever way they're heading.
4. An impossible turn stops the trace at that sentence. Nothing from there on is drawn or counted for that team.
5. The editor completes only streets that can be reached from there.
6. The distance printed beside a sentence is the length of the blocks that it walks.
7. What the coordinator typed is never lost without a word.
