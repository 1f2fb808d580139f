# Notes

## Open questions about the spec
There are none.

## Rules that must always hold
1. Every block is reported as exactly one of counted once, missed or counted twice, across all teams. A block that nobody counts is never shown as covered.
2. A stretch that's marked as just passing through counts nothing, and one whose remark mentions passing through is never shown as counted.
3. Left and right are the walker's own, whichever way they're heading, at a fork too.
4. An impossible turn stops the trace at that sentence. Nothing from there on is drawn or counted for that team.
5. The editor completes only streets that can be reached from there.
6. The distance printed beside a sentence is the length of the blocks that it walks.
7. What the coordinator typed is never lost without a word. So any run of Ctrl-K that cuts something, followed by Ctrl-Y, leaves the text as it was.
8. A page never gives volunteers a whole direction that the trace has passed over, if it begins a note or a remark, or follows a period there or in a heading. No punctuation around it hides it, and nor does a remark of its own.
9. A remark is printed whole, with the sentence that it follows. Advice such as "(look under the bridge)" changes no distance and no block's standing. A remark that mentions passing through isn't advice.
10. Drawing more points along a block's line doesn't move it to another area, unless its halfway spot is within one unit of an edge.
11. F4 only adds lines. All that was typed stays, in order, and means what it did.
12. F4 changes a block's standing only from missed to counted once, and only among the blocks that it was to count.
13. No sentence that F4 writes stops the trace, whatever the streets are called.

## Other rules

### Maps and blocks
- A block is one stretch of a street between two neighboring corners. One pass counts both sidewalks, and three or more show as counted twice.
- Each block's length is rounded to a whole unit, and longer distances are sums of those.
- A block that's drawn with more than two points is on an area's edge if its halfway spot is within 0.75 of a unit of it. With two points it has to be exactly on it. Either team may count a block on a shared border.
- A map is refused if a street is joined to no other, two stretches leave a point in exactly one direction, an area has no blocks, or a street is called "The End" or "The Fork". A line that begins with # is a comment.

### Teams
- Two headings with one name are two teams that share an area. Sentences above the first heading are an unnamed team.
- A team may have a second "Start at", as after a drive, but that doesn't revive a trace that has stopped.
- A note is one sentence in the numbering, and so is the rest of a heading from its first direction.

### Walking
- A street within about 27 degrees of the walker's line is straight ahead or behind, and can't be turned onto. "Continue on" takes the first, and "Head" takes a hairpin.
- "Head north" takes the street's branch that's nearest to north and within 45 degrees of it. It's refused if another is within about 6 degrees of being as near.
- "Continue to" follows the street around its bends, and stops at the first corner with the named street. Where the street forks it only goes straight ahead, and it never walks a block twice. If it can't get there, none of it counts.
- A refusal suggests "Keep left" and "Keep right" if the street that was meant goes straight ahead in two ways, at the walker's corner or at a fork that ends the way to the goal. It doesn't check that the goal lies beyond the fork.

### Names and periods
- Names match whatever their case, and whatever periods, commas, colons, semicolons or parentheses they have. They can't be shortened.
- A sentence that could mean two things stops the trace, as does one that can't be read. So a walk can't start at two streets that meet more than once, and "Turn left on Road to Nowhere" has to be reworded if "Road", "Nowhere" and "Road to Nowhere" are all streets. So has "Turn left on Canal St. Walk to Oak" beside both a Canal St. and a Canal St. Walk. Tab may offer a street that leaves a sentence with two meanings for the moment.
- A period doesn't end a sentence if the next word carries it on, as in "Main St. and First" or "Continue to Fifth. Just passing through". A remark before the period makes no difference.

### Remarks
- A second mention of passing through doesn't undo a remark's mark. So "(just passing through, watch for trucks passing through)" counts nothing, and doesn't stop the trace.
- Parentheses after a period aren't a remark, as in "Continue to Third. (It's dark)", unless the map has that period in a name, as in "Continue to Elm Ave. (it's dark)". Even then, a whole direction in them is a sentence of its own.
- Parentheses with no word in them aren't a remark, and nor are those that aren't closed yet, so the editor may suggest something there.
- A sentence that would be refused without its remark gives that reason, whatever the remark says.

### Directions in notes, headings and remarks
- What directly follows the word "Team" is a name, so the direction in "Team West: Start at Alder and First" isn't noticed.
- In a note or a heading, a direction also ends at a period before a capital, or at any period if it began in lower case. So "Note: Continue to Elm Ave. Just be careful" stops the trace, and "Note: Continue to Elm Ave. if it's open" doesn't, on a map that has "Elm Ave.". A quotation mark or a dash after the period ends it as a capital does, except for one that closes a name, as in `"Continue to Elm Ave." if it's open`.
- Around a direction or a mention of passing through, symbols such as "*", ">" and emoji are taken as punctuation.

### F4
- F4 takes a half-typed sentence as a stop, an unnamed team as one with no area, and a line that has only white space as blank.
- It spells a name as the map does. It leaves out the name's periods only if no wording of that sentence can be read with them, as with ".38 Road".
- It passes through a block before it counts it only if the walker has no other way on. That takes names such as "Oak" and "Oak Passing Through", since no sentence that counts can end at the second.
- Where a hairpin that it has to name is too tight for "Head", it writes "Turn around" and then "Keep left" or "Keep right". It doesn't change its route to avoid a turn that can't be named.
- Where a fork can be left but not entered, it counts what's behind the fork before it leaves. It doesn't promise the fewest starts.
- If it writes a team's first "Start at" and then needs another, it reports the second as an added start.

### The screen and the keys
- The drawn walk includes the sentence that the caret is in. The totals and the missed list are for the whole text, wherever the caret is.
- Any other key or a paste ends a run of Ctrl-K, but a pause doesn't. A press that cuts nothing forgets nothing.
- Ctrl-U, Ctrl-W, Alt-D, Alt-Backspace and Ctrl-Backspace cut too. If one of them made the latest cut, Ctrl-Y puts back just what that press cut.
- Ctrl-Z never suspends the program. On the help page and the report it does nothing.
- F2 never wraps a line between a distance and its unit. From 80 columns up, each sentence's distance stands beside its last row.

### Saving and printing
- Changes are saved every two seconds and at exit. From the first change or Ctrl-S on, a file that's removed is written again, and one that another program has changed gets a warning and isn't overwritten until Ctrl-O. Text that can't be saved at exit is printed, and the exit code is 1. It goes to no second file.
- A message that lasts until the next key doesn't hide the editor's warning that the text isn't saved.
- A file with CR LF line ends can be opened. Once its text is changed, by typing or by F4, every line is saved with LF.
- A printed page leaves out the sentences after one that stops the trace, and says that it's incomplete.
- The printout replaces an earlier one, but never the map or the directions.
