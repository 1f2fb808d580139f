# Notes

## Open questions about the spec
- **Does a second mention of passing through undo a remark's mark?** Taken as no, since the page and the count agree. So "(just passing through, watch for trucks passing through)" counts nothing, and doesn't stop the trace.

## Rules that must always hold
1. Every block is reported as exactly one of counted once, missed or counted twice, across all teams. A block that nobody counts is never shown as covered.
2. A stretch that's marked as just passing through counts nothing.
3. Left and right are the walker's own, whichever way they're heading, at a fork too.
4. An impossible turn stops the trace at that sentence. Nothing from there on is drawn or counted for that team.
5. The editor completes only streets that can be reached from there.
6. The distance printed beside a sentence is the length of the blocks that it walks.
7. What the coordinator typed is never lost without a word.
8. A page never gives volunteers a whole direction that the trace has passed over, if it begins a note or a remark or follows a period. A direction with a remark of its own is a whole one. Only a period begins a new sentence in a note, a remark or a heading, so the directions in "Note: It's dark! Continue to Third." and "Team West: Start at Alder and First" aren't noticed.
9. Drawing more points along a block's line doesn't move it to another area, unless its halfway spot is within one unit of an edge.
10. F4 changes a block's standing only from missed to counted once, and only among the blocks that it was to count.
11. No sentence that F4 writes stops the trace, whatever the streets are called.
12. F4 only adds lines. All that was typed stays, in order, and means what it did.
13. A remark is printed whole, with the sentence that it follows.
14. Adding advice such as "(look under the bridge)" to a sentence changes no distance and no block's standing. A remark that mentions passing through isn't advice.
15. A stretch whose remark mentions passing through is never shown as counted.
16. Putting punctuation around a direction in a note, a heading or a remark never hides it.
17. Any run of Ctrl-K that cuts something, followed by Ctrl-Y, leaves the text as it was.

## Other rules
- A block is one stretch of a street between two neighboring corners. One pass counts both sidewalks.
- Areas are outlines in the map. A block on a shared border is in both, and either team may count it.
- A block that's counted three or more times shows as counted twice.
- A street within about 27 degrees of the walker's line is straight ahead or behind, and can't be turned onto. "Continue on" takes the first, and "Head" takes a hairpin.
- "Keep left" and "Keep right" need two or more branches of the street straight ahead, and take the one that's furthest to that side, however small the angle. In all else they're like a turn.
- A refusal suggests those two if the street that was meant goes straight ahead in two ways, at the walker's corner or at a fork that ends the way to the goal. It doesn't check that the goal lies beyond the fork.
- "Head north" takes the street's branch that's nearest to north and within 45 degrees of it. It's refused if another is within about 6 degrees of being as near.
- A sentence that could mean two things stops the trace, as does one that can't be read. So a walk can't start at two streets that meet more than once, and "Turn left on Road to Nowhere" has to be reworded if "Road", "Nowhere" and "Road to Nowhere" are all streets. So has "Turn left on Canal St. Walk to Oak" beside both a Canal St. and a Canal St. Walk.
- Tab may offer a street that leaves a sentence with two meanings for the moment. If the sentence ends there, it stops the trace.
- "Continue to" follows the street around its bends, and stops at the first corner with the named street. Where the street forks it only goes straight ahead, and it never walks a block twice. If it can't get there, none of it counts.
- A team may have a second "Start at", as after a drive, but that doesn't revive a trace that has stopped.
- Two headings with one name are two teams that share an area. Sentences above the first heading are an unnamed team.
- The drawn walk includes the sentence that the caret is in. The totals and the missed list are for the whole text, wherever the caret is.
- A printed page leaves out the sentences after one that stops the trace, and says that it's incomplete.
- A block that's drawn with more than two points is on an area's edge if its halfway spot is within 0.75 of a unit of it. With two points it has to be exactly on it. A block that's in no area is still reported.
- Each block's length is rounded to a whole unit, and longer distances are sums of those.
- Names match whatever their case, and whatever periods, commas, colons, semicolons or parentheses they have. They can't be shortened.
- A period doesn't end a sentence if the next word carries it on, as in "Main St. and First" or "Continue to Fifth. Just passing through".
- In a note or a heading, a direction also ends at a period before a capital, or at any period if it began in lower case. So "Note: Continue to Elm Ave. Just be careful" stops the trace, and "Note: Continue to Elm Ave. if it's open" doesn't, on a map that has "Elm Ave.". A quotation mark or a dash after the period ends it as a capital does, except for one that closes a name, as in `"Continue to Elm Ave." if it's open`.
- Around a direction or a mention of passing through, symbols such as "*", ">" and emoji are taken as punctuation.
- Closing parentheses aren't a remark if the sentence reads on through them, as in "Continue to Third (passing through)", "Continue to Main (North)", "Start at Alder and First (facing east)" and "Turn left on Third (to Birch)".
- A remark may not hold a whole direction. One that begins it, as in "(then turn around)", or follows a period, as in "(It's dark. Turn around.)", stops the trace at the remark's sentence.
- Parentheses after a period aren't a remark, as in "Continue to Third. (It's dark)", unless the map has that period in a name, as in "Continue to Elm Ave. (it's dark)". Even then, a whole direction in them is a sentence of its own.
- The next word may carry a sentence on past a remark's closing period, as it would without the remark: "Continue to Fifth (it's dark). Just passing through".
- Parentheses with no word in them aren't a remark, and nor are those that aren't closed yet, so the editor may suggest something there.
- A sentence that would be refused without its remark gives that reason, whatever the remark says.
- A note is one sentence in the numbering, and so is the rest of a heading from its first direction.
- A map is refused if a street is joined to no other, two stretches leave a point in exactly one direction, an area has no blocks, or a street is called "The End" or "The Fork". A line that begins with # is a comment.
- Changes are saved every two seconds and at exit. From the first change or Ctrl-S on, a file that's removed is written again, and one that another program has changed gets a warning and isn't overwritten until Ctrl-O. Text that can't be saved at exit is printed, and the exit code is 1. It goes to no second file.
- A file with CR LF line ends can be opened. Once its text is changed, by typing or by F4, every line is saved with LF.
- Any other key or a paste ends a run of Ctrl-K, but a pause doesn't. A press that cuts nothing forgets nothing.
- Ctrl-U, Ctrl-W, Alt-D, Alt-Backspace and Ctrl-Backspace cut too. If one of them made the latest cut, Ctrl-Y puts back just what that press cut.
- Ctrl-Z never suspends the program. On the help page and the report it does nothing.
- F2 never wraps a line between a distance and its unit. From 80 columns up, each sentence's distance stands beside its last row. The printout's layout doesn't depend on the screen.
- The printout replaces an earlier one, but never the map or the directions.
- F4 spells a name as the map does. It leaves out the name's periods only if no wording of that sentence can be read with them, as with ".38 Road".
- F4 passes through a block before it counts it only if the walker has no other way on. That takes names such as "Oak" and "Oak Passing Through", since no sentence that counts can end at the second.
- F4 still writes "Continue on Elm" to go straight ahead onto another street. Where a hairpin that it has to name is too tight for "Head", it writes "Turn around" and then "Keep left" or "Keep right". It doesn't change its route to avoid a turn that can't be named.
- F4 writes no remarks.
- F4 takes a half-typed sentence as a stop, and an unnamed team as one with no area.
- For F4, a line that has only white space is blank.
- If F4 writes a team's first "Start at" and then needs another, it reports the second as an added start.
- Where a fork can be left but not entered, F4 counts what's behind it before it leaves. It doesn't promise the fewest starts.
- A message that lasts until the next key doesn't hide the editor's warning that the text isn't saved.
