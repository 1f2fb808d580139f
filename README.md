# cover

A terminal editor for the walking directions of an overnight homeless count. It traces each sentence on a street map as you type, completes only streets that can be reached, and shows which blocks are counted once, missed or counted twice across all teams.

    stet build
    cp examples/riverside.txt tmp/walks.txt
    tmp/main examples/riverside.map tmp/walks.txt            # edit
    tmp/main examples/riverside.map tmp/walks.txt --print    # print, with no editor

The sample misses ten blocks and counts one twice, for you to mend. To start afresh, name a file that doesn't exist yet. The file is saved as you type.

| Key | What it does |
|-|-|
| Tab, Shift-Tab | Takes the highlighted suggestion, or highlights the next |
| Ctrl-G | Goes to the next sentence that stops a trace |
| Ctrl-Z, Ctrl-R | Undoes, redoes |
| Ctrl-K, Ctrl-Y | Cuts to the end of the line, puts back all that the last run of Ctrl-K presses cut |
| F1, F2, F3 | Shows all keys and sentences, shows the report, changes the zoom |
| F4 | Writes the rest of the walk for the team that the caret is in |
| Ctrl-P | Writes printout.txt, or the file named by `--out`: a page for each team, then every block |
| Ctrl-Q | Saves and quits |

## Directions
A sentence ends with a period or a new line. A team's area is the one that has its name.

    Team West
    Start at Alder and First facing south.
    Turn left on Alder and continue to Fifth.
    Continue to the end.
    Turn around and continue to Fifth, just passing through.
    Head north on Fifth to Birch.
    Keep left on Park to Ninth (look under the bridge).
    Note: Call the coordinator when you finish.

A sentence may end with one remark in parentheses, just before its closing period or the end of its line. It's printed with the sentence, which is traced, measured and counted as it would be without it. A remark stays on one line and has no parentheses inside it, but may have commas and periods. The editor suggests nothing inside one.

Parentheses aren't a remark if the sentence reads on through them, as in "Continue to Third (passing through)" or "Continue to Main (North)" on a map with that street. A whole direction in a remark stops the trace, as one in a note does.

A remark mentions passing through if it has those two words in that order, in any case, with only spaces or punctuation between them. It marks its stretch, which then counts nothing, only if it begins with a plain "passing through" or "just passing through", and then ends or has a comma, period, colon, semicolon, "!" or dash: "(just passing through, stay on the lit side)". Any other mention stops the trace, even "(watch for trucks passing through)", unless the sentence is marked outside its remark. On a sentence that walks nothing, every mention stops it.

**Other wordings, misspellings and notes mark nothing, and get no warning.** A stretch is still counted with "(don't count)" or "(just pasing through)", or with "Note: Just passing through." below it.

"Keep left on Park" and "Keep right on Park" are for a fork, such as that of a divided road. Park has to have two or more branches straight ahead, and the walker takes the one that's furthest to their own left or right, however small the angle. Like a turn, they may stand alone.

Some branches still can't be entered at their fork: the middle one of three that are close together, and a close pair that the walker can't be made to face, such as one that leaves to the side at a corner where no walk can start. Enter those from the other end, or rename one.

Put directions on a line of their own. The trace stops at a note if any of its sentences reads as a whole direction on this map, whether or not it could be walked. It stops at a heading if a sentence after a period does, and the team's name then ends at that period. No punctuation before a direction's first word or after its last hides it, but quotation marks or dashes between its words do. A direction with other words added, such as "Turn around if the gate is shut", is advice and isn't noticed. Only a period begins a new sentence, so "It's dark! Turn around" is advice too.

## Finishing a walk
F4 adds sentences below the team's last line, to count each block of its area that all the teams still miss. On a map with no areas, that's every missed block. They go on from where the team's directions end, and all else that they walk is marked as just passing through. There's a "Start at" only if the team has none, or once no sentences lead to the blocks that are left. A block that no sentence can count stays missed. The screen says what was added, and one Ctrl-Z takes it all back.

Where the walker's street turns at a corner and another street goes straight ahead, F4 ends a sentence, and the next names the turn or the heading: "Continue to Elm. Turn left on Alder and continue to Birch." It leaves such a turn unspoken only if names that run together leave no way to say it. A typed "Continue to Birch" still follows Alder around that corner, with no warning.

Where the blocks to count are a whole rectangular grid, the walk is at most 5% longer than the shortest possible, unless names that run together leave no way to say some of its turns. Elsewhere F4 keeps the passing through short, but the walk needn't be the shortest.

F4 writes nothing, and says why, if the caret is in no team, if the team's trace stops, if the map has areas but none for this team, or if there's no missed block that it can count.

## Maps
A point is two whole numbers, east and north, in `meters` or `feet`. Streets meet only where both list the same point, so any other crossing is a bridge. Areas are optional, and each is a box between two points or an outline of three or more. A block is in an area if the spot halfway along its length is inside or on the edge, so one that runs along a shared border is in both.

    units meters
    street Alder: 0,0 480,0 600,0
    street Birch: 0,100 480,100
    street First: 0,0 0,100
    street Fifth: 480,0 480,100
    area West: 0,0 600,100

## What's proved, and what's tested
The proofs begin once the map has been cut into blocks and the text has been read as sentences. **Those two jobs are only tested.** The reading includes finding the sentences, their streets and their remarks, noticing a mention of passing through and whether it is the mark, and noticing a direction in a note, a heading or a remark.

From there on, these are proved:
- **The map.** Each block joins the corners at its two ends, and leaves each in the direction that it's drawn. Its length, its name and its area are only tested.
- **Sides.** Left, right, ahead and behind are the walker's own, at any heading and at a fork too.
- **Setting off.** "Start at" picks the one corner that's on both streets. "Turn", "Continue", "Keep" and "Head" each take the way that they name, and are refused only if no single way fits (src/meaning.stet has the exact rules). Two things are only tested: that "Head" needs its branch to be 6 degrees nearer than the next, and that a fork's branches never tie for "Keep".
- **Stopping.** A sentence's walk keeps to its street, has no block twice, and stops at the first corner that has the named street, the end or the fork. It's refused only if the street doesn't lead there. Apart from a "Start at", a walker never jumps.
- **The trace.** It follows a team's sentences in order, and ends at the first that can't be followed. It never follows one that's found to have two meanings. The message that explains a stop is only tested.
- **Remarks.** A remark never sends the walker another way. If a direction is noticed in it, the trace stops. If a mention of passing through is noticed in it, its sentence either passes through a stretch or stops the trace. It turns counting into passing through only if it's found to begin with the mark. Otherwise it changes nothing. That each remark is applied to its sentence, and printed whole, is only tested.
- **The tally.** A block is shown as missed if no team counts it, as once if it's counted one time in all, and otherwise as twice. Passing through adds nothing.
- **Completion.** Given where the walker is and what the sentence says so far, only streets that can be reached are offered, and each of those is offered if it fits the letters typed. Working those out from the caret, matching the letters, offering nothing in a remark and inserting the name are only tested.
- **The pages.** The distance beside a sentence is the sum of its blocks' lengths, and so are a team's two totals. A team that has an area gets a list of just that area's missed blocks. The last page has each block in the right one of its three lists. The rest is only tested, including each sentence's words, the warning that a page is incomplete, who is said to count a block, and joining the pages into the printout.
- **The screen.** After any key, the three totals and the missed blocks agree with the tally, and the walk to be drawn never goes past the end of the trace. That the tally keeps up with the typing, that the walk reaches the caret, the distances in the margin, cutting and putting back, and all drawing, F2's included, are only tested.
- **Saving.** A save succeeds only if it has written the file or found it as it was left. If a change couldn't be saved, the editor has a warning to show. What's written and when, and that another program's changes aren't overwritten, are only tested.
- **F4.** It leaves the text alone if the caret is in no team, the team's trace stops, or the map has areas but none for this team.

F4's route isn't proved, but it's checked at every press, and it's proved that the check can't be skipped. The team's trace mustn't stop, and a block may change only from missed to counted once, and only if F4 was to count it. If the check ever failed, the editor would go back to how it was. Each new line is also read back, and kept only if it's the one sentence that was meant, with no remark. The rest is only tested: that F4 only adds lines, where they go, that it counts all that it can, that it names the turns that could be missed, when it starts again, the walk's length, its speed and the summary.

The tests compare the program with two separate models of a walker. One is on a grid, at several angles. The other is on random maps with bends, forks, divided roads, loops, dead ends, changes of name and areas, and checks the printed directions and lists, the completions in mid-walk and the screen's numbers. Names are tested with random periods, on the map and in the text, and notes and headings with random mixes of directions and advice. Directions in notes, headings and remarks are tested with random punctuation around them, and so are mentions of passing through. Remarks are added to the second model's walks and to sentences with those names, and have to be printed whole and change nothing else. Areas are tested with blocks and borders that are drawn with random extra points. F4 is tested on random maps with awkward names, against a search that tries every sentence, and its distances against searches that try every walk. Runs of Ctrl-K are tested from every place in random texts, and F2 at random widths. Saving is tested after a signal, on a full or failing disk, with two editors on one file and with the file removed or replaced.

Checked only at run time: that an index is in range and that a sum doesn't overflow. Nothing proves that the program never panics or hangs.
