# cover

A terminal editor for the walking directions of an overnight homeless count. It traces each sentence on a street map as you type, completes only streets that can be reached, and shows which blocks are counted once, missed or counted twice across all teams.

    stet build
    cp examples/riverside.txt tmp/walks.txt
    tmp/main examples/riverside.map tmp/walks.txt            # edit
    tmp/main examples/riverside.map tmp/walks.txt --print    # print, with no editor

The sample misses ten blocks and counts one twice, for you to mend. To start afresh, name a file that doesn't exist yet. The file is saved as you type.

| Key | What it does |
|-|-|
| Tab, Shift-Tab | Takes the highlighted suggestion, or highlights the next |
| Ctrl-G | Goes to the next sentence that stops a trace |
| Ctrl-Z, Ctrl-R | Undoes, redoes |
| F1, F2, F3 | Shows all keys and sentences, shows the report, changes the zoom |
| F4 | Writes the rest of the walk for the team that the caret is in |
| Ctrl-P | Writes printout.txt, or the file named by `--out`: a page for each team, then every block |
| Ctrl-Q | Saves and quits |

## Directions
A sentence ends with a period or a new line. A team's area is the one that has its name.

    Team West
    Start at Alder and First facing south.
    Turn left on Alder and continue to Fifth.
    Continue to the end.
    Turn around and continue to Fifth, just passing through.
    Head north on Fifth to Birch.
    Keep left on Park to Ninth (look under the bridge).
    Note: Call the coordinator when you finish.

A sentence may end with one remark in parentheses, just before its closing period or the end of its line. It's printed with the sentence, which is traced, measured and counted as it would be without it. A remark stays on one line and has no parentheses inside it, but may have commas and periods. The editor suggests nothing inside one.

Parentheses aren't a remark if the sentence reads on through them, as in "Continue to Third (passing through)" or "Continue to Main (North)" on a map with that street. A stretch that a remark marks, as in "(just passing through, stay on the lit side)", counts nothing. A whole direction in a remark stops the trace, as one in a note does.

"Keep left on Park" and "Keep right on Park" are for a fork, such as that of a divided road. Park has to have two or more branches straight ahead, and the walker takes the one that's furthest to their own left or right, however small the angle. Like a turn, they may stand alone.

Some branches still can't be entered at their fork: the middle one of three that are close together, and a close pair that the walker can't be made to face, such as one that leaves to the side at a corner where no walk can start. Enter those from the other end, or rename one.

Put directions on a line of their own. The trace stops at a note if any of its sentences reads as a whole direction on this map, whether or not it could be walked. It stops at a heading if a sentence after a period does, and the team's name then ends at that period. Advice in other words, such as "Turn around if the gate is shut", isn't noticed, and only a period begins a new sentence.

## Finishing a walk
F4 adds sentences below the team's last line, to count each block of its area that all the teams still miss. On a map with no areas, that's every missed block. They go on from where the team's directions end, and all else that they walk is marked as just passing through. There's a "Start at" only if the team has none, or once no sentences lead to the blocks that are left. A block that no sentence can count stays missed. The screen says what was added, and one Ctrl-Z takes it all back.

Where the blocks to count are a whole rectangular grid, the walk is at most 5% longer than the shortest possible, unless names that run together leave no way to say some of its turns. Elsewhere F4 keeps the passing through short, but the walk needn't be the shortest.

F4 writes nothing, and says why, if the caret is in no team, if the team's trace stops, if the map has areas but none for this team, or if there's no missed block that it can count.

## Maps
A point is two whole numbers, east and north, in `meters` or `feet`. Streets meet only where both list the same point, so any other crossing is a bridge. Areas are optional, and each is a box between two points or an outline of three or more. A block is in an area if the spot halfway along its length is inside or on the edge, so one that runs along a shared border is in both.

    units meters
    street Alder: 0,0 480,0 600,0
    street Birch: 0,100 480,100
    street First: 0,0 0,100
    street Fifth: 480,0 480,100
    area West: 0,0 600,100

## What's proved, and what's tested
Proved, for every call that returns:
- **The map.** Each block joins the corners at its first and last points and leaves each with the heading of its piece at that end. That doesn't mean that some sentence can get onto it (see Directions, above). Cutting a map file into blocks is only tested.
- **Sides.** For any heading and any slant, a street is left, right, ahead or behind by where it lies from the walker's own line. Of two branches that are both ahead, so is which one is further left or right.
- **Setting off.** "Start at" picks the one corner that's on both streets. "Turn left", "Turn right", "Turn around", "Continue", "Continue on", "Keep left", "Keep right" and "Head" each take the way that src/meaning.stet defines, and are refused only if there's none. "Head" takes the street's nearest branch within 45 degrees. Its 6-degree margin over the next is only tested. "Keep left" takes the one of two or more branches ahead that's further left than all the others. That a map file's branches never tie, so that there always is one, is only tested.
- **Stopping.** A walk keeps to its street, has no block twice, and stops at the first corner that has the named street, the end or the fork. It's refused only if the street doesn't lead there. Apart from a "Start at", a walker never jumps.
- **The trace.** It follows a team's sentences in order, and ends at the first that can't be followed. A sentence isn't followed if two of the readings that were found for it differ. Finding the sentences and their readings, including the words that mark passing through, is only tested. So are noticing a direction in a note or a heading, and the message that explains a stop.
- **Remarks.** Given what a sentence means without its remark, the remark leaves that as it is unless a direction or the words that mark passing through were noticed in it. Such a direction stops the trace, a stretch with such words isn't counted, and no remark changes the way that's walked. Finding a remark, reading the sentence without it, noticing those two things and printing the remark whole are only tested.
- **The tally.** A block is missed, once or twice just when all teams together count it no times, one time or more. Passing through adds nothing, and a block that nobody counts is always missed.
- **Completion.** Given where the walker is and what the sentence says so far, a street is offered just when the sentence can be walked with it and its name fits the letters typed. Finding those two from the text, matching the letters and inserting the name are only tested.
- **The pages.** A sentence that walks is printed with the sum of its blocks' lengths, and so are a team's two totals. A team's page ends with just the missed blocks of its area. The last page has each block in the one list that its tally names, under the right count. A block's own length and name, which blocks are in an area, who is said to count a block, the rest of the wording and joining the pages into the printout are only tested.
- **The screen.** After any key, the text of the three totals and the list of missed blocks come from the tally of the editor's sentences, and the walk to be drawn is a beginning of the trace. That those sentences keep up with the text, that the walk reaches the caret, the distances in the margin and all drawing are only tested.
- **Saving.** After each save the editor either has a warning to show or has recorded the current text as saved, and it records a change only after a write has succeeded. A save succeeds only once it has written the file or found it as it was left. What's written, and when, is only tested.

F4's choice of route isn't proved. Its result is checked on every call, and it's proved that no call returns without passing. Each line is kept only if it reads back as the one sentence that was meant, with no remark. Then the new text is traced: the team's trace mustn't stop, and a block may change only from missed to counted once, and only if it was to be counted. If that check ever failed, the key would panic and the editor would go back to how it was. It's also proved that F4 leaves the text alone for no team, a stopped team or one that lacks an area on a map that has some. The rest is only tested: that it only adds lines, where they go, that it counts all that it can, when it starts again, the walk's length, its speed and the summary.

The tests compare the program with two separate models of a walker. One is on a grid, at several angles. The other is on random maps with bends, forks, divided roads, loops, dead ends, changes of name and areas, and checks the printed directions and lists, the completions in mid-walk and the screen's numbers. Names are tested with random periods, on the map and in the text, and notes and headings with random mixes of directions and advice. Remarks are added to the second model's walks and to sentences with those names, and have to be printed whole and change nothing else. Areas are tested with blocks and borders that are drawn with random extra points. F4 is tested on random maps with awkward names, against a search that tries every sentence, and its distances against searches that try every walk. Saving is tested after a signal, on a full or failing disk, with two editors on one file and with the file removed or replaced.

Checked only at run time: that an index is in range and that a sum doesn't overflow. Nothing proves that the program never panics.
