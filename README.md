# cover

Cover is a terminal editor for the walking directions of an overnight homeless count, in which teams of volunteers have to count every block once. The coordinator types each team's directions as plain sentences. Cover traces them on a street map, completes only the streets that can be reached, and shows which blocks are counted once, missed or counted twice across all teams. It then prints a page for each team.

## Writing and printing directions
The sample map, examples/riverside.map, is a small grid. Alder, Birch, Cedar and Dogwood run east and west, First to Fifth run north and south, and its two areas are West and East. These commands build the program, write a short walk on that map, and print it.

    stet build
    cat > tmp/walks.txt <<'END'
    Team West
    Start at Alder and First facing south.
    Turn left on Alder and continue to Third.
    Turn left on Third and continue to Cedar (look under the bridge).
    Turn around and continue to Birch, just passing through.
    Head west on Birch to the end.
    Note: Call the coordinator when you finish.
    END
    tmp/main examples/riverside.map tmp/walks.txt --print

The printout begins like this, and its last page lists every block.

    Team West

      1. Start at Alder and First facing south.
      2. Turn left on Alder and continue to Third.                            240 m
      3. Turn left on Third and continue to Cedar (look under the
         bridge).                                                             200 m
      4. Turn around and continue to Birch, just passing through.             100 m
      5. Head west on Birch to the end.                                       240 m
      6. Note: Call the coordinator when you finish.

    Counting 680 m, passing through 100 m.

    Missed blocks in area West: 11
      Cedar from First to Second, 120 m

To go on with the walk, open it in the editor.

    tmp/main examples/riverside.map tmp/walks.txt

The editor draws the walk up to the caret and lists the blocks that are still missed. Type more sentences, or press F4 to have the rest written for you, and then press Ctrl-P to print. A sentence that can't be followed stops that team's trace, and the screen says why. The file is saved as you type.

To start afresh, name a file that doesn't exist yet. For practice, open a copy of examples/riverside.txt, which misses ten blocks and counts one twice.

| Key | What it does |
|-|-|
| Tab, Shift-Tab | Takes the highlighted suggestion, or highlights the next |
| Ctrl-G | Goes to the next sentence that stops a trace |
| Ctrl-Z, Ctrl-R | Undoes, redoes |
| Ctrl-K, Ctrl-Y | Cuts to the end of the line, puts back all that the last run of Ctrl-K presses cut |
| F1, F2, F3 | Shows all keys and sentences, shows the report, changes the zoom |
| F4 | Writes the rest of the walk for the team that the caret is in |
| Ctrl-P | Writes printout.txt, or the file named by `--out`: a page for each team, then every block |
| Ctrl-Q | Saves and quits |

## Maps
A map is a text file that lists each street's points.

    units meters
    street Alder: 0,0 480,0 600,0
    street Birch: 0,100 480,100
    street First: 0,0 0,100
    street Fifth: 480,0 480,100
    area West: 0,0 600,100

A point is two whole numbers, east and north, in `meters` or `feet`. Streets meet only where both list the same point, so any other crossing is a bridge. Areas are optional, and each is a box between two points or an outline of three or more. A block is in an area if the spot halfway along its length is inside or on the edge, so one that runs along a shared border is in both.

## Directions
A heading such as "Team West" begins a team's directions, and the team's area is the one that has its name. A sentence ends with a period or a new line, and F1 shows every kind. A stretch that's marked "just passing through" is walked but not counted. A line that begins with "Note" is printed but not traced.

**Forks.** "Keep left on Park" and "Keep right on Park" are for a fork, such as that of a divided road. The street has to have two or more branches straight ahead, and the walker takes the one that's furthest to their own left or right, however small the angle. In all else they're like a turn, so they may stand alone.

**Remarks.** A sentence may end with one remark in parentheses, just before its closing period or the end of its line. It's printed with the sentence, which is traced, measured and counted as it would be without it. A remark stays on one line and has no parentheses inside it, but may have commas and periods. The editor suggests nothing inside one. Parentheses aren't a remark if the sentence reads on through them, as in "Continue to Third (passing through)" or "Start at Alder and First (facing east)".

**Passing through, in a remark.** A remark mentions passing through if it has those two words in that order, in any case, with only spaces or punctuation between them. It marks its stretch only if it begins with a plain "passing through" or "just passing through", and then ends or has a comma, period, colon, semicolon, "!" or dash, as in "(just passing through, stay on the lit side)". Any other mention stops the trace, even "(watch for trucks passing through)", unless the sentence is marked outside its remark. On a sentence that walks nothing, every mention stops it.

**Directions in the wrong place.** Put directions on a line of their own. The trace stops at a note or a remark if any of its sentences reads as a whole direction on this map, whether or not it could be walked. It stops at a heading if a sentence after a period does, and the team's name then ends at that period. No punctuation before a direction's first word or after its last hides it.

## Finishing a walk
F4 adds sentences below the team's last line, to count each block of its area that all the teams still miss. On a map with no areas, that's every missed block. The sentences go on from where the team's directions end, have no remarks, and mark all else that they walk as just passing through. There's a "Start at" only if the team has none, or once no sentences lead to the blocks that are left. The screen says what was added, and one Ctrl-Z takes it all back.

Where the walker's street turns at a corner and another street goes straight ahead, F4 ends a sentence, and the next names the turn or the heading, as in "Continue to Elm. Turn left on Alder and continue to Birch."

F4 writes nothing, and says why, if the caret is in no team, if the team's trace stops, if the map has areas but none for this team, or if there's no missed block that it can count.

## Limits

### In directions
- **Other wordings, misspellings and notes mark nothing, and get no warning.** A stretch is still counted with "(don't count)" or "(just pasing through)", or with "Note: Just passing through." below it.
- A direction in a note, a heading or a remark is printed unnoticed if it has other words added, as in "Turn around if the gate is shut" or "Continue to Third, then turn left on Third". Volunteers who follow it will leave the traced walk.
- Quotation marks or dashes between such a direction's words hide it too. And only a period begins a new sentence there, so the directions in "It's dark! Turn around" and "Turn around! Be careful" aren't noticed.
- Any line that begins with the word "Team" is a heading, so "Team up in pairs" starts a new team's page.
- Parentheses that complete a longer name are read as part of it. On a map with Park and Park Entrance, "Continue to Park (entrance)" walks to the second.
- A typed "Continue to" follows its street around a corner with no warning, even where another street goes straight ahead.
- Some branches can't be entered at their fork: the middle one of three that are close together, and a close pair that the walker can't be made to face, such as one that leaves to the side at a corner where no walk can start. Enter those from the other end, or rename one.

### In maps
- The walker's heading is that of the last piece of street that's drawn, however short, so a jog of one meter at a corner can swap left and right.
- A slanted street along an area's outer edge can lose blocks to no area. Those are left off the team's page, and only the last page lists them.
- Some likely slips get no warning: a street that ends on another at a point that the other doesn't list, two stretches on top of each other that share no point, and an outline whose corners are out of order.

### In F4
- A block that no sentence can count stays missed.
- A turn is left unspoken if names that run together leave no way to say it, and only then.
- Where the blocks to count are a whole rectangular grid, the walk is at most 5% longer than the shortest possible, unless such names leave no way to say some of its turns. Elsewhere F4 keeps the passing through short, but the walk needn't be the shortest.
- F4 takes the blocks that lie beyond another team's stop as missed, and doesn't say so. Mend every stop first, or those blocks may end up counted twice.

### In the editor and the printout
- While the caret is at the end of a sentence that could still be completed, its stop isn't shown, even after a period or Ctrl-G. "Turn right on Dogwood to River." only gets the suggestion "River Road".
- If another program changes the file before you've typed anything, there's no warning, and Ctrl-P prints the text that was opened.
- Text that can't be saved is only printed on the terminal at exit, so closing the terminal loses it. The editor does warn beforehand that it isn't saved.
- The printout wraps only at spaces, so a long remark with none, as in Chinese, runs past the margin.

## What's proved, and what's only tested
Cutting the map into blocks and reading the text as sentences are only tested. Reading includes finding remarks, mentions of passing through and directions in the wrong place. From there on, these things are proved:

- **The walk.** Blocks join their corners as they're drawn. Left and right are the walker's own. A sentence that can be read takes the way that it names and stops at the first corner that it asks for. It's refused only if no single way fits or leads there. Apart from a "Start at", a walker never jumps. The exact rules are in src/meaning.stet.
- **The trace.** It follows a team's sentences in order, and ends at the first that can't be followed or is found to have two meanings.
- **Remarks.** A remark never sends the walker another way. A direction that's noticed in one stops the trace, and a noticed mention of passing through never leaves its stretch counted.
- **The tally.** A block is missed if no team counts it, once if it's counted one time in all, and otherwise twice. Passing through adds nothing. The screen's totals and the lists of blocks agree with the tally.
- **Distances.** On the printed pages, the distances beside the sentences and a team's two totals are the sums of their blocks' lengths.
- **Completion.** Given where the walker is and what the sentence says so far, the streets offered are just those that can be reached and that fit the letters typed.
- **Saving.** A save succeeds only if it has written the file or found it as it was left. If a change couldn't be saved, the editor has a warning to show.

F4's route isn't proved, but it's checked at every press, and it's proved that the check can't be skipped. The team's trace mustn't stop, and a block may change only from missed to counted once, and only if F4 was to count it. If the check failed, the editor would go back to how it was.

Take all else as only tested. That includes:

- each block's length, name and area, the 6 degrees by which "Head" tells branches apart, and that branches never tie for "Keep"
- that each remark is applied to its sentence, and the rest of the printout, such as the sentences' words and the reason for a stop
- that the tally keeps up with the typing, all drawing, cutting and putting back, and how completion reads and inserts letters
- what's saved and when, and that another program's changes aren't overwritten
- that F4 only adds lines, counts all that it can and names its turns, and its walk's length and its speed

The tests compare the program with two separate models of a walker, one on a grid and one on random winding maps, and F4 with searches that try every sentence or every walk. They also try random punctuation, keys and screen sizes, and failing disks. Indexes and sums are checked only at run time, and nothing proves that the program never panics or hangs.

To run the proofs and the tests, use `stet prove --thorough` and then `stet test --thorough --scripts`.
