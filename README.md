# cover

A terminal editor for the walking directions of an overnight homeless count. It traces each sentence on a street map as you type, completes only streets that can be reached, and shows which blocks are counted once, missed or counted twice across all teams.

    stet build
    cp examples/riverside.txt tmp/walks.txt
    tmp/main examples/riverside.map tmp/walks.txt            # edit
    tmp/main examples/riverside.map tmp/walks.txt --print    # print, with no editor

The sample misses ten blocks and counts one twice, for you to mend. To start afresh, name a file that doesn't exist yet. The file is saved as you type.

| Key | What it does |
|-|-|
| Tab, Shift-Tab | Takes the highlighted suggestion, or highlights the next |
| Ctrl-G | Goes to the next sentence that stops a trace |
| Ctrl-Z, Ctrl-R | Undoes, redoes |
| F1, F2, F3 | Shows all keys and sentences, shows the report, changes the zoom |
| Ctrl-P | Writes printout.txt, or the file named by `--out`: a page for each team, then every block |
| Ctrl-Q | Saves and quits |

## Directions
A sentence ends with a period or a new line. A team's area is the one that has its name.

    Team West
    Start at Alder and First facing south.
    Turn left on Alder and continue to Fifth.
    Continue to the end.
    Turn around and continue to Fifth, just passing through.
    Head north on Fifth to Birch.
    Note: Look under the bridge.

## Maps
A point is two whole numbers, east and north, in `meters` or `feet`. Streets meet only where both list the same point, so any other crossing is a bridge. Areas are optional, and each is a box between two points or an outline of three or more.

    units meters
    street Alder: 0,0 480,0 600,0
    street Birch: 0,100 480,100
    street First: 0,0 0,100
    street Fifth: 480,0 480,100
    area West: 0,0 600,100

## What's proved, and what's tested
Proved, for every call that returns:
- Given the traced walks, a block is tallied as missed, once or twice just when all teams together count it no times, one time or more. Passing through adds nothing, and a block that nobody counts is always missed.
- Left is a quarter turn counterclockwise from the walker's heading and right is one clockwise, and turning around swaps them. A turn is accepted just when the street leaves that corner in one way on that side. A walk goes from each block to an exit of its far corner, on one street, and ends with the last block's heading.
- A team's trace follows its sentences in order, and ends at the first that can't be followed.

Only tested:
- Reading maps and sentences, including the words that mark passing through, the corner at which a walk ends, distances, and the printout. These are also compared with a separate model of a walker on a grid.
- That a street is completed just when it can be reached.
- Which blocks are in an area, the screen, and that it keeps up with the text.
- Saving, including after a signal, on a full disk and with two editors on one file.
