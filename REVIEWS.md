# Reviews

## 2027-01-08, at 98f691e
Tried, all on the built program:
- About 100 odd remarks, notes and headings, with `--print`.
- F4 on over 1,200 random maps with awkward names, then a remark on every sentence that it wrote. No trace stopped, nothing was counted twice, and no total changed.
- F4 on cities of up to 50,000 blocks, with dead ends and divided roads. An area of about 2,000 blocks took 1.5 s at most, and a whole city 8 s.
- 400 editor sessions of random keys, pastes and resizes. None crashed or hung.
- Directions behind a link, in a missing folder and cut short while open, a closed terminal, and the printout piped back in.

### Bugs
Each input is for the sample map, below the lines `Team West` and `Start at Alder and First facing east.`

**1. A direction isn't noticed after a period that's inside quotation marks, so the wrong blocks are counted.**

    Note: Greet people with "Good evening." Continue to Third.
    Turn left on First and continue to Birch.

- Right: the trace stops at the note, and all 29 blocks are missed. Rule 8 covers a whole direction that follows a period, and README.md says "any of its sentences". The program does stop if the period is outside the quotation marks.
- Seen: no warning. The page sends the volunteers to Third, and reports First from Alder to Birch as counted once.
- The same happens with curly quotation marks, after a period in a heading, and in a remark. `Continue to Third (Say "Good evening." Turn around).` and then `Continue to Fifth.` counts 480 m, half of it beyond where the volunteers turn back.
- `Note - Continue to Third.` in place of the note above gives the same wrong count, though the direction begins the note. `Note: "Continue to Third."` isn't noticed either.

**2. A stretch whose remark marks it as passing through can be reported as counted.**

    Continue to Third (Already counted? Passing through).

- Right: "Counting 0 m, passing through 240 m." and 29 missed, by rule 2 and by NOTES.md on a clause of its own. That's what it gives with "!" in place of "?". A stop would at least be safe.
- Seen: "Counting 240 m" and 2 blocks counted once, with no warning. The volunteers are told not to count them, so nobody does.
- The same for `(just passing-through)`, `("passing through")` and `(dark / passing through)`.

**3. Advice with an abbreviation in it can stop a stretch from being counted.**

    Continue to Third (watch for trucks, buses, etc. passing through).

- Right: "Counting 240 m" and 27 missed, by rule 14. NOTES.md calls "(watch for trucks passing through)" advice, and this does count without the period of "etc.".
- Seen: "Counting 0 m, passing through 240 m." and 29 missed, with no stop. F4 then writes "Turn around and continue to First.", so the volunteers count both blocks twice while the report says once.
- The same for `(watch for trucks from Elm Ave. passing through)`.

### For the owner to decide
These follow NOTES.md or README.md, or neither rules them out, but each could hurt a user.
- **Other words for passing through count without a warning:** `(only passing through)`, `(we're passing through)`, `(don't count)` and the misspelled `(just pasing through)`. So does a stretch with `Note: Just passing through.` on the next line.
- **The mark on a plain turn is printed and ignored.** `Turn left on First (just passing through).` and then `Continue to Cedar.` counts 200 m that the volunteers would take as not theirs. With a comma in place of the parentheses, the trace stops.
- **Some plain advice does change the count.** `(count everyone: sleeping, sitting, passing through)` counts nothing, and `(Passing through the tunnel, use a light)` stops the trace. On a map with Park and Park Entrance, `Continue to Park (entrance).` walks to the second.
- **A direction with anything added is printed and not traced,** so the next sentence is traced from the wrong place. Examples are `(It's dark. Turn around!)`, `(Turn left on Third and continue to Birch, both sides)` and `Note: Continue to Third, then turn left on Third.` The same goes for one after "!", as rule 8 says.
- **Any line that begins with "Team" is a heading.** `Team up in pairs from here.` ends West's page, and what follows goes on the page of a team of that name. If a "Start at" comes next, nothing stops.
- **Text that can't be saved is lost if the terminal is closed,** since it's only printed there. The editor does show its warning beforehand.
- **Ctrl-P can print old directions.** If another program changes the file before anything is typed, the editor gives no warning and prints the text that it opened.

## 2027-01-08, at aa94f7f
This one looked at the editing keys, the screen and the map file. The code is the same as in the review above. Tried, all on the built program:
- About 2,800 random maps with loops, bends and tangled outlines, against a separate calculation of each block's length and area. The one difference was rounding: a block 0.7503 of a unit from an edge was taken as on it.
- Cutting, undoing and redoing, F4 twice, and pastes of up to 5 MB, which were saved whole.
- F4 and then typing, on maps of 3,000 to 45,000 blocks with only T junctions, a new name on every block, or one name on most. F4 took under a second, and a key about 20 ms at most.
- Directions with CR LF, in Latin-1, in a pipe and with a hard link.

No bug below changes a count or a distance.

### Bugs
Each is on the sample map, in a terminal of 80 by 24.

**1. Cutting a whole line and putting it back loses the line.** Open this, put the caret at the start of the third line, and press Ctrl-K, Ctrl-K, Ctrl-Y.

    Team West
    Start at Alder and First facing east.
    Note: Ask at the shelter for Maria.
    Note: Gate code 4412.

- Right: the text is as it was. F1 says "cut to the end of the line, put it back", and these are the only keys that it gives for moving text. In other editors with these keys, cuts in a row are put back together. Rule 7 says that nothing typed is lost without a word.
- Seen: only the line break comes back. The note about Maria is gone, with no message, and the file is saved without it. Four presses of Ctrl-K and then Ctrl-Y lose both notes. Ctrl-Z brings them back, but only until the editor is closed.

**2. F4's lines never end with CR LF, and any change takes it from all the other lines.** Save the first two lines above with CR LF, add `Continue to Third.` in the same way, open the file, and press F4 and Ctrl-Q.

- Right: by NOTES.md, "The new lines end with CR LF if the line that they follow does", and by rule 12 F4 only adds lines.
- Seen: every line of the saved file ends with a bare LF, the old ones too. Typing has the same effect. If that's wanted, it's NOTES.md that is wrong.

**3. F2 splits every distance from its unit.** Open examples/riverside.txt and press F2.

- Right: "240 m" stands beside its sentence, as in the printout.
- Seen: "240" ends the row, and "m" is alone at the left of the next.

### For the owner to decide
These follow NOTES.md or README.md, or neither rules them out, but each could hurt a user.
- **F4 can leave out a turn that the volunteers need to be told.** On the map below, after `Start at Alder and First facing east.`, it writes just `Continue to Birch.` That means turning left with Alder. Volunteers who go straight on are on Elm, which also comes to Birch, and the next sentence doesn't fit there. A typed sentence is traced the same way.

      street Alder: 0,0 100,0 100,100
      street First: 0,0 0,100
      street Elm: 100,0 200,0 200,100
      street Birch: 0,100 100,100 200,100

- **A jog of one meter at a corner can swap left and right,** since the heading is that of the last piece drawn, however short. On the map below, `Start at Alder and First facing east. Continue to Second. Turn left on Second to the end.` counts the southeast block, which is on the volunteers' right. Without the point `100,1` it counts the northwest one.

      street Alder: 0,0 100,1 100,0 200,0
      street First: 0,0 0,100
      street Second: 160,-100 100,0 40,100

- **A slanted street along an area's outer edge can lose blocks to no area.** With `street Shore: 0,0 100,33 200,67 300,100`, a cross street at each point, and `area A: 0,0 300,100 0,100`, Shore's first block is out and the other two are in. It's left off the team's list of missed blocks, and only the last page has it.
- **Likely slips in a map get no warning.** A street that ends on another, at a point that the other doesn't list, is a dead end. `Alder: 0,0 240,0` and `Alder: 100,0 200,0` are two blocks on top of each other, if each meets some street. `area West: 0,0 240,0 0,300 240,300`, with its corners out of order, has 7 of the box's 17 blocks.
- **A finished sentence with a shortened name hides its stop while the caret is at its end.** After `Turn left on First to Dogwood.`, take `Turn right on Dogwood to River.` "River Road" is offered, but there's no reason and no "1 team stopped". Ctrl-G goes to just that place, and so does opening the file if it's the first team's last sentence.
- **F4 takes over the blocks of a team whose trace has stopped.** Remove the sample's areas, misspell "First" in West's second sentence, and press F4 in East. It adds 22 blocks, and its summary doesn't mention West. Once the name is mended, 13 blocks are counted twice.
- **A remark with no spaces isn't wrapped.** One of 70 Chinese characters is printed as a row of over 150 columns, with the distance at its end.
