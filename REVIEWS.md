# Reviews

## 2027-01-08, at 98f691e
Tried, all on the built program:
- About 100 odd remarks, notes and headings, with `--print`.
- F4 on over 1,200 random maps with awkward names, then a remark on every sentence that it wrote. No trace stopped, nothing was counted twice, and no total changed.
- F4 on cities of up to 50,000 blocks, with dead ends and divided roads. An area of about 2,000 blocks took 1.5 s at most, and a whole city 8 s.
- 400 editor sessions of random keys, pastes and resizes. None crashed or hung.
- Directions behind a link, in a missing folder and cut short while open, a closed terminal, and the printout piped back in.

### Bugs
Each input is for the sample map, below the lines `Team West` and `Start at Alder and First facing east.`

**1. A direction isn't noticed after a period that's inside quotation marks, so the wrong blocks are counted.**

    Note: Greet people with "Good evening." Continue to Third.
    Turn left on First and continue to Birch.

- Right: the trace stops at the note, and all 29 blocks are missed. Rule 8 covers a whole direction that follows a period, and README.md says "any of its sentences". The program does stop if the period is outside the quotation marks.
- Seen: no warning. The page sends the volunteers to Third, and reports First from Alder to Birch as counted once.
- The same happens with curly quotation marks, after a period in a heading, and in a remark. `Continue to Third (Say "Good evening." Turn around).` and then `Continue to Fifth.` counts 480 m, half of it beyond where the volunteers turn back.
- `Note - Continue to Third.` in place of the note above gives the same wrong count, though the direction begins the note. `Note: "Continue to Third."` isn't noticed either.

**2. A stretch whose remark marks it as passing through can be reported as counted.**

    Continue to Third (Already counted? Passing through).

- Right: "Counting 0 m, passing through 240 m." and 29 missed, by rule 2 and by NOTES.md on a clause of its own. That's what it gives with "!" in place of "?". A stop would at least be safe.
- Seen: "Counting 240 m" and 2 blocks counted once, with no warning. The volunteers are told not to count them, so nobody does.
- The same for `(just passing-through)`, `("passing through")` and `(dark / passing through)`.

**3. Advice with an abbreviation in it can stop a stretch from being counted.**

    Continue to Third (watch for trucks, buses, etc. passing through).

- Right: "Counting 240 m" and 27 missed, by rule 14. NOTES.md calls "(watch for trucks passing through)" advice, and this does count without the period of "etc.".
- Seen: "Counting 0 m, passing through 240 m." and 29 missed, with no stop. F4 then writes "Turn around and continue to First.", so the volunteers count both blocks twice while the report says once.
- The same for `(watch for trucks from Elm Ave. passing through)`.

### For the owner to decide
These follow NOTES.md or README.md, or neither rules them out, but each could hurt a user.
- **Other words for passing through count without a warning:** `(only passing through)`, `(we're passing through)`, `(don't count)` and the misspelled `(just pasing through)`. So does a stretch with `Note: Just passing through.` on the next line.
- **The mark on a plain turn is printed and ignored.** `Turn left on First (just passing through).` and then `Continue to Cedar.` counts 200 m that the volunteers would take as not theirs. With a comma in place of the parentheses, the trace stops.
- **Some plain advice does change the count.** `(count everyone: sleeping, sitting, passing through)` counts nothing, and `(Passing through the tunnel, use a light)` stops the trace. On a map with Park and Park Entrance, `Continue to Park (entrance).` walks to the second.
- **A direction with anything added is printed and not traced,** so the next sentence is traced from the wrong place. Examples are `(It's dark. Turn around!)`, `(Turn left on Third and continue to Birch, both sides)` and `Note: Continue to Third, then turn left on Third.` The same goes for one after "!", as rule 8 says.
- **Any line that begins with "Team" is a heading.** `Team up in pairs from here.` ends West's page, and what follows goes on the page of a team of that name. If a "Start at" comes next, nothing stops.
- **Text that can't be saved is lost if the terminal is closed,** since it's only printed there. The editor does show its warning beforehand.
- **Ctrl-P can print old directions.** If another program changes the file before anything is typed, the editor gives no warning and prints the text that it opened.
