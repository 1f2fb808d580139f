// The page that F1 shows.

pub const text = """
  Sentences end with a period or a new line.
    Team West                          begins the directions for the area West
    Start at Alder and First facing north.
    Turn left on Alder and continue to Fifth.
    Turn right on Birch.
    Continue to Third.                 or "to the end", or "to the fork"
    Continue on Broadway to Cedar.     where a street changes its name
    Keep left on Park to Ninth.        or "Keep right on Park", at a fork
    Head southwest on Cedar to First.  for a hairpin, or one of two branches
    Turn around and continue to Fifth, just passing through.
    Continue to Third (look under the bridge).   a remark, only printed
    Note: Wrap up warm.                a line that's printed and not traced
  A direction in a remark, a note or a heading stops the trace.

  Keys
    Tab                take the highlighted suggestion
    Shift-Tab, Ctrl-N  highlight the next one
    F4                 finish this team's walk, to count its missed blocks
    Arrows, Home, End, Page Up, Page Down, Ctrl-Home, Ctrl-End move the caret
    Ctrl-G             go to the next sentence that stops a trace
    Ctrl-Z, Ctrl-R     undo, redo
    Ctrl-K, Ctrl-Y     cut to the end of the line, put it back
    F2                 read the printout, which lists every block
    F3                 show the team's area, the walker up close, or all streets
    Ctrl-P             write the printout to a file
    Ctrl-S             save now (it also saves as you type, and when you quit)
    Ctrl-Q             quit

  The map
    Thin lines show what all the teams' directions cover. Heavy lines are this
    team's walk up to the caret, and the arrow is the walker.
  """
