# Notes

## Rules that must always hold
1. A button that goes back lists exactly the screens where some presses make it land, however long
   the history: none is missing, and none is made up. For Back and Close, those are the screens that
   can lie directly beneath its own.
2. Replacing a screen never makes it a return destination for its replacement, and finishing a flow
   never makes a removed screen one. Only another visit to it can be one.
3. The warning that a button's named visit can be missing is given just when some presses make it so.
4. A tab bar link is drawn once, however many screens share it.
5. Every screen and dialog is on the whole sheet once: a screen in its journey's row, and a dialog
   beneath a screen that shows it. A journey's sheet has exactly the screens of that row, in the same
   order, and their dialogs, each once and beneath a screen that shows it.
6. No two rows of reachable screens have the same name.
7. Adding screens that can't be reached never changes the rows of those that can, or the numbers and
   spelling of their tabs.
8. Every arrow leaves its own button and ends at the screen that the button leads to. It crosses no
   screen, and never runs along an arrow that goes elsewhere.
9. Every arrow and word is visible against what's behind it, and each kind of arrow has its own color.
10. A mistake in the kit file is reported with its line, and never turns into a wrong sheet. But a
    `journey` line that has run into a button is read as a button, and a heading that has run into a
    setting is read as a name, since both are valid lines.
11. No run replaces an existing file that `-o` names with the ending `.kit`, in any case.

## Other rules
- "Replaced" means that visit. If Log in opens Sign up, which is replaced by Log in, which is replaced
  by Home, the first Log in still lies beneath Home, and Home's Back lists it. The same goes for a
  screen that has both `open Home` and `replace Home`. The command warns and names the buttons that
  get there, unless a screen replaces itself. No kit is refused for it.
- That warning is given at the replacement's Back, or else at a `leave` that removes just that screen.
  It covers every screen that some press of a `replace … from` can remove, and is given once for each
  screen and replacement. Its presses are the shortest way back, which needn't use that button.
- A warning shows a flow of more than 10,000 presses as "…" and its last press. No other directions
  are shortened.
- A dialog isn't in the history, so Back never leads to one. Any of its buttons dismisses it, and
  then acts on its owner, except that plain `back` and `close` only dismiss it.
- Close is the same as Back: both go back one step.
- A tab or a `restart` starts a new history, with nothing beneath. Only a tab begins a row.
- A button that can't act still dismisses its dialog. Staying on a screen that way isn't landing there.
- `leave` and `back to` list their screens in the kit file's order, on the sheet too. Back and Close
  keep the order in which the search finds theirs.
- For rows, `replace … from` leads on from the screen where it's pressed, and not from FIRST. In a
  shared dialog, it leads on from just the owners that can have FIRST in their history.
- A `leave` has nowhere to go if it never lands, though its visit can be in the history. Each such
  button gets that warning. If its visit is always missing, it only gets the warning about that.
- A `replace … from` that can never act replaces nothing, so there's no warning that FIRST is still
  beneath its screen.
- If all the words after `replace` are a dialog's name, that's a mistake, even if a `from` would split
  them into two screens' names.
- A dialog that shows another dialog gives way to it, so the second closes to the screen.
- A shared dialog is drawn once, beneath its first owner on the sheet, after rows are joined. The
  others have arrows to it, and its Close lists them all.
- A screen that several journeys lead to joins the one whose first screen, tab or `journey` line is
  the fewest screens away. If two are equally near, it joins the one whose first screen, tab's screen
  or `journey` line comes first in the kit file.
- Rows are in the order of their first screens in the kit file.
- A row with no `journey` line is named after its first screen.
- Rows are worked out first, and then those that share a name are joined, in the order of their first
  screens in the kit file. Each part keeps its own order, and the whole has the place and spelling of
  the first. The heading and the captions count joined rows.
- The row of what can't be reached is never joined to another, even to a journey called "Not
  reachable".
- Only routes from the first screen count. What can't be reached goes in a last row, "Not reachable",
  and is never a return destination. Its Back or Close says "never reached" on the sheet, and
  "(never reached)" in `--routes`. A reachable screen with nowhere to go says "nothing beneath".
- A Back button on a screen that's only sometimes first in the history lists just its screens on the
  sheet. `--routes` adds "(nothing beneath)".
- All tab bars are merged into one on the sheet, where a link is a label, in any case, and its
  screen. Links are numbered and spelled as they first appear on reachable screens, in the kit file's
  order. Those that only drafts have follow, in the same way. Each screen shows the numbers of its own
  tabs. A bar that no screen uses isn't drawn.
- `--routes --journey` lists the return routes of every dialog that the journey's screens show, even
  one that plain `--routes` lists under another journey.
- On a journey's sheet, a shared dialog is beneath its first owner in that journey.
- There, a button that goes back still lists all its destinations, and has arrows to those that are
  drawn. A tab whose screen isn't drawn has no arrow and no more words. A `replace … from` whose
  screen isn't drawn says "to SCREEN", and then "ends FIRST".
- The legend has just the kinds of arrow that are drawn. A button with no arrow keeps its color.
- The whole sheet is at least 900 pixels wide. A journey's is as wide as its row, tab bar, legend or
  heading needs, and its heading wraps as on the whole sheet.
- The kit's warnings are printed even if `--journey` names no journey, before that error.
- Arrows of one kind to one screen may merge.
- Long names wrap, and are never cut off. On a Back button, the rest of a wrapped name is indented.
- To keep a word of a row's name whole, all of that sheet's rows move right, and the type keeps its
  size. Accents, digits and punctuation don't count toward the 20 letters. Something with more digits
  and signs than letters is no word, and may be broken.
- What no-break spaces join wraps at those spaces if it's too wide for a line. One that's typed beside
  an ordinary space joins nothing. The sheet, the warnings and the errors have plain spaces in their
  place, and `--journey` takes plain ones.
- Lines end with LF or CR LF. Any other line break inside a line, such as a lone CR, is a mistake.
- An indented line with `->` is a button. Its label may have an arrow too, but one that's followed by
  an action, or in a tab by a view's name, is a mistake.
- A label that's a `tabs` or `look` setting and then more words is a mistake in a dialog too, and even
  if no screen uses that bar. A tab may have such a label, since a bar has no settings to lose.
- A comment needs a line of its own. After a heading, `# …` is part of the name.
- A kit has a few hundred screens at most, so the search is fast enough. A larger one isn't refused.
- One mistake in a kit is reported at a time, and then nothing is written.
- `--out` refuses to overwrite the kit file. A piped kit has no name, so it refuses an exact copy too.
- A link is a kit if its own name or its file's ends in `.kit`. A folder or a named pipe never is.
