# Notes

## Rules that must always hold
1. A button that goes back lists exactly the screens where some presses make it land, however long
   the history: none is missing, and none is made up. For Back and Close, those are the screens that
   can lie directly beneath its own.
2. Replacing a screen never makes it a return destination for its replacement, and finishing a flow
   never makes a removed screen one. Only another visit to it can be one.
3. The warning that a button's named visit can be missing is given just when some presses make it so.
4. A tab bar link is drawn once, however many screens share it.
5. Every screen and dialog is on the whole sheet once: a screen in its journey's row, and a dialog
   beneath a screen that shows it. A journey's sheet has exactly the screens of that row, in the same
   order, and their dialogs, each once and beneath a screen that shows it.
6. No two rows of reachable screens have the same name.
7. Adding screens that can't be reached never changes the rows of those that can, or the numbers and
   spelling of their tabs.
8. Every arrow leaves its own button and ends at the screen that the button leads to. It crosses no
   screen, and never runs along an arrow that goes elsewhere.
9. Every arrow and word is visible against what's behind it, and each kind of arrow has its own color.
10. A mistake in the kit file is reported with its line, and never turns into a wrong sheet. But a
    `journey` line that has run into a button is read as a button, and a heading that has run into a
    setting is read as a name, since both are valid lines.
11. No run replaces an existing file that `-o` names with the ending `.kit`, in any case.

## Other rules

### The kit file
- Lines end with LF or CR LF. Any other line break inside a line, such as a lone CR, is a mistake.
- A comment needs a line of its own. After a heading, `# …` is part of the name.
- An indented line with `->` is a button. Its label may have an arrow too, but one that's followed by
  an action, or in a tab by a view's name, is a mistake.
- A `kit` or `about` line where `->` is followed by an action's word is a mistake, as when
  `about us -> open Help` isn't indented. `→` is always text, and so is `about Browse -> pay -> track`.
- A button's label is a mistake if it's `tabs` and one of the kit's bars, or `look` and one of the
  looks, followed by more words. That holds in a dialog too, and even if no screen uses that bar. A tab
  may have such a label, since a bar has no settings to lose.
- A journey's name is a mistake if it ends with such a setting, after at least one word.
- Names may contain "from". If all the words after `replace` are one name, it's a plain `replace`, and
  so a mistake if that's a dialog's. Otherwise exactly one lowercase `from` has to split them into two
  screens' names.
- One mistake in a kit is reported at a time.

### Going back
- Only routes from the first screen count, so what can't be reached is never a return destination.
- A dialog isn't in the history, so Back never leads to one. A dialog that shows another gives way to
  it, so the second closes to the screen.
- A button that can't act still dismisses its dialog. Staying on a screen that way isn't landing there.
- `leave` and `back to` list their screens in the kit file's order, on the sheet too. Back and Close
  keep the order in which the search finds theirs.
- On the sheet, a button lists just its screens, if it has any. With none, it says "never reached" if
  no presses lead to it, "not in history" if its visit is always missing, and otherwise "nothing
  beneath". `--routes` has "(never reached)" for the first.

### Rows
- A screen that several journeys lead to joins the one whose first screen, tab or `journey` line is
  the fewest screens away. If two are equally near, it joins the one whose first screen, tab's screen
  or `journey` line comes first in the kit file.
- For rows, `restart` and `replace … from` count as a `replace` on each screen where they can act, and
  not on FIRST. In a shared dialog, the latter leads on from just the owners that can have FIRST in
  their history. One that can never act is still drawn, but makes nothing reachable.
- Rows are in the order of their first screens in the kit file. Those that share a name are then
  joined in that order. Each part keeps its own order, and the whole has the place and spelling of the
  first. The heading and the captions count joined rows.
- What can't be reached goes in a last row, "Not reachable". That isn't a journey, and is never joined
  to another row, even to a journey of that name. A tab that only such screens have begins no row.
- A shared dialog is drawn once, beneath its first owner on that sheet, after rows are joined. The
  others have arrows to it.

### The sheet
- All tab bars are merged into one, where a link is a label, in any case, and its screen. Links are
  numbered and spelled as they first appear on reachable screens, in the kit file's order. Those that
  only unreachable screens have follow, in the same way. A bar that no screen uses isn't drawn.
- `leave` and `back to` are drawn as Back is. `replace … from` is drawn as `replace` is, and also says
  "ends FIRST".
- Arrows of one kind to one screen may merge.
- The legend has just the kinds of arrow that are drawn. A button with no arrow keeps its color.
- The whole sheet is at least 900 pixels wide. A journey's is as wide as its row, tab bar, legend or
  heading needs, and its heading wraps as on the whole sheet.
- A name is never cut off. On a Back button, the rest of a wrapped name is indented.
- In a row's name, a word of up to 20 letters stays whole: all of that sheet's rows move right, and the
  type keeps its size. Accents, digits and punctuation don't count toward the 20. Something with more
  digits and signs than letters is no word, and may be broken.
- What no-break spaces join wraps at those spaces if it's too wide for a line. One that's typed beside
  an ordinary space joins nothing. The sheet, the routes, the warnings and the errors have plain spaces
  in their place, and `--journey` takes plain ones.

### One journey
- Its heading has the kit's name and description, and counts what's drawn.
- A button whose screen isn't drawn says "to SCREEN", before any "ends FIRST". A tab whose screen isn't
  drawn has no arrow and no more words. If the journey's screens have no tabs, there's no tab bar.
- `--routes --journey` lists the return routes of every dialog that the journey's screens show, even
  one that plain `--routes` lists under another journey.
- A mistake in the kit is reported before an unknown journey. Warnings cover the whole kit, and are
  printed before that error too.

### Warnings
- A replaced screen can still lie beneath its replacement if, say, Log in opens Sign up, which is
  replaced by Log in, which is replaced by Home. So can one that has both `open Home` and
  `replace Home`. No kit is refused for it, and a screen that replaces itself gets no warning.
- That warning is given at the replacement's Back, or else at a `leave` that removes just that screen.
  It covers every screen that some press of a `replace … from` can remove, and so none if it can never
  act. It's given once for each screen and replacement. Its presses are the shortest way back, which
  needn't use that button.
- A `leave` has nowhere to go if it never lands, though its visit can be in the history. Each such
  button gets that warning. If its visit is always missing, it only gets the warning about that.
- A warning shows a flow of more than 10,000 presses as "…" and its last press. No other directions
  are shortened.

### Saving
- For `-o`, a link is a kit if its own name or its file's ends in `.kit`. A folder or a named pipe
  never is.
