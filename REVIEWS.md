# Reviews

The owner has since had points 1, 8, 12 and 13 fixed, and the last two slips of point 3. The other
points stay as they are.

## 2027-01-07, after `--journey` (6f19e9f)

**No bug found.**

### What I tried
- 4,000 random kits with every action, shared dialogs, several tab bars, joined rows and drafts,
  against a separate model that keeps whole histories. All routes agreed, and the presses in 5,530
  warnings did what they say. Without `--journey`, sheets, routes and warnings were byte for byte
  those of the program before the ticket.
- Those kits' whole sheets and their 7,701 journeys' sheets, read back: screens and their order,
  dialogs, tabs, "to" and "ends", counts, the legend, and each arrow's ends, crossings and overlaps.
  I looked at five other journeys' sheets in Chromium.
- The sample kit cut at every byte, given twice, with CR LF, and with 3,000 sets of lost, repeated,
  joined or unindented lines. Nothing panicked.
- Names with markup, emoji, other scripts, a leading dash or 100,000 letters, and a journey called
  "Not reachable".
- `--out` as the kit, a link to it, a missing folder, and an existing file with an unknown journey.
  A sheet piped back in is refused.
- Flows of 10,000 and 10,001 presses. Just the second is shortened.
- 300 screens that can all lie beneath each other: 1 s for a sheet, 4 to 5 s with a button that
  finishes a flow on each, and 15 s with three on each and 20 more shared dialogs.

I couldn't try wide scripts, such as Tamil, in a viewer, for lack of fonts.

### For the owner to decide
Each of these follows README.md or NOTES.md, or is left open by them, but could hurt a user.

1. **Close on Thanks can lead to Payment, with no warning.** Home opens Address, which opens Payment.
   Payment has `Edit -> open Address` and `Pay -> replace Thanks from Address`. The routes say
   `Thanks: Close -> Home | Payment`, which is true after an edit. Should the warning cover the
   flow's other screens, and not just FIRST?
2. **Nor is there one if the way back starts on a later screen.** Log in opens Sign up, which is
   replaced by Log in, which is replaced by Home. Home has no Back, and opens More, which has
   `Exit -> leave Home`. Exit lists Log in, with no warning.
3. **Three slips give a wrong sheet with no warning,** since each is also a valid line:
   - `#Skip -> open C`, commented out without a space, is a live button, and adds to C's Back.
   - `about us -> open Help`, as a screen's last button but not indented, becomes the description
     of a kit that has none. The button is lost, and so is Help's way back to that screen.
   - `journey Checkout tabs Main`, with a lost line break, names a journey and loses the tab bar.
     README.md only gives the case where `journey` runs into a button.
4. **A shared dialog can make a journey's sheet tall again.** With 60 screens that show Offline, a
   journey of three is 1,512 pixels tall, since Close lists all 60. It's 630 without that button.
   Should Close list just the owners that are drawn? This goes with the open question in NOTES.md.
5. **A journey's legend can leave a button's color unexplained.** If its only `restart` leads out of
   the journey, the button is red, but "Starts afresh" isn't in the legend.
6. **A name pasted from the kit can be refused.** If `journey Step 1` has a no-break space, the same
   text in `--journey` gets "there is no journey called 'Step 1'. The kit's journeys are: 'Step 1'".
   Two spaces are refused too. The sheet has one plain space there.
7. **"In any case" doesn't cover the Turkish i.** `journey Giriş` and `journey GİRİŞ` make two rows,
   and `--journey iletişim` doesn't find İletişim.
8. **A kit that's changed in a pipe can be overwritten.** `sed s/Fernweh/X/ my.kit | screenflow - -o
   my.kit` saves the sheet over the kit. Only an exact copy is recognized.

## 2027-01-08, a second look at the same code (3096230)

**No bug found.**

### What I tried
- Which row a screen joins, in 3,000 random kits of 8 to 60 screens, against a separate model. The
  nearest journey, ties, side branches, and the rows' names, order and joining all agreed.
- Those kits with one thing changed. Drafts put anywhere in the file changed no journey's routes, and
  shuffled headings changed no button's destinations. With screens and dialogs called `back`, `from`,
  `back to`, `#` and the like, just the names changed in the routes and warnings.
- 300 sheets in eight scripts, with emoji and symbols, parsed as XML and measured in Chromium. Of
  33,902 lines of text, 6 overflowed, by 7 pixels at most. All six had a made-up word of wide Arabic
  letters. The sample kit fits in DejaVu Sans too, which is wider than Arial.
- Repeated and empty options, file names that aren't UTF-8, UTF-16 kits, named pipes, full and closed
  outputs, and 30 runs saving to one file at once. A save that fails halfway keeps the old sheet.
- Other shapes of 300 screens: a menu with 15 submenus, 300 tabs, and a chain of 300 `replace … from`
  that each need the one before. The slowest took 10 s and 272 MB.

### For the owner to decide
These are new, and the eight above are still open. None breaks a rule in README.md or NOTES.md.

9. **A button whose label begins with `# ` is lost.** `# general -> open Channel`,
   `# of guests -> show Guests` and a keypad's `# -> open Keypad` are comments. If something else leads
   there too, there's no warning, and Channel's Back lacks that screen. Should an indented comment that
   reads as a button get a warning?
10. **Commenting out just a heading gives its buttons to the screen above.** After Cart's lines,
    `# screen Old` and an indented `Ask -> open Help` add Cart to Help's Back, with no warning.
11. **Hebrew and Arabic are set in left-to-right lines.** A plain phrase looks right. But the `?` of
    `למחוק?` is drawn on the right, where the word begins, and in `שלם עם PayPal`, a Hebrew reader
    meets PayPal first. README.md only says that other scripts may overflow.
12. **Wrapping can split a price or a common word.** A no-break space becomes a plain one, so a button
    `Confirm and pay 10 000 €` that's typed with them reads "Confirm and pay 10", and then "000 €". A
    row called Recommendations reads "Recommendation", and then "s".
13. **A draft can renumber and respell a journey's tabs.** Home has the tabs Shop and Bag. Put an
    unreachable screen above it, with an old bar of Sale and BAG. Home's own sheet then shows "2 BAG,
    3 Shop", and not "1 Shop, 2 Bag". Should reachable screens' links come first?
14. **A Back or plain `leave` that only sometimes does nothing gets no warning.** If Bag is both opened
    from Home and a tab's screen, its Back just says "to Home" on the sheet. Only `--routes` shows the
    rest. A named visit that's only sometimes missing does get a warning.
15. **A repeated option drops the first without a word.** `--journey Booking --journey Account` gives
    just Account, and exits with 0.
