# Reviews

## 2027-01-08, of 3c5c712

I drove the built page in headless Chromium, with a software GPU, at 960 by 560 unless it says
otherwise. I found two bugs. The first is rare, and the second is small.

**Tried, and found right:**

- The five soaks in README.md, and their half points. Eight soaks in a row on each of six other
  slides, from water to the strongest brine and back. Mounting slides 1 to 3,000.
- The proved rules, through 120 random uses of the tools, with pauses, zooms and soaks among them. The
  ledger added up each time that I looked, and nothing was stained until the needle or the flame came.
- Some 30 odd files: cut short, two joined together, UTF-16, stray quotes, binary junk, and slide
  numbers up to 2^63. Six files of 500 rows took under a second each. Cancelling the chooser.
- A double click, a double tap and a held Enter on Delete, and Clear all pressed twice. Storage that's
  blocked, and storage that's full with one tab open. The panel at nine sizes, by mouse and by touch.

I had no real GPU or touch screen.

### Bugs

**1. After one failed save, a tab can stop saving even when there's room again, and its later rows are
lost.** Files A and B are those in TICKET.md.

1. Open Results in two tabs, and add A in the first.
2. Fill the site's storage (`set_storage_full(true)` in a test), and add B in the first tab. The page
   says that it couldn't save. Dismiss that, and free the storage.
3. In the second tab, add a file with the row `77,water,0,67,0,0,0,`. It's saved.
4. In the first tab, add a file with the row `88,water,0,67,0,0,0,`. Then reload it.

The first tab should show row 77, and row 88 should outlast the reload, or else the page should say
that it wasn't saved. README.md says that tabs share their rows, and that rows outlast a reload where
the browser allows, as it now does.

Instead the first tab never shows row 77. It says "Added 1 row" for row 88 and for a further file, with
no new warning, and saves neither. After the reload there are only A's rows and row 77. Without step 3,
every row is saved, even B's. I saw this both in Chromium and in a page test.

**2. The panel's Wall figure is 0.1 bar too low for some cells.** On the first slide, choose Look before
the lesson drips, and point at cell 27, near (62, 45). Its wall's pressure is 8.152 bar, so it should
read 8.2, since README.md says that figures are rounded only to be shown. It reads "Wall 8.1 bar". Cells
15 and 48 are at 6.351 bar, and get 6.3. Cells 46 and 62 are at 6.256, and get 6.2. That's 5 of the 67.

### For the owner to decide

I saw each of these. Each may be intended, but could cost a student some work.

- **A scratch goes on under the panel.** On the first slide, choose Needle, press Zoom in twice, and drag
  from pixel (620, 280), on the slide, to (900, 280), on the panel. Cell 35 breaks, though it's out of
  sight. At the most zoom, one drag over the panel broke three more cells.
- **A slow pinch ends a soak, and nothing says so.** The pipette is still lit after Soak is pressed. So
  if the second finger lands 0.45 seconds after the first, the soak stops, with no row and no message.
  README.md names the limit of 0.3 seconds, but not this cost of it.
- **Ditto marks in a file's last column lose a row.** Of three rows that end in `,32.8`, `,"` and `,"`,
  two are added, and nothing is refused. That's correct CSV, since the two marks quote the third row.
  But README.md says that the last field may say anything. It takes a file that was edited by hand.
- **Download can give a file that Add file refuses.** With 501 rows in the table it gives one, with no
  warning. A teacher who pools that many, downloads them and clears the table has to split the file by
  hand to get them back.
- **Two tabs that save at the same moment lose one change,** as README.md warns. With two deletes timed
  to the millisecond, one was lost in each of ten tries.
- **With no WebGPU, Soak can still be pressed.** It says "Dripping 0.60 mol/L brine.", though nothing
  runs. The page does also say that it needs WebGPU.
- **The Dismiss button on the notice of a failed save is dark on dark,** and can hardly be read.

## 2027-01-08, a second review, of 149f043

The code hasn't changed since the review above, so I looked where that one didn't, and didn't try its
two bugs again. I drove the built page in headless Chromium, and ran the same simulation from a
command for the long searches. I found one more bug, which is small.

**Tried, and found right:**

- The half points, the table and the number of points on the graph, for 120 random files, against an
  exact model. Some 30 more odd files, for the line that's named, and one with a million empty rows.
- 140 soaks on slides 81 to 108, of which the slowest took 127 seconds. A soak after a ten-minute
  flood. The lesson on slides 1 to 40. Two minutes of dripping at eight awkward places on each of 16
  slides, where the worst cell was 6.8% off.
- A crash of the GPU's process, and a frozen tab, during a soak. Each went on to the right row.
- Going Back to the page after another tab had saved. The keys 1 to 6 once the focus is lost. Enter
  held on Soak and on Clear all. Memory, which stayed level over 150 fresh slides and a whole lesson.

I had no real GPU or touch screen either.

### Bugs

**3. A double click that closes a dialog also uses the tool on the slide behind it. That ends a soak,
with no row and no message, or breaks a cell.**

1. In a window of 1536 by 730, choose Sugar, set 0.40 mol/L, and press Soak.
2. Open Results, as you would to add a file meanwhile.
3. Double-click Close. In a test, that's `tab.double_click("Close")`.

The dialog should close, and the soak should go on to its row of 71.6%, as it does after one click.
README.md says that Results can be opened during a soak, and the student never aimed at the slide. The
page's buttons ignore the second half of a double click, so Delete takes just one row.

Instead the pipette drips where Close was. Stop turns back into Soak, nothing is said, and no row is
recorded. I saw this both in Chromium and in a page test. The Ledger's Close does it too, and so does a
double click on the slide outside the dialog.

With Needle lit, it pricks. On the first slide at 390 by 664, choose Needle, open Results and double-tap
Close, and one cell is broken. Close was wholly over the slide's canvas on all six upright phones and
tablets that I tried, and in windows from 1536 by 730 up. At 960 by 560 it's over the panel.

### For the owner to decide

I saw each of these.

- **One row of one cell can overturn a class's answer.** Add file A, and then the row
  `1,sugar,0.31,0,0,1,66,100.0`, as from a slide with all but one cell broken. The half point of 0.366
  mol/L becomes "Try a weaker solution", or 0.155 if there's also a row for water. That follows
  README.md's rule, but nothing says that the point rests on one cell, or that stronger ones disagree.
- **A double click on Soak records two rows if the slide has settled,** as a fresh one has in water.
  Those cells then count twice.
- **On a phone, a second tap can land on a button that can't be undone.** At 390 by 664, with taps 0.4
  seconds apart, the right end of Results goes on to delete row 1. The Ledger's Close goes on to Show
  me, which takes the slide and its soak. Quicker double taps are ignored.
- **Zooming out with the needle held down scratches cells that it was never dragged over.** At 960 by
  560 on the first slide, press Zoom in three times, and hold the needle at pixel (60, 280). Wheel all
  the way out, and move 10 pixels. Five cells break, where one does without the wheel.
- **A spreadsheet's file is refused if it has semicolons, decimal commas or an empty ninth column.**
  README.md asks for eight fields with commas, but much of Europe saves with semicolons. The page then
  says only that line 1 isn't the header.
- **The turgid and limp counts can depend on the soak before.** On the first slide, 0.34 mol/L sugar
  gives 29 and 16, but 28 and 17 after a soak in 0.50. That was the only strength from 0.28 to 0.44 to
  differ, and the plasmolyzed count never did.
- **A laptop's browser at 400% has no room for the slide.** In a window of 320 by 165 the canvas is 0
  pixels wide, and at 427 by 220 it's 107.
