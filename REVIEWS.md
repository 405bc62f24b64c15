# Reviews

## 2027-01-08, of 3c5c712

I drove the built page in headless Chromium, with a software GPU, at 960 by 560 unless it says
otherwise. I found two bugs. The first is rare, and the second is small.

**Tried, and found right:**

- The five soaks in README.md, and their half points. Eight soaks in a row on each of six other
  slides, from water to the strongest brine and back. Mounting slides 1 to 3,000.
- The proved rules, through 120 random uses of the tools, with pauses, zooms and soaks among them. The
  ledger added up each time that I looked, and nothing was stained until the needle or the flame came.
- Some 30 odd files: cut short, two joined together, UTF-16, stray quotes, binary junk, and slide
  numbers up to 2^63. Six files of 500 rows took under a second each. Cancelling the chooser.
- A double click, a double tap and a held Enter on Delete, and Clear all pressed twice. Storage that's
  blocked, and storage that's full with one tab open. The panel at nine sizes, by mouse and by touch.

I had no real GPU or touch screen.

### Bugs

**1. After one failed save, a tab can stop saving even when there's room again, and its later rows are
lost.** Files A and B are those in TICKET.md.

1. Open Results in two tabs, and add A in the first.
2. Fill the site's storage (`set_storage_full(true)` in a test), and add B in the first tab. The page
   says that it couldn't save. Dismiss that, and free the storage.
3. In the second tab, add a file with the row `77,water,0,67,0,0,0,`. It's saved.
4. In the first tab, add a file with the row `88,water,0,67,0,0,0,`. Then reload it.

The first tab should show row 77, and row 88 should outlast the reload, or else the page should say
that it wasn't saved. README.md says that tabs share their rows, and that rows outlast a reload where
the browser allows, as it now does.

Instead the first tab never shows row 77. It says "Added 1 row" for row 88 and for a further file, with
no new warning, and saves neither. After the reload there are only A's rows and row 77. Without step 3,
every row is saved, even B's. I saw this both in Chromium and in a page test.

**2. The panel's Wall figure is 0.1 bar too low for some cells.** On the first slide, choose Look before
the lesson drips, and point at cell 27, near (62, 45). Its wall's pressure is 8.152 bar, so it should
read 8.2, since README.md says that figures are rounded only to be shown. It reads "Wall 8.1 bar". Cells
15 and 48 are at 6.351 bar, and get 6.3. Cells 46 and 62 are at 6.256, and get 6.2. That's 5 of the 67.

### For the owner to decide

I saw each of these. Each may be intended, but could cost a student some work.

- **A scratch goes on under the panel.** On the first slide, choose Needle, press Zoom in twice, and drag
  from pixel (620, 280), on the slide, to (900, 280), on the panel. Cell 35 breaks, though it's out of
  sight. At the most zoom, one drag over the panel broke three more cells.
- **A slow pinch ends a soak, and nothing says so.** The pipette is still lit after Soak is pressed. So
  if the second finger lands 0.45 seconds after the first, the soak stops, with no row and no message.
  README.md names the limit of 0.3 seconds, but not this cost of it.
- **Ditto marks in a file's last column lose a row.** Of three rows that end in `,32.8`, `,"` and `,"`,
  two are added, and nothing is refused. That's correct CSV, since the two marks quote the third row.
  But README.md says that the last field may say anything. It takes a file that was edited by hand.
- **Download can give a file that Add file refuses.** With 501 rows in the table it gives one, with no
  warning. A teacher who pools that many, downloads them and clears the table has to split the file by
  hand to get them back.
- **Two tabs that save at the same moment lose one change,** as README.md warns. With two deletes timed
  to the millisecond, one was lost in each of ten tries.
- **With no WebGPU, Soak can still be pressed.** It says "Dripping 0.60 mol/L brine.", though nothing
  runs. The page does also say that it needs WebGPU.
- **The Dismiss button on the notice of a failed save is dark on dark,** and can hardly be read.
