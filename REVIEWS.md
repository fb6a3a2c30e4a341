# Reviews

## 2027-01-09, at 4268ac5

I drove the built page in Chromium, with its mouse and key events.

### Bugs

**1. In Export, Ctrl+Z erases the last size that was typed, and doesn't undo the last step.**

- *Input:* On the opening street, open Export, type a wall of 600 and press Enter. Click *Fill with
  houses*, and press Ctrl+Z. The focus isn't in a field.
- *Right answer:* Eight houses again, with the wall still 600. README.md says that Ctrl+Z undoes.
  The wall's ticket makes a fill one step to undo, has all of it work by keyboard, and gives this
  answer in its case 2. The Undo button can't be reached while Export is open.
- *What it did:* All 20 houses stay. The focus jumps to the wall's field, which goes blank, and
  Close saves the design with no wall. The same happens after *Stretch the street to fit*. If nothing
  has been typed since Export opened, Ctrl+Z does nothing. It works once Export is closed.
- *It can spoil a print:* With a wall of 600 already set, enter a bleed of 20, fill, press Ctrl+Z
  and click *Download SVG*. The file is 600.0 by 60 cm, with no bleed, and the design has lost it too.

**2. On a very tall window, zoomed right in, the arrow keys don't move a handle.** This is minor.

- *Input:* In a window of 1440 by 2420, as on an upright monitor, click *Zoom in* four times. Focus
  house 2's right wall and press Right five times, and then its roof and press Up five times.
- *Right answer:* The house grows, since README.md says that the arrow keys move a focused handle.
  One zoom further out, it gains 50 cm each way.
- *What it did:* The house stays 13.60 by 18.30 m.

### For the owner to decide

- **Clearing the site's data takes the street out of an open tab at once.** With two houses added
  and no file saved, the tab went back to the opening street, with no notice and Undo disabled. Should
  it keep its street, as it does when the saved text becomes unreadable?
- **The bleed counts toward the widest panel,** which the ticket doesn't say. README.md does. So
  adding a bleed can move seams, and panels that were downloaded before it may not match those after.

### Tried, with nothing found

- 411 random streets, with houses at their limits and habits set by hand, measured in their exported
  files. None of 2,163 baskets had anything in its way, and none of 1,000 seams cut a person, a dog,
  a basket or lettering without the list saying so. No panel was too wide.
- 328 of those were painted with bleeds of 1 to 50 mm, along with their first, middle and last
  panels. Nothing was blank, and the banner and the panels matched the whole file to within 60 of 255,
  but for a pixel or two. One panel's last column was 254 of 255 opaque.
- The gaps that README.md names: on 40 more streets, no washing hung across a person, and each of
  77 baskets that stayed indoors had a reason. I didn't try a killed browser, another font or a
  printer's software.
- The largest street, with 960 households, loads, opens Export and downloads in under 2 s each. A
  height and a widest panel of 5000 work too.
- Odd entries for the bleed, and designs with a byte order mark, doubled, nested, without sizes, with
  a bad bleed, or of 30 MB of noise. Also full storage, unreadable text from another tab, a frozen tab,
  a double click on *Save design and replace* and then Undo, and Export on four small screens.
