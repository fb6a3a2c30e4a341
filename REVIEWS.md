# Reviews

## 2027-01-09, at 4268ac5

I drove the built page in Chromium, with its mouse and key events.

### Bugs

**1. In Export, Ctrl+Z erases the last size that was typed, and doesn't undo the last step.**

- *Input:* On the opening street, open Export, type a wall of 600 and press Enter. Click *Fill with
  houses*, and press Ctrl+Z. The focus isn't in a field.
- *Right answer:* Eight houses again, with the wall still 600. README.md says that Ctrl+Z undoes.
  The wall's ticket makes a fill one step to undo, has all of it work by keyboard, and gives this
  answer in its case 2. The Undo button can't be reached while Export is open.
- *What it did:* All 20 houses stay. The focus jumps to the wall's field, which goes blank, and
  Close saves the design with no wall. The same happens after *Stretch the street to fit*. If nothing
  has been typed since Export opened, Ctrl+Z does nothing. It works once Export is closed.
- *It can spoil a print:* With a wall of 600 already set, enter a bleed of 20, fill, press Ctrl+Z
  and click *Download SVG*. The file is 600.0 by 60 cm, with no bleed, and the design has lost it too.

**2. On a very tall window, zoomed right in, the arrow keys don't move a handle.** This is minor.

- *Input:* In a window of 1440 by 2420, as on an upright monitor, click *Zoom in* four times. Focus
  house 2's right wall and press Right five times, and then its roof and press Up five times.
- *Right answer:* The house grows, since README.md says that the arrow keys move a focused handle.
  One zoom further out, it gains 50 cm each way.
- *What it did:* The house stays 13.60 by 18.30 m.

### For the owner to decide

- **Clearing the site's data takes the street out of an open tab at once.** With two houses added
  and no file saved, the tab went back to the opening street, with no notice and Undo disabled. Should
  it keep its street, as it does when the saved text becomes unreadable?
- **The bleed counts toward the widest panel,** which the ticket doesn't say. README.md does. So
  adding a bleed can move seams, and panels that were downloaded before it may not match those after.

### Tried, with nothing found

- 411 random streets, with houses at their limits and habits set by hand, measured in their exported
  files. None of 2,163 baskets had anything in its way, and none of 1,000 seams cut a person, a dog,
  a basket or lettering without the list saying so. No panel was too wide.
- 328 of those were painted with bleeds of 1 to 50 mm, along with their first, middle and last
  panels. Nothing was blank, and the banner and the panels matched the whole file to within 60 of 255,
  but for a pixel or two. One panel's last column was 254 of 255 opaque.
- The gaps that README.md names: on 40 more streets, no washing hung across a person, and each of
  77 baskets that stayed indoors had a reason. I didn't try a killed browser, another font or a
  printer's software.
- The largest street, with 960 households, loads, opens Export and downloads in under 2 s each. A
  height and a widest panel of 5000 work too.
- Odd entries for the bleed, and designs with a byte order mark, doubled, nested, without sizes, with
  a bad bleed, or of 30 MB of noise. Also full storage, unreadable text from another tab, a frozen tab,
  a double click on *Save design and replace* and then Undo, and Export on four small screens.

## 2027-01-09, a second look, at 8a68d58

The first review was mostly of Export and its files, so this one is of the editor: the dock, the
handles, Undo and touch. I drove the built page in Chromium, where the phone and its touches were
emulated. The code hasn't changed since the first review, and I didn't try its bugs again.

### Bugs

None of these is grave, and none makes a file differ from the picture.

**1. After another slider has been used, one Undo takes back only a part of a slider's drag.**

- *Input:* On the opening street, in a window of 1440 by 900, drag *Age*. Then press on the track of
  *Street length*, 100 pixels right of its thumb, drag on to 220.00 m and let go. Click Undo.
- *Right answer:* 90.50 m. A slider's drag is one step to undo, as editor.stet and dock.tests say,
  and as it is if *Age* wasn't touched first or the drag begins on the thumb.
- *What it did:* 176.60 m, which is where the button went down, and it takes a second Undo to get
  back. *Width*, *Most bays*, *Age* and *Neighborliness* do the same. A street that had been filled
  to a wall of 600 was "11.4 cm too long" after such a drag of *Width* and an Undo.

**2. If a touch on a slider is interrupted, its change is shown but isn't saved.** This is minor.

- *Input:* At 390 by 800, slide house 2's *Width* from 13.60 to 25.20 m with a finger, and cancel the
  touch, as a phone may for a call. Wait, open Export, and reload.
- *Right answer:* The width that the page was showing, whichever that is. README.md says that the
  street is saved as you go.
- *What it did:* It went on showing 25.20 m, and was 13.60 m after the reload.

**3. On a phone held sideways, the stage's buttons cover the last houses' roof handles.** This is minor.

- *Input:* At 800 by 390, select house 8 of the opening street, and drag its roof down.
- *Right answer:* The house gets lower, since README.md says that a roof can be dragged.
- *What it did:* Nothing. The handle is hidden behind the zoom buttons, as are those of houses 6 and
  7, and the stage has nowhere to scroll. The *Height* slider is the way round it.

### For the owner to decide

- **A held arrow key can use up all of Undo in seconds.** Undo keeps 200 steps, which neither the
  page nor README.md says, and each repeat of a key is one. I replaced an unsaved street, and held
  Right on *Street length* for 6 s, which added 21 m. Undo could no longer reach the old street, though
  the question had said that Undo "can bring it back, until you reload". A removed house is lost the
  same way, and one change in another tab empties Undo too. Should a held key be one step, and should
  the question promise less?
- **On a phone, a swipe to scroll changes the street if it begins on a slider.** At 390 by 800, with
  the page at its foot, a swipe straight down from the track of *Street length* scrolled the page and
  also took the street from 90.50 to 212.10 m. That was saved, with the picture and Undo both off
  the screen. A plain slider does the same in this Chromium, but here six of them span the page.
- **A design with a field missing opens without a word.** With house 1's `"width":820` cut out, it
  opens with that house 10 m wide. README.md only says that sizes may be missing. Should it be refused?

### Tried, with nothing found

- 53 random walks of 50 clicks and drags on the dock, the chips, the handles and the apartments.
  After each step the sliders, choices, ruler and household's panel agreed with the saved street.
  After each walk the picture was the same as a freshly loaded one, and had the exported file's paths.
  In the 22 walks that avoided bug 1, all 686 Undos gave the right street, and Redo led back again.
- Ctrl+Z from a slider, a choice, a switch, a list and a button that had just gone or been disabled,
  and with Caps Lock or a Russian keyboard. Reordering by drag, by keys and by two clicks.
- Double clicks on Export, Close, New street, Replace and Cancel at three sizes of screen, selecting
  a field's text out past Export's edge, and a dark system theme.
- Blocked storage, which the page reports. Going Back to the page after another tab's change. Designs
  with a field twice or a huge negative id.
- Pictures of houses 4 m wide, and 30 m wide with one bay, with both dials at 100.
