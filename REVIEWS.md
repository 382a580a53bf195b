# Reviews

## 9 January 2027, at b2c3889

I drove the built site in Chromium, with real tabs, keys, touch and storage limits.

- **Play:** on 60 cuts, the finest scar, the broken halves and the dead-end warning matched a brute
  force search, and Hint led from random words to a finest scar. I tried odd links too.
- **Removing:** 486 random moves in two tabs matched a model of the words, the bests and the list.
  I also tried a frozen tab, Back, a double click or tap, a held Enter, a cut that was "Being
  checked", a damaged album, and a list of 120 by keyboard in six sizes of window.
- **Storage:** blocked, cut short, and full.

I found four bugs, and **each needs the browser's storage to be full.** That takes some 12,000
results, or other data at the same address. Below, "fill the storage" means to set
`localStorage.pad` to the longest text that fits, and "make room" means to delete it.

### Bugs

**1. A tab that couldn't save never saves its words again, once another tab has saved.**

- Input: on nick-8, sew HARNESS, REPACK, HIGHBROW and PROFESS. On nick-12, sew LEVITATE, fill the
  storage, and sew HESITATE, which can't be saved. In a second tab, remove Nick no. 8, which frees
  enough room, and close that tab. In the first, sew OFFICIAL and IMPORTANT, and reload.
- Right: all four words are sewn, as they are if the first tab does the removing. README.md says
  that what couldn't be saved "is saved at a move once there's room".
- Seen: only LEVITATE is sewn. It's the same with all the padding deleted. The page says "Your
  changes couldn't be saved on this device", but not for words sewn just after that's dismissed.
  Such a tab's own removals aren't saved either, and the cut is listed again after a reload.

**2. A scar that Hint spelled out is shown and shared as unaided.**

- Input: save a basket of 200 cuts, and an album with as many results as fit (13,660 of six joins).
  Without reloading, close nick-12, nick-8 and nick-3 by pressing Hint, Hint and Sew for each word.
  Nick no. 3's best reads "6 with help", and the page says that it couldn't save. Reload.
- Right: "6 with help", or no best at all. README.md says that a best made after a hint reads "with
  help" wherever it's shown.
- Seen: the words are sewn, the best is "6", and My cuts says "Finest, 6 letters. The finest: 6".
  With 200 begun cuts and padding the same happens, and Share has no "With help." line. Making room
  before the reload doesn't mend it.

**3. A removed cut is listed again, though its words haven't changed since.**

- Input: on nick-12, sew LEVITATE, HESITATE, OFFICIAL and CONSTANT (CO to TANT), and unpick
  CONSTANT. Fill the storage, sew IMPORTANT, and make room. In a second tab, remove Nick no. 12. In
  the first, press Hint, or else go to nick-3 without reloading and sew FAVORITE. Reload the second.
- Right: Nick no. 12 isn't listed. The ticket says that it must stay off until its words next
  change, and README.md says that a hint doesn't list it.
- Seen: it's listed as "Closed, 9 letters. The finest: 8", and opens with nothing sewn.

**4. On a phone, the notice that a save failed covers the keypad.**

- Input: on a touch screen of 375 by 667, open nick-12, sew LEVITATE, fill the storage, and sew
  HESITATE.
- Right: README.md says "On a phone, notices keep clear of the toolbar, the needle and the keypad."
- Seen: "Your changes couldn't be saved on this device" covers the two lower rows, which have 16
  letters and Erase, until it's dismissed. It's the same at 320 by 568 and 430 by 932. At 667 by 375
  it covers 13 letters.

### For the owner to decide

Each of these follows README.md, and each can cost a player something. I saw them all.

- **Should a removal be harder to lose?** A begun cut's words are gone for good after ten seconds,
  a reload or the next removal, or as soon as another cut is opened, even by Back.
- **Should the page warn before it forgets a begun cut?** A word on a 201st cut drops the oldest
  one's words with no notice, though that may be one that the player meant to come back to.
- **Should a player be able to free their storage?** Remove keeps a cut's result, so once results
  have filled the storage, nothing on the page can clear them out.
- **Should sewn words survive text that's cut short, as bests do?** With its last three characters
  gone, the basket lost every cut's words. The page gave its warning.
- **Is the limit on two tabs still acceptable?** When two tabs sewed on different cuts in the same
  millisecond, one word was lost in each of six tries. One player is unlikely to manage that.

I didn't try a browser without CSS anchors, or any but Chromium.

## 9 January 2027, a second review, at d2ea37f

I drove the built site in Chromium, with emulated touch, and left storage and removal to the review
above. I didn't try a real phone, or another browser.

- **Pointer and keys:** 600 random taps, drags and keys on four cuts, with words sewn in mid-drag,
  raised no error, and the saved words always matched those shown. I also tried stray characters, an
  input method, fast taps on the keypad, and keys in the menu and the dialogs.
- **Dates:** nine time zones from UTC-12 to UTC+14, and a streak across midnight.
- **Screens:** sizes from 320 by 256 to 3840 by 2160, a large font, and scrolling through 401 cuts.
- **A long session:** 200 rents in one tab opened in about 0.1 s each, and the heap stayed at 6 MB.

I found four more bugs. **None of them needs the storage to be full.**

### Bugs

**5. A tap that unpicks a word can also press Hint, which marks the cut as helped for good.**

- Input: on a touch screen of 390 by 664, close rent-1 straight across, with FLATTER, UNENDING,
  COMMONER, BEHELD, TENUOUS, READIEST, MACER, DISSUADE and INSULIN. Tap once on INSULIN's row, to the
  right of its letters, at (325, 499). Start over, and sew FLATTER, UNENDING, COMMONER, BEHELD, MAST,
  DISARMER and INSIDE.
- Right: the tap only unpicks INSULIN, and the best is "11", as it is with a mouse. README.md says
  that help comes from pressing Hint or opening "Show the finest scar".
- Seen: the needle comes up under the finger, and the same tap presses Hint: "Unpick TENUOUS. There's
  a finer way without it." The best is then "11 with help", and Share says "With help."
- A tap at (275, 499) presses Sew instead, so the word is sewn again and seems not to unpick. One or
  the other happened on this rent in eight of ten sizes of phone and tablet. On the cut of 9 January,
  Sew was pressed at 375 by 553 and 320 by 568.

**6. On a short touch screen, the keypad's lower rows show but do nothing.**

- Input: open nick-12 at 740 by 280, which is about what a phone on its side has under the browser's
  bars. Scroll down to the keypad, and tap Q, A, Z and M.
- Right: the needle has QAZM. The keypad stands in for the phone's own keyboard, so it's the only way
  to type there.
- Seen: it has QA. Z to M and Erase take no taps, though nothing can be seen over them. Of the 27
  keys, this many take no tap at their middle:

  | Window | A new cut | Once the cut has a best |
  |-|-|-|
  | 740 by 280 | 8 | 17 |
  | 740 by 300, or 360 by 512 | 0 | 8 |
  | 360 by 480 | 8 | 17 |
  | 320 by 454 | 17 | 27 |
  | 375 by 667, with the browser's font at 24 px | 17 | not tried |

**7. A double click on a cut in My cuts unpicks one of its words.**

- Input: at 1280 by 800, sew LEVITATE and HESITATE on nick-12, and open nick-8. In My cuts,
  double-click the middle of "Nick no. 12". Reload.
- Right: both words are sewn. README.md says that choosing a cut "opens it, with its work".
- Seen: the second click falls on the patch and unpicks HESITATE, with no notice and no Undo. Its
  letter waits in the needle, but after the reload there's only LEVITATE. Clicks 0.1 to 0.4 s apart
  all do it, so the review above's finding that a second click is dropped doesn't hold for the patch.
- On the closed cut of 9 January, a word was also unpicked by a double click or tap on its day in the
  calendar, on "Back to the patch" (1920 by 1080), on Undo (375 by 667), and on the Sew that closed
  it (375 by 553).

**8. If the browser's graphics restart, the knitting disappears and later moves don't bring it back.**

- Input: with the canvas drawn by the GPU (I used SwiftShader), open nick-12 and sew LEVITATE. Restart
  the GPU process, by DevTools' `Browser.crashGpuProcess`, as a driver reset would. Sew HESITATE.
- Right: the patch is drawn again. The browser gives the canvas back, and fires `contextrestored`.
- Seen: the patch is blank, with no message. After the move it has the strands and the slot, but no
  cloth and no letters. Resizing the window brings it back, and no work is lost.

### For the owner to decide

- **Should the page say when a closed day didn't count?** I closed the cuts of 9, 10 and 11 January,
  the second by its link on the evening before, as when a friend further east shares it. On the 10th
  it opened as closed, with no word that it needed sewing again. On the 11th the calendar had three
  days in a row with the same mark, and the streak was 1. That follows README.md.
- **Should the keypad take two thumbs?** If T is touched before I is let go, neither letter is typed.
  Chromium sends no click for either, but a fast typist would expect both.
