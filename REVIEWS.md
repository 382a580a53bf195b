# Reviews

## 9 January 2027, at b2c3889

I drove the built site in Chromium, with real tabs, keys, touch and storage limits.

- **Play:** on 60 cuts, the finest scar, the broken halves and the dead-end warning matched a brute
  force search, and Hint led from random words to a finest scar. I tried odd links too.
- **Removing:** 486 random moves in two tabs matched a model of the words, the bests and the list.
  I also tried a frozen tab, Back, a double click or tap, a held Enter, a cut that was "Being
  checked", a damaged album, and a list of 120 by keyboard in six sizes of window.
- **Storage:** blocked, cut short, and full.

I found four bugs, and **each needs the browser's storage to be full.** That takes some 12,000
results, or other data at the same address. Below, "fill the storage" means to set
`localStorage.pad` to the longest text that fits, and "make room" means to delete it.

### Bugs

**1. A tab that couldn't save never saves its words again, once another tab has saved.**

- Input: on nick-8, sew HARNESS, REPACK, HIGHBROW and PROFESS. On nick-12, sew LEVITATE, fill the
  storage, and sew HESITATE, which can't be saved. In a second tab, remove Nick no. 8, which frees
  enough room, and close that tab. In the first, sew OFFICIAL and IMPORTANT, and reload.
- Right: all four words are sewn, as they are if the first tab does the removing. README.md says
  that what couldn't be saved "is saved at a move once there's room".
- Seen: only LEVITATE is sewn. It's the same with all the padding deleted. The page says "Your
  changes couldn't be saved on this device", but not for words sewn just after that's dismissed.
  Such a tab's own removals aren't saved either, and the cut is listed again after a reload.

**2. A scar that Hint spelled out is shown and shared as unaided.**

- Input: save a basket of 200 cuts, and an album with as many results as fit (13,660 of six joins).
  Without reloading, close nick-12, nick-8 and nick-3 by pressing Hint, Hint and Sew for each word.
  Nick no. 3's best reads "6 with help", and the page says that it couldn't save. Reload.
- Right: "6 with help", or no best at all. README.md says that a best made after a hint reads "with
  help" wherever it's shown.
- Seen: the words are sewn, the best is "6", and My cuts says "Finest, 6 letters. The finest: 6".
  With 200 begun cuts and padding the same happens, and Share has no "With help." line. Making room
  before the reload doesn't mend it.

**3. A removed cut is listed again, though its words haven't changed since.**

- Input: on nick-12, sew LEVITATE, HESITATE, OFFICIAL and CONSTANT (CO to TANT), and unpick
  CONSTANT. Fill the storage, sew IMPORTANT, and make room. In a second tab, remove Nick no. 12. In
  the first, press Hint, or else go to nick-3 without reloading and sew FAVORITE. Reload the second.
- Right: Nick no. 12 isn't listed. The ticket says that it must stay off until its words next
  change, and README.md says that a hint doesn't list it.
- Seen: it's listed as "Closed, 9 letters. The finest: 8", and opens with nothing sewn.

**4. On a phone, the notice that a save failed covers the keypad.**

- Input: on a touch screen of 375 by 667, open nick-12, sew LEVITATE, fill the storage, and sew
  HESITATE.
- Right: README.md says "On a phone, notices keep clear of the toolbar, the needle and the keypad."
- Seen: "Your changes couldn't be saved on this device" covers the two lower rows, which have 16
  letters and Erase, until it's dismissed. It's the same at 320 by 568 and 430 by 932. At 667 by 375
  it covers 13 letters.

### For the owner to decide

Each of these follows README.md, and each can cost a player something. I saw them all.

- **Should a removal be harder to lose?** A begun cut's words are gone for good after ten seconds,
  a reload or the next removal, or as soon as another cut is opened, even by Back.
- **Should the page warn before it forgets a begun cut?** A word on a 201st cut drops the oldest
  one's words with no notice, though that may be one that the player meant to come back to.
- **Should a player be able to free their storage?** Remove keeps a cut's result, so once results
  have filled the storage, nothing on the page can clear them out.
- **Should sewn words survive text that's cut short, as bests do?** With its last three characters
  gone, the basket lost every cut's words. The page gave its warning.
- **Is the limit on two tabs still acceptable?** When two tabs sewed on different cuts in the same
  millisecond, one word was lost in each of six tries. One player is unlikely to manage that.

I didn't try a browser without CSS anchors, or any but Chromium.
