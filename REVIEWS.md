# Reviews

## 2027-01-09, at 08cfb77

**No bug found.** The built page was played in Chromium, and in no other browser.

### What was tried

- **128 broods of random play** in two gardens, with strands of up to 18 genes, and with renaming, letting go and reloads. The page was compared with a separate model in exact fractions: bodies, trades, where a drag catches, chances, advice, the branch's order, "Best pair", when hatching asks, the diagram's sentences and the field guide. None of 3,506 comparisons differed.
- **Odd names,** before and after a reload: markup, quotes, control characters, Hebrew, Arabic, Hindi, Korean, flags and skin tones. Eight long names were measured at 1280 and 390 wide. None was cut off in a diagram, or made the page scroll sideways.
- **Doing it twice:** double clicks and double taps on Hatch, Raise, Rename, Save, Cancel and the buttons that ask first, and a double click on a leaf. None made a second move, even with an arrow lying under "Save".
- **Saves:** a second tab that renames or lets go while the Rename box is open, a tab of the build before renaming, a save that's cut short, and storage that's full or blocked.
- **1,018 adults,** in a save of 2.5 MB. It opens in 2 seconds, and a new aim, "Best pair", a rename or Strands takes about a second at most.

### For the owner to decide

Each of these was seen, and could fairly be wanted. The worst is first.

1. **Should the warning about a failed save come back after it's dismissed?** Hatch, raise Pip, fill the browser's storage, and raise Quince. The page says "Your changes couldn't be saved on this device." Press "Dismiss", rename Pip, and hatch and raise three more. None of that is saved, and nothing more is said. A reload leaves just Pip and the wild three. The warning comes back only after a reload, or after a save that works. README.md's "the page says so if that fails" could be read as every time.
2. **Should a player be able to get a refused save back?** README.md says that they can't. One name edited to 17 characters turned a garden of 61 broods into a new one, and only the developer tools reach the copy. No garden that was played was refused.
3. **Does it matter that going back to an older build drops the names?** Open a garden with Sir Boots in 36ba371, and make a move. He's saved as Pip, with no warning, and the earlier text is kept under `garden.replaced`. An old tab that was merely left open does no such harm: it says that it couldn't save.
4. **Should names that spoil the page be refused?** All of these have to be pasted or typed on purpose, and renaming undoes them.
   - A zero-width space (U+200B) is accepted, and the question then reads "Let go?"
   - U+202E and then "abc" reverses the rest of a sentence: "It began when .2 doorb rof dessorc sdnarts s'cba".
   - An "e" with 40 accents counts as one character. On the mother, they run up across the tab "The pair", though README.md says that a name covers nothing.
5. **Are a diagram's row labels large enough on a phone?** At 390 wide they're under 7 pixels high with a short name, and about 4.5 with 18 genes and 16 Ws, so they need the zoom.

The panic that README.md names, at some 2^54 broods, is real. It takes a forged save, so it can't hurt a player.

## 2027-01-09, a second look, at 2917c11

**No bug found.** This looked where the review above didn't. The released page was played in Chromium, with touch, phones and display settings emulated. No real phone or screen reader was used.

### What was tried

- **Screens that go stale:** 1,698 random steps in two open tabs, with aims, hatching, feeding, renaming, letting go and starting over. After every other step, one tab was compared with a newly opened one, or on the night trail its walker was compared with its picker. None of 849 comparisons differed, and nothing panicked.
- **The keyboard:** Enter and Space held on a leaf, also from the middle of the chewing, and Enter held on Raise, Rename, Let go and New garden. None made a second move or said yes. The arrows pick an aim, and Tab reaches all 82 adults of a long branch.
- **Fingers and drags:** a drag that leaves the window, one with a right click or a second finger in it, and one whose parent another tab replaces. A swipe over a strand or a diagram scrolls the page, and makes no move. A tile in a zoomed diagram gives the right name. A double tap on "Back to the pair" doesn't hatch, even where "Hatch their brood" comes up under the finger.
- **The Rename box:** a Japanese input method, "Save" in the middle of composing, a selection that ends outside the box, half an emoji, tabs and line breaks, `__proto__`, and a paste of 2 million letters. The paste was refused, and the odd names were still there after a reload.
- **Other settings:** all five screens from 320 to 3840 wide, a phone on its side, dark mode, high contrast, larger type, and German, Arabic and Turkish browsers. In the tree that screen readers are given, every button and picture has a name.
- **Coming back:** the Back button after another tab has let an adult go, and a restart of the browser. Both showed the latest garden.
- **One line bred long with long for over 400 broods,** at 18 genes. The save grows by a steady 2.5 KB for each adult, and no faster as the line gets older.

### For the owner to decide

Each of these was seen. None loses anything, or breaks a rule of SPEC.md or README.md. The worst is first.

1. **Should Strands be readable in a dark high-contrast theme?** With forced colors, as Windows sets them, a diagram's row labels stay dark purple on black, and can hardly be seen. They're what says where each repeat began, though "repeats in words" says it too. The pair's "worn" and "carried" are dim as well. Plain dark mode is fine.
2. **Should the nursery fit a phone that's narrower than 390?** In a new garden, hatch at 320 wide. The page becomes 354 wide, and half of Quince's "Raise" is off the screen until it's scrolled sideways. The same happens at 390 if the browser's type is 20 pixels. At 360, and in windows near 720 or 1080, "Raise" sticks out of its card a little, but can be pressed.
3. **Should "Set off" keep the keyboard's focus, as a leaf does?** Press it with Enter, and wait for the walk to end. Enter then does nothing, and Tab goes on to the branch, past "Go home". An arrow on The pair also drops the focus at its last slip.
