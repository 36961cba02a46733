# Reviews

## 2027-01-08, at 408f6a0

Three small bugs, all in a bird's given name. I found none in the key, the pointers, the locks, Undo or saving.

### What I tried

All of it was on the built page, in Chromium.

- 3,200 random steps in worlds of up to six places: dials, presets, locks, regrowth, places, sending, renaming, Identify, Undo and Redo. After each, a separate model checked the key, the pointers, the captions, the names and the locks. Nothing differed.
- Names with markup, control characters, emoji, stacked accents, Hebrew, Arabic and Cyrillic, on the page, on paper and in the saved picture. A phone's width, and dark mode.
- Files that were empty, cut short, doubled, nested or edited by hand. Opening a world over another, and undoing that. Damaged storage, and full storage.
- Two tabs, a frozen tab, and a tab that came back by the Back button.
- Six places of scavengers, the narrowest living. A dial took under 0.2 s.

I couldn't look at CJK or Indic names, for lack of fonts.

### Bugs

Each starts on a first visit.

**1. A Hebrew or Arabic name shows out of order if it begins or ends with a mark or a digit.**

- Input: rename a bird to `ג'ורג'` (George), whose characters are U+05D2, an apostrophe, U+05D5, U+05E8, U+05D2 and an apostrophe. Or use `طائر الليل!`, which ends in "!", or `7 כוכבים`, which begins with "7".
- Right: these are read from the right, so the last apostrophe and the "!" belong at the left end, and the "7" at the right end. The ticket says that a name "shows as typed, in any alphabet".
- Seen: each is at the opposite end. The last apostrophe comes before the first letter, which misspells the name. The "7" is read last, and stands beside the bird's number, so no. 4's caption begins "4 7". I saw the apostrophe and the "!" misplaced in the caption, the key, the family tree, the printout and the saved picture, and the "7" in the caption and the saved picture.

**2. Two different birds can show the same name.**

- Input: rename no. 1 to `Sandy Slopwit` followed by a zero-width space (U+200B), as pasted text can have. Click Lagoon.
- Right: no. 3 takes its next epithet, as it does without the zero-width space, when it's the Spoon-billed Slopwit. README.md says that birds that look different share no name, and that a new bird never gets a name that you've given to another.
- Seen: the plate and the key have both "1 Sandy Slopwit" and "3 Sandy Slopwit", with no warning.
- A file that's edited by hand can do the same. One in which no. 1 is "Söhne" with U+00F6, and no. 2 is "Söhne" with o and U+0308, opens and shows the name twice.

**3. A name that no other bird has is refused as taken.**

- Input: rename no. 5 to `Piper ` and the flag of Scotland (U+1F3F4, the tags g, b, s, c, t, and U+E007F). Rename no. 6 to `Piper ` and the flag of Wales (the same, with the tags g, b, w, l, s).
- Right: it's accepted. The flags look different, and README.md counts names as the same only if their differences don't show.
- Seen: "No. 5 already has that name." The same happens to `Black ` with a bird and a black square (U+1F426 U+2B1B), after `Black ` with a blackbird (U+1F426 U+200D U+2B1B).

### For the owner to decide

- **Should an unlocked bird lose her name when a dial leaves it looking the same?** Rename no. 1, click Unlock all, and turn Nectar up by one. No. 1 hasn't changed a feather, but it's the White-cheeked Stabbern again, and nothing says so. The ticket allows it, and Undo brings the name back until a reload.
- **Is it acceptable that long emoji names collide in the saved picture?** README.md admits this of "rare and very wide symbols", but common ones do it. With 30 ❤️ for no. 1 and 30 ☀️ for no. 2, the captions overlap and hide the "2", and no. 1's line in the key runs off the picture. A name with sixteen accents stacked on each letter covers the lines below it there too.
- **Is a Russian name too small in the saved picture?** "Серебристая болотная цапля" is set at size 11, beside a Latin name at 18, and fills under half of its room. "Silvery Heron of the Marsh", which has as many characters, is set at 20.
- **Should a name that's wholly invisible count as nothing?** A lone zero-width space is accepted and locks the bird, which then shows only its number.
- **Should she be able to get back a world that was set aside?** If the browser's copy loses even its last character, the page starts afresh, with its notice. The old text is kept under `guide.unread`, but nothing on the page offers it.

## 2027-01-08, second review, at 915d462

Two bugs: a plate that needs two sheets prints over itself, and the pointers' words can't be read when the browser darkens the page. The code hasn't changed since the review above, so its bugs stand, and I looked elsewhere.

### What I tried

All of it was on the built page, in Chromium 156.

- Printing to PDF, and looking at the sheets: Letter, A4 and A5, landscape, wide margins, larger scales, and the enlarged view.
- 250 random plates with no locks, in worlds of up to six places. A dial that was turned back always gave the same world. The family tree and a bird's list of differences agreed with the plate. No text in the saved picture touched other text or left the picture, and no two pointers' words met on the page.
- Names of places with slashes, markup, control characters and half an emoji, typing in the middle of one, and an input method. The picture and the world still saved, and the name outlasted a reload.
- Identify, the dials and the enlarged view by keyboard. The key's links, with Back and a reload. All 200 steps of Undo.
- Opening one file twice, and one that was reformatted with a byte order mark and Windows line ends. A browser that blocks storage, where the page works and says that it can't save.
- Touch on a phone, a phone on its side, and one 320 pixels wide. A high-contrast theme, and Chromium's automatic dark mode. All of these were emulated.
- Six places with only insects, deep water and high grass. No bird was caught, and a dial took under 0.1 s.

### Bugs

Each starts on a first visit.

**1. When the plate doesn't fit on one sheet, birds can print on top of each other.**

- Input: print in landscape, on Letter or A4, with the default margins and scale.
- Right: twelve separate birds, each with its own pointers and caption, on as many sheets as that takes. The spec says that the pointers mark what distinguishes each bird, and that following the key leads to the right one.
- Seen: the first sheet has nos. 1 to 4. On the second, nos. 9 to 12 are drawn over nos. 5 to 8, and the eight captions are printed over one another. What shows is a mix of two birds: no. 12 seems to have no. 8's huge orange bill, under its own pointer "tiny bill", and "green back" points at no. 10's sandy back. The screen shows nothing wrong.
- The other presets go wrong in landscape on Letter too. Prairie's rows overlap in the same way. Orchard has the key's heading and its first line printed through the captions of nos. 10 and 11. Lagoon has the last two lines of the captions of nos. 5 to 8 on the next sheet, just above nos. 9 to 12.
- In portrait on Letter, the opening plate is right at scales of 100% and 125%. At 150%, nos. 10 to 12 cover the captions of nos. 7 to 9.
- A tall plate spills in portrait at 100% too, though mildly. Set Seeds, Fruit and Nectar to none, add a place, and send plate 1's nos. 1, 5 and 9 there. Set plate 1's Water to its lowest, and print it on Letter. No. 9's "Most like no. 5." is by itself at the top of the second sheet.

**2. With a dark high-contrast theme, the pointers' words can't be read.**

- Input: open the page with forced colors and a dark scheme, as a Windows contrast theme gives. In Chromium's DevTools, under Rendering, emulate `forced-colors: active` and `prefers-color-scheme: dark`.
- Right: the words are as readable as the rest of the text. They're what says which feature a pointer marks.
- Seen: the paper turns black and the captions turn white, but "white cheek", "plain throat" and all the others stay dark brown (#33291f), a contrast of about 1.5 to 1. So it is in the enlarged view. Dark bills, such as no. 4's upturned one, which the key asks about, nearly vanish too.
- With Chromium's automatic dark mode, in the same panel, the words are all but invisible.

### For the owner to decide

- **Should scrolling the controls on a phone be able to turn a dial?** At 390 by 780 pixels, she has to scroll the tray to reach Regrow, and the dials take up half of its width. Put a finger near the left end of Fruit's track, and swipe straight up. The tray scrolls, but Fruit also goes to none, and the Figgins and the Zester are gone from a plate that's mostly out of view. A bare slider does the same in Chromium, and one Undo takes it back.
- **Should following "Nearest lookalike" on a phone go to the top of the enlarged view?** It stays scrolled down, so the new bird's name is out of view, and the only name that shows is that of its own lookalike.
