#!/usr/bin/env python3
"""Reads each line that has one of her names from left to right, by where its characters are."""
import unicodedata

from chromium import finish, open_tab

# Each name as it's typed, and as it should stand from left to right.
GEORGE = ("ג'ורג'", "ג'ורג'"[::-1])
STARS = ("7 כוכבים", "7 כוכבים"[::-1])
NIGHT_BIRD = ("طائر الليل!", "طائر الليل!"[::-1])

# Only the first letter counts, whatever comes before it, and no unseen mark turns a name around or
# reaches beyond it.
MIXED = [
    ("🇮🇱 דרור!", "!" + "דרור"[::-1] + "🇮🇱"),
    ("\u200eנשר Rex", "Rex" + "נשר"[::-1]),
    ("\u200fRex עורב!", "Rex" + "עורב"[::-1] + "!"),
    ("\u202eOwl בז", "Owl" + "בז"[::-1]),
    ("\u2069\u2067שחף 12", "12" + "שחף"[::-1]),
    ("؟ Kite דיה", "؟ Kite" + "דיה"[::-1]),
    ("\u3164ދޫނި 3!", "!3" + "ނިދޫ"),
    ("ߞߐ\u2029ߣߐ!", "!" + "ߞߐߣߐ"[::-1]),
]

# For each block that has some text, its characters in the order typed and the order shown.
READ_LINES = """
  const walker = root => document.createTreeWalker(root, NodeFilter.SHOW_TEXT);
  const nodes = root => { const w = walker(root), found = [];
                          while (w.nextNode()) found.push(w.currentNode); return found; };
  const block = it => getComputedStyle(it).display == "inline" ? block(it.parentElement) : it;
  const lines = new Set(nodes(document.documentElement)
    .filter(node => /[\\u0590-\\u07ff]/.test(node.data) && node.parentElement.checkVisibility())
    .map(node => block(node.parentElement)));
  const letter = /\\p{RI}{2}|[^\\s\\p{DI}]\\p{M}*/gu;
  [...lines].map(line => {
    const letters = nodes(line).flatMap(node => [...node.data.matchAll(letter)].map(found => {
      const range = new Range();
      range.setStart(node, found.index);
      range.setEnd(node, found.index + found[0].length);
      return { text: found[0], box: range.getBoundingClientRect() };
    }));
    const spell = () => letters.map(letter => letter.text).join(""), typed = spell();
    letters.sort(({ box: a }, { box: b }) =>
      Math.abs(a.bottom - b.bottom) > a.height / 2 ? a.bottom - b.bottom : a.x - b.x);
    return [typed, spell()];
  })
"""


def inked(text):
    return "".join(it for it in text if unicodedata.category(it) not in ["Cf", "Zs", "Zp"]
                   and it != "\u3164")


def misplaced(tab, where, names, count):
    """The names should run their own way, and all the rest of a line stay as it was typed."""
    lines = tab.run(READ_LINES)
    faults = [] if len(lines) == count else [f"{where} has {len(lines)} names, and not {count}"]
    for typed, shown in lines:
        expected = typed
        for name, standing in names:
            expected = expected.replace(inked(name), inked(standing))
        if shown != expected:
            faults.append(f"{where} shows {shown!a}, and not {expected!a}")
    return faults


def faults_everywhere(tab, names, place):
    """Gives these names to nos. 3, 4 and 5, and one to the place."""
    tab.first_visit()
    for number, (name, _) in enumerate(names, 3):
        tab.rename(number, name)
    tab.type("#place-name", place[0])

    # Each bird is in a caption, the key and the family tree, and the place in a title and a list.
    faults = misplaced(tab, "the page", names, 11)
    tab.call("Emulation.setEmulatedMedia", media="print")
    faults += misplaced(tab, "the printout", names, 10)
    tab.call("Emulation.setEmulatedMedia", media="")

    # No. 4's lookalike is no. 3.
    tab.click("#name-4")
    faults += misplaced(tab, "the enlarged view", names, 13)
    for step in ["[aria-label=Close]", "Identify"]:
        tab.click(step)
    while tab.run("one('.question') != null"):
        tab.click("Yes")
        if tab.run("one('#bird-4.ruled-out') != null"):
            tab.click(".trail li:last-child button")
            tab.click("No")
    faults += misplaced(tab, "Identify", names, 12)

    tab.click("Habitat")
    picture = tab.saved_picture()
    for step in ["Add a place", "#name-1"]:
        tab.click(step)
    faults += misplaced(tab, "the list to send to", names, 2)
    tab.show_picture(picture)
    return faults + misplaced(tab, "the saved picture", names, 7)


with open_tab() as tab:
    tab.resize(1600, 1000)
    faults = faults_everywhere(tab, [GEORGE, STARS, NIGHT_BIRD], place=GEORGE)
    for i, place in enumerate(MIXED):
        faults += faults_everywhere(tab, [place, MIXED[i - 1], MIXED[i - 2]], place)

finish(faults)
