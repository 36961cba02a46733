#!/usr/bin/env python3
"""Prints the page to PDF, and reads back where each of its pieces landed."""
import base64
import itertools
import random
import re
import zlib
from collections import defaultdict, namedtuple

from chromium import finish, open_tab

# In inches.
LETTER, A4, A5, LEGAL = (8.5, 11), (8.27, 11.69), (5.83, 8.27), (8.5, 14)

# Each piece gets a background whose color is its number, which changes nothing in the layout. A
# piece's `unit` is the bird, couplet or relative that it has to share a sheet with. The plate
# keeps its marks when a bird is enlarged, so it's noticed if it's printed underneath.
MARK_PIECES = """
  for (const animation of document.getAnimations()) animation.finish();
  const units = all(".specimen, .pair > div, .couplet, .relative");
  all("svg, h2, h3, p, .relative b, .pair li, .letter", one("dialog") ?? one(".sheet"))
    .filter(piece => piece.matches("svg") ? !piece.closest("button") : piece.textContent)
    .map((piece, i) => {
      piece.style.background = `rgb(1 ${i >> 7} ${i & 127})`;
      piece.style.borderRadius = 0;
      const unit = units.findIndex(
        it => it.contains(piece) || (it.matches(".subject") && piece.closest("header")));
      const owner = piece.closest(".specimen")?.id ?? units[unit]?.className ?? "";
      return [`${owner} ${piece.getAttribute("class") ?? piece.tagName}`.trim(), unit];
    })
"""

Box = namedtuple("Box", "sheet left top right bottom")


def marked_boxes(pdf):
    """For each piece's number, the boxes that were filled with its color, in points."""
    boxes = defaultdict(list)
    for sheet, contents in enumerate(re.findall(rb"/Contents (\d+) 0 R", pdf)):
        start = re.search(rb"\n%b 0 obj\n.*?stream\n" % contents, pdf, re.S).end()
        frame, color, saved, operands, box = (1, 1, 0, 0), None, [], [], None
        for word in zlib.decompressobj().decompress(pdf[start:]).split():
            if re.fullmatch(rb"-?[\d.]+", word):
                operands.append(float(word))
                continue
            across, down, x, y = frame
            if word == b"q":
                saved.append((frame, color))
            elif word == b"Q":
                frame, color = saved.pop()
            elif word == b"cm":
                a, _, _, d, e, f = operands
                frame = (across * a, down * d, x + across * e, y + down * f)
            elif word == b"rg":
                color = [round(255 * part) for part in operands]
            elif word == b"re":
                left, top, width, height = operands
                box = Box(sheet, x + across * left, -y - down * top,
                          x + across * (left + width), -y - down * (top + height))
            elif word == b"f" and color and color[0] == 1:
                boxes[color[1] << 7 | color[2]].append(box)
            operands = []
    return boxes


def overlap(a, b):
    """Edges are rounded to a pixel, so neighbors may share a hair."""
    return (a.sheet == b.sheet and min(a.right, b.right) - max(a.left, b.left) > 2
            and min(a.bottom, b.bottom) - max(a.top, b.top) > 2)


def faults_in_print(tab, title, paper, is_landscape=False, scale=1, is_one_sheet=False):
    pieces = tab.run(MARK_PIECES)
    pdf = tab.call("Page.printToPDF", paperWidth=paper[0], paperHeight=paper[1], scale=scale,
                   landscape=is_landscape, printBackground=True)
    boxes = marked_boxes(base64.b64decode(pdf["data"]))
    names = [name for name, _ in pieces]
    faults = [f"{name} isn't printed" for i, name in enumerate(names) if not boxes[i]]

    if max(boxes) >= len(pieces):
        faults.append("the plate is printed underneath")

    sheets = defaultdict(set)
    for i, (name, unit) in enumerate(pieces):
        together = unit if unit >= 0 else name + str(i)
        sheets[together] |= {box.sheet for box in boxes[i]}
        if len(sheets[together]) > 1:
            faults.append(f"{name} is cut, or parted from its fellows")

    for i, j in itertools.combinations(range(len(pieces)), 2):
        if any(overlap(a, b) for a in boxes[i] for b in boxes[j]):
            faults.append(f"{names[j]} is printed over {names[i]}")

    plate = [box for i, name in enumerate(names) if name.startswith("bird-") for box in boxes[i]]
    if is_one_sheet and any(box.sheet > 0 for box in plate):
        faults.append("the plate isn't all on the first sheet")

    way = "landscape" if is_landscape else "portrait"
    return [f"{title}, {paper} {way} at {scale:.0%}: {fault}" for fault in faults[:3]]


def make_tall_plate(tab):
    for food in ["seeds", "fruit", "nectar"]:
        tab.type(f"#dial-{food}", "0")
    tab.click("Add a place")
    for number in [1, 5, 9]:
        for step in [".places [role=tab]", f"#name-{number}", "Send to plate 2"]:
            tab.click(step)
    tab.click(".places [role=tab]")
    tab.type("#dial-water", "0")


def faults_on_any_paper(tab, seed):
    """Prints a plate of any habitat, and then one of its birds enlarged, in any way."""
    dice = random.Random(seed)
    tab.first_visit()
    tab.rename(dice.randint(1, 12), "W" * dice.randint(1, 30))
    for dial in tab.run("all('[type=range]').map(it => it.id)"):
        tab.type(f"#{dial}", dice.choice("001234"))

    def any_way():
        return dice.choice([LETTER, A4, A5, LEGAL]), dice.random() < 0.6, dice.randint(7, 20) / 10

    faults = faults_in_print(tab, f"plate {seed}", *any_way())
    tab.click(f"#name-{dice.randint(1, 12)}")
    return faults + faults_in_print(tab, f"enlarged bird {seed}", *any_way())


with open_tab() as tab:
    faults = []
    tab.first_visit()
    faults += faults_in_print(tab, "Marsh", LETTER, is_one_sheet=True)
    faults += faults_in_print(tab, "Marsh", A4, is_one_sheet=True)
    faults += faults_in_print(tab, "Marsh", LETTER, scale=1.5)
    for preset in ["Marsh", "Prairie", "Orchard", "Lagoon"]:
        tab.first_visit()
        tab.click(preset)
        for paper in [LETTER, A4]:
            faults += faults_in_print(tab, preset, paper, is_landscape=True)

    tab.first_visit()
    make_tall_plate(tab)
    faults += faults_in_print(tab, "a tall plate", LETTER)
    faults += faults_in_print(tab, "a tall plate", A5, is_landscape=True, scale=2)
    for seed in range(12):
        faults += faults_on_any_paper(tab, seed)

finish(faults)
