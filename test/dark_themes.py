#!/usr/bin/env python3
"""Has the browser darken the page, and looks at the pixels."""
from collections import Counter, namedtuple

from chromium import finish, open_tab

Theme = namedtuple("Theme", "scheme forces_colors darkens", defaults=["light", False, False])
DAY = Theme()
THEMES = [Theme("light", darkens=True), Theme("dark", darkens=True),
          Theme("light", forces_colors=True), Theme("dark", forces_colors=True)]
WHITE, BLACK, BROWN = (0xFF, 0xFD, 0xF6), (0x26, 0x22, 0x1F), (0x4A, 0x42, 0x3C)

COUNT_COLORS = """(async () => {
  const bytes = Uint8Array.from(atob("%s"), letter => letter.charCodeAt(0));
  const picture = await createImageBitmap(new Blob([bytes]));
  const pen = new OffscreenCanvas(picture.width, picture.height).getContext("2d");
  pen.drawImage(picture, 0, 0);
  const pixels = pen.getImageData(0, 0, picture.width, picture.height).data, counts = new Map();
  for (const pixel of new Uint32Array(pixels.buffer)) counts.set(pixel, 1 + (counts.get(pixel) ?? 0));
  return [...counts].map(([pixel, count]) => [[0, 8, 16].map(by => pixel >> by & 255), count]);
})()"""


def set_theme(tab, theme):
    tab.call("Emulation.setEmulatedMedia", features=[
        {"name": "prefers-color-scheme", "value": theme.scheme},
        {"name": "forced-colors", "value": "active" if theme.forces_colors else "none"}])
    tab.call("Emulation.setAutoDarkModeOverride", enabled=theme.darkens)


def colors_in(tab, element):
    """How many pixels of each color there are in an element's box, or within it if it's round."""
    clip = tab.run(f"""
        for (const animation of document.getAnimations()) animation.finish();
        {element}.scrollIntoView({{ block: "center" }});
        const box = {element}.getBoundingClientRect();
        const rim = getComputedStyle({element}).borderRadius == "50%" ? 0.16 * box.width : 0;
        ({{ x: box.x + scrollX + rim, width: box.width - 2 * rim,
            y: box.y + scrollY + rim, height: box.height - 2 * rim }})""")
    picture = tab.call("Page.captureScreenshot", clip={**clip, "scale": 1})["data"]
    return Counter({tuple(color): count for color, count in tab.run(COUNT_COLORS % picture)})


def luminance(color):
    """This and `contrast` are as WCAG defines them."""
    red, green, blue = [part / 255 / 12.92 if part <= 10 else ((part / 255 + 0.055) / 1.055) ** 2.4
                        for part in color]
    return 0.2126 * red + 0.7152 * green + 0.0722 * blue


def contrast(a, b):
    darker, lighter = sorted([luminance(a), luminance(b)])
    return (lighter + 0.05) / (darker + 0.05)


def ground(colors):
    return colors.most_common(1)[0][0]


def faint_words(tab, figure):
    faults = []
    for i, words in enumerate(tab.run(f"all('{figure} text').map(it => it.textContent)")):
        colors = colors_in(tab, f"all('{figure} text')[{i}]")
        best = max(contrast(color, ground(colors)) for color in colors if colors[color] >= 20)
        if best < 4.5:
            faults.append(f"in {figure}, '{words}' has a contrast of {best:.1f}")
    return faults


def faint_bill(tab, picture):
    """A thin bill leaves most of its box empty, so the middling shade there is what's behind it."""
    colors = colors_in(tab, f"""one("{picture} path[fill='#4a423c']")""")
    behind = sorted(colors.elements(), key=luminance)[colors.total() // 2]
    is_plain = colors[BROWN] >= 10 and contrast(BROWN, behind) >= 4.5
    return [] if is_plain else [f"in {picture}, the bill doesn't show"]


def faults_of_waders(tab):
    faults = faint_words(tab, "#bird-1") + faint_words(tab, "#bird-4")
    if colors_in(tab, "one('#bird-1 .figure')")[WHITE] < 200:
        faults.append("no. 1's cheek isn't white")
    for number, part, color in [(2, "mask", BLACK), (4, "bill", BROWN)]:
        colors = colors_in(tab, f"one('#bird-{number} .figure')")
        if colors[color] < 100 or contrast(color, ground(colors)) < 4.5:
            faults.append(f"no. {number}'s {part} doesn't show")
    for number in [1, 4]:
        tab.click(f"#name-{number}")
        faults += faint_words(tab, ".subject")
        faults += faint_bill(tab, ".subject") if number == 4 else []
        tab.click("[aria-label=Close]")
    return faults


def faults_of_sickle_bill(tab):
    """Finds no. 10 wherever it's drawn."""
    no_10 = "[aria-label^='sandy back, sickle bill']"
    faults = faint_bill(tab, f".plate {no_10}") + faint_bill(tab, f".living {no_10}")
    tab.click("#name-11")
    faults += faint_bill(tab, f".rival {no_10}")
    for step in ["[aria-label=Close]", "Identify", "Yes", "No"]:
        tab.click(step)
    assert tab.run("one('.question').textContent") == "Does it have a thin, down-curved bill?"
    faults += faint_bill(tab, ".sample")
    for step in ["Yes", "No"]:
        tab.click(step)
    faults += faint_bill(tab, f".found {no_10}")
    for _ in range(500):
        tab.click("Spot a mystery bird")
        if tab.run(f'one(".spyglass {no_10}") != null'):
            break
    return faults + faint_bill(tab, f".spyglass {no_10}")


def faults_of_marsh(tab):
    tab.first_visit()
    faults = faults_of_waders(tab)
    tab.click("[aria-label='Lock no. 4']")
    faults += [f"once no. 4 is locked, {fault}" for fault in faults_of_waders(tab)]
    return faults + faults_of_sickle_bill(tab)


def recolored(tab, where, css):
    """Compares these drawings in each theme with how they look by day."""
    def look(theme):
        set_theme(tab, theme)
        return [colors_in(tab, f"all({css!r})[{i}]") for i in range(tab.run(f"all({css!r}).length"))]

    by_day = look(DAY)
    assert by_day, f"{where} has no drawing"
    return [f"with {theme}, drawing {i + 1} in {where} isn't in its own colors"
            for theme in THEMES for i, colors in enumerate(look(theme))
            if is_recolored(by_day[i], colors)]


def faults_of_every_drawing(tab):
    tab.first_visit()
    faults = recolored(tab, "the guide", ".sheet svg[role=img]")
    tab.click("#name-4")
    faults += recolored(tab, "the enlarged view", "dialog svg[role=img]")
    for step in ["[aria-label=Close]", "Identify"]:
        tab.click(step)
    faults += recolored(tab, "a question", ".sample")
    while tab.run("one('.question') != null"):
        tab.click("No")
    faults += recolored(tab, "a verdict", ".found svg")
    tab.click("Spot a mystery bird")
    faults += recolored(tab, "the spyglass", ".spyglass")
    tab.click("Habitat")
    tab.show_picture(tab.saved_picture())
    return faults + recolored(tab, "the saved picture", "rect")


def is_recolored(light, dark):
    """Whether any patch has lost its color, or the ground has darkened."""
    patches = [color for color, count in light.items() if count >= 150 and luminance(color) < 0.6]
    return (any(dark[color] < light[color] / 2 for color in patches)
            or count_pale(dark) < 0.8 * count_pale(light))


def count_pale(colors):
    return sum(count for color, count in colors.items() if luminance(color) >= 0.6)


with open_tab() as tab:
    tab.resize(1280, 800, pixel_ratio=2)
    faults = []
    for theme in THEMES:
        set_theme(tab, theme)
        faults += [f"with {theme}, {fault}" for fault in faults_of_marsh(tab)]
    faults += faults_of_every_drawing(tab)

finish(faults)
