#!/usr/bin/env python3
"""Compares every drawing with how it looks by day, under every mix of the settings for dark pages."""
import itertools

from chromium import finish, open_tab
from pixels import Theme, colors_in_each, faint_words, luminance, set_theme

DAY, *THEMES = itertools.starmap(
    Theme, itertools.product(["light", "dark"], [False, True], [False, True]))

# A browser may treat a small drawing as an icon, so these go down to the smallest that there are.
# Each has a width, a pixel ratio, the size of the browser's font and a preset.
SCREENS = [(1280, 2, 16, "Marsh"), (390, 3, 16, "Lagoon"), (320, 3, 9, "Orchard")]


def recolored(tab, where, css, has_pointers=False):
    set_theme(tab, DAY)
    by_day, faults = colors_in_each(tab, css), []
    for theme in THEMES:
        set_theme(tab, theme)
        found = [f"drawing {i + 1} in {where} isn't in its own colors"
                 for i, colors in enumerate(colors_in_each(tab, css))
                 if is_recolored(by_day[i], colors)]
        found += faint_words(tab, css) if has_pointers else []
        faults += [f"with {theme}, {fault}" for fault in found]
    return faults


def is_recolored(light, dark):
    """Whether any patch has lost its color, or the ground has darkened."""
    patches = [color for color, count in light.items() if count >= 150 and luminance(color) < 0.6]
    return (any(dark[color] < light[color] / 2 for color in patches)
            or count_pale(dark) < 0.8 * count_pale(light))


def count_pale(colors):
    return sum(count for color, count in colors.items() if luminance(color) >= 0.6)


def faults_of_every_drawing(tab, width, pixel_ratio):
    # The window is tall enough to show all the drawings at once, clear of the tray.
    tab.resize(width, 800, pixel_ratio)
    tab.resize(width, tab.run("one('main').offsetHeight") + 1000, pixel_ratio)
    faults = recolored(tab, "the guide", ".sheet svg[role=img]", has_pointers=True)
    tab.resize(width, 1200, pixel_ratio)
    tab.click("#name-4")
    faults += recolored(tab, "the enlarged view", "dialog svg[role=img]", has_pointers=True)
    for step in ["[aria-label=Close]", "Identify"]:
        tab.click(step)
    faults += recolored(tab, "a question", ".sample")
    while tab.run("one('.question') != null"):
        tab.click("No")
    faults += recolored(tab, "a verdict", ".found svg")
    tab.click("Spot a mystery bird")
    return faults + recolored(tab, "the spyglass", ".spyglass")


with open_tab() as tab:
    faults = []
    for width, pixel_ratio, font_size, preset in SCREENS:
        tab.call("Page.setFontSizes", fontSizes={"standard": font_size})
        tab.first_visit()
        tab.click(preset)
        faults += [f"at {width} pixels, {fault}"
                   for fault in faults_of_every_drawing(tab, width, pixel_ratio)]

    tab.resize(1280, 800, pixel_ratio=2)
    tab.first_visit()
    tab.show_picture(tab.saved_picture())
    faults += recolored(tab, "the saved picture", "rect")

finish(faults)
