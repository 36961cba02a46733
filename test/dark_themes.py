#!/usr/bin/env python3
"""Looks for the pointers' words and the darkest features of the opening plate, on a dark page."""
from chromium import finish, open_tab
from pixels import Theme, colors_in, contrast, faint_words, ground, luminance, set_theme

THEMES = [Theme("light", darkens=True), Theme("dark", darkens=True),
          Theme("light", forces_colors=True), Theme("dark", forces_colors=True)]
WHITE, BLACK, BROWN = (0xFF, 0xFD, 0xF6), (0x26, 0x22, 0x1F), (0x4A, 0x42, 0x3C)


def faint_bill(tab, picture):
    """A thin bill leaves most of its box empty, so the middling shade there is what's behind it."""
    colors = colors_in(tab, f"{picture} path[fill='#4a423c']")
    behind = sorted(colors.elements(), key=luminance)[colors.total() // 2]
    is_plain = colors[BROWN] >= 10 and contrast(BROWN, behind) >= 4.5
    return [] if is_plain else [f"in {picture}, the bill doesn't show"]


def faults_of_waders(tab):
    faults = faint_words(tab, "#bird-1") + faint_words(tab, "#bird-4")
    if colors_in(tab, "#bird-1 .figure")[WHITE] < 200:
        faults.append("no. 1's cheek isn't white")
    for number, part, color in [(2, "mask", BLACK), (4, "bill", BROWN)]:
        colors = colors_in(tab, f"#bird-{number} .figure")
        if colors[color] < 100 or contrast(color, ground(colors)) < 4.5:
            faults.append(f"no. {number}'s {part} doesn't show")
    for number in [1, 4]:
        tab.click(f"#name-{number}")
        faults += faint_words(tab, ".subject")
        faults += faint_bill(tab, ".subject") if number == 4 else []
        tab.click("[aria-label=Close]")
    return faults


def faults_of_sickle_bill(tab):
    """Finds no. 10 wherever it's drawn."""
    no_10 = "[aria-label^='sandy back, sickle bill']"
    faults = faint_bill(tab, f".plate {no_10}") + faint_bill(tab, f".living {no_10}")
    tab.click("#name-11")
    faults += faint_bill(tab, f".rival {no_10}")
    for step in ["[aria-label=Close]", "Identify", "Yes", "No"]:
        tab.click(step)
    assert tab.run("one('.question').textContent") == "Does it have a thin, down-curved bill?"
    faults += faint_bill(tab, ".sample")
    for step in ["Yes", "No"]:
        tab.click(step)
    faults += faint_bill(tab, f".found {no_10}")
    for _ in range(500):
        tab.click("Spot a mystery bird")
        if tab.run(f'one(".spyglass {no_10}") != null'):
            break
    return faults + faint_bill(tab, f".spyglass {no_10}")


def faults_of_marsh(tab):
    tab.first_visit()
    faults = faults_of_waders(tab)
    tab.click("[aria-label='Lock no. 4']")
    faults += [f"once no. 4 is locked, {fault}" for fault in faults_of_waders(tab)]
    return faults + faults_of_sickle_bill(tab)


faults = []
with open_tab() as tab:
    tab.resize(1280, 800, pixel_ratio=2)
    for theme in THEMES:
        set_theme(tab, theme)
        faults += [f"with {theme}, {fault}" for fault in faults_of_marsh(tab)]

with open_tab("--enable-features=WebContentsForceDark") as tab:
    tab.resize(1280, 800, pixel_ratio=2)
    faults += [f"with Chromium's own setting, {fault}" for fault in faults_of_marsh(tab)]
    assert luminance(ground(colors_in(tab, "h1"))) < 0.1, "the setting didn't darken the page"

finish(faults)
