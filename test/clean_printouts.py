#!/usr/bin/env python3
"""Checks that a printout doesn't show where she last was, and that the screen still does."""
import base64
import re
import zlib

from chromium import finish, open_tab

GO_TO_B = "#couplet-A a[href='#couplet-B']"


def printout(tab, has_backgrounds):
    """All that's drawn on each sheet of Letter paper."""
    tab.run("for (const animation of document.getAnimations()) animation.finish()")
    reply = tab.call("Page.printToPDF", printBackground=has_backgrounds)
    pdf = base64.b64decode(reply["data"])
    starts = [re.search(rb"\n%b 0 obj\n.*?stream\n" % contents, pdf, re.S).end()
              for contents in re.findall(rb"/Contents (\d+) 0 R", pdf)]
    assert starts, "nothing was printed"
    return [zlib.decompressobj().decompress(pdf[start:]) for start in starts]


def printouts(tab):
    return [printout(tab, has_backgrounds) for has_backgrounds in [False, True]]


def differences(tab, untouched, when):
    return [f"{when}, the printout {how} backgrounds has changed"
            for how, before, now in zip(["without", "with"], untouched, printouts(tab))
            if before != now]


def tab_to(tab, css):
    for _ in range(100):
        tab.press("Tab")
        if tab.run(f"document.activeElement.matches({css!r})"):
            return
    raise AssertionError(f"Tab doesn't reach {css}")


def faults_with_focus_on(tab, css, untouched):
    is_boxed = f"""document.activeElement.matches({css!r})
                   && getComputedStyle(document.activeElement).outlineStyle == 'solid'"""
    was_boxed = tab.run(is_boxed)
    faults = differences(tab, untouched, f"with the focus on {css}")
    return faults + ([] if was_boxed and tab.run(is_boxed) else [f"{css} has no box on the screen"])


def faults_of_plate(tab):
    tab.first_visit()
    untouched = printouts(tab)
    tab.point_at("#name-2", clicks=True)
    tab.press("Escape")
    faults = faults_with_focus_on(tab, "#name-2", untouched)

    tab_to(tab, GO_TO_B)
    faults += faults_with_focus_on(tab, GO_TO_B, untouched)
    tab.press("Enter")
    faults += differences(tab, untouched, "after going to B")
    if tab.run("getComputedStyle(one('#couplet-B')).backgroundColor") != "rgb(244, 232, 201)":
        faults.append("question B isn't shaded on the screen")
    return faults


def faults_of_enlarged_bird(tab):
    tab.first_visit()
    tab.point_at("#name-4", clicks=True)
    tab.point_at("#species-name")
    untouched = printouts(tab)
    tab_to(tab, ".rival button")
    assert tab.run("document.activeElement.textContent") == "3 Russet Slopwit"
    return faults_with_focus_on(tab, ".rival button", untouched)


def wander(tab, within):
    """Stops wherever Tab does, points at each control and follows each link, saying what it did."""
    tab.run("window.reached = new Set()")
    for _ in range(200):
        tab.press("Tab")
        if tab.run("reached.has(document.activeElement)"):
            break
        stop = tab.run("""const it = document.activeElement; reached.add(it);
                          it.id || it.ariaLabel || it.textContent.slice(0, 30)""")
        yield f"with the focus on '{stop}'"

    controls = tab.run(f"""all("a, button:enabled:not([tabindex='-1'])", one({within!r})).map((it, i) => {{
        it.dataset.control = i;
        return [it.ariaLabel ?? it.textContent, it.tagName == "A"];
    }})""")
    assert controls and tab.run("reached.size") >= len(controls), "Tab missed some controls"
    for i, (words, is_link) in enumerate(controls):
        tab.point_at(f"{within} [data-control='{i}']", clicks=is_link)
        yield f"after following '{words}'" if is_link else f"with the mouse on '{words}'"


def faults_of_wandering(tab, within):
    """Backgrounds are on, since they only add to what's printed."""
    tab.point_at(f"{within} h2")
    untouched = printout(tab, has_backgrounds=True)
    return [f"in {within}, {when}, the printout has changed" for when in wander(tab, within)
            if printout(tab, has_backgrounds=True) != untouched]


with open_tab() as tab:
    faults = faults_of_plate(tab) + faults_of_enlarged_bird(tab)

    # A second place adds controls, and a short window makes the enlarged view scroll.
    tab.resize(1280, 500)
    for within, opener in [("main", "[aria-label='Lock no. 4']"), ("dialog", "#name-4")]:
        tab.first_visit()
        for step in ["Add a place", opener]:
            tab.click(step)
        faults += faults_of_wandering(tab, within)

finish(faults)
