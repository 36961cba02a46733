"""Has the browser darken the page, and counts the colors that it then shows."""
from collections import Counter, namedtuple

Theme = namedtuple("Theme", "scheme forces_colors darkens", defaults=["light", False, False])

COUNT_COLORS = """(async () => {
  const bytes = Uint8Array.from(atob("%s"), letter => letter.charCodeAt(0));
  const picture = await createImageBitmap(new Blob([bytes]));
  const pen = new OffscreenCanvas(picture.width, picture.height).getContext("2d");
  pen.drawImage(picture, 0, 0);
  return %s.map(box => {
    const pixels = pen.getImageData(...box.map(it => Math.round(it * devicePixelRatio))).data;
    const counts = new Map();
    for (const pixel of new Uint32Array(pixels.buffer)) counts.set(pixel, 1 + (counts.get(pixel) ?? 0));
    return [...counts].map(([pixel, count]) => [[0, 8, 16].map(by => pixel >> by & 255), count]);
  });
})()"""


def set_theme(tab, theme):
    tab.call("Emulation.setEmulatedMedia", features=[
        {"name": "prefers-color-scheme", "value": theme.scheme},
        {"name": "forced-colors", "value": "active" if theme.forces_colors else "none"}])
    tab.call("Emulation.setAutoDarkModeOverride", enabled=theme.darkens)


def colors_in_each(tab, css):
    """How many pixels of each color there are inside each element's border, square or round."""
    boxes = tab.run(f"""
        for (const animation of document.getAnimations()) animation.finish();
        one({css!r}).scrollIntoView({{ block: "center" }});
        all({css!r}).map(element => {{
          const box = element.getBoundingClientRect();
          const style = getComputedStyle(element);
          // A border may be rounded to the next pixel, so it's given twice its width.
          const rim = style.borderRadius == "50%" ? 0.16 * box.width : 2 * parseFloat(style.borderWidth);
          return [box.left + scrollX + rim, box.top + scrollY + rim,
                  box.right + scrollX - rim, box.bottom + scrollY - rim];
        }})""")
    lefts, tops, rights, bottoms = zip(*boxes)
    x, y = int(min(lefts)), int(min(tops))
    clip = {"x": x, "y": y, "width": max(rights) + 2 - x, "height": max(bottoms) + 2 - y, "scale": 1}
    picture = tab.call("Page.captureScreenshot", clip=clip, optimizeForSpeed=True)["data"]
    parts = [[left - x, top - y, right - left, bottom - top] for left, top, right, bottom in boxes]
    return [Counter({tuple(color): count for color, count in counts})
            for counts in tab.run(COUNT_COLORS % (picture, parts))]


def colors_in(tab, css):
    [colors] = colors_in_each(tab, css)
    return colors


def luminance(color):
    """This and `contrast` are as WCAG defines them."""
    red, green, blue = [part / 255 / 12.92 if part <= 10 else ((part / 255 + 0.055) / 1.055) ** 2.4
                        for part in color]
    return 0.2126 * red + 0.7152 * green + 0.0722 * blue


def contrast(a, b):
    darker, lighter = sorted([luminance(a), luminance(b)])
    return (lighter + 0.05) / (darker + 0.05)


def ground(colors):
    return colors.most_common(1)[0][0]


def faint_words(tab, figure):
    faults = []
    all_words = tab.run(f"all('{figure} text').map(it => it.textContent)")
    for words, colors in zip(all_words, colors_in_each(tab, f"{figure} text")):
        best = max(contrast(color, ground(colors)) for color in colors if colors[color] >= 20)
        if best < 4.5:
            faults.append(f"in {figure}, '{words}' has a contrast of {best:.1f}")
    return faults
