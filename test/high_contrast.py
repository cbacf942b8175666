#!/usr/bin/env python3
"""With forced colors on, every mark in the chart can be seen, told from the others, and found in its key."""
import itertools
import json
import sys

sys.dont_write_bytecode = True
from support.chromium import open_tab


def open_amara(tab, today, trip):
    """She's away on the days of `trip`, and works on Saturdays."""
    tab.send("Page.addScriptToEvaluateOnNewDocument", source=f"Date.now = () => Date.parse('{today}T12:00')")
    tab.visit(wait_for="h1")
    tab.run("localStorage.clear()")
    tab.visit(wait_for="button b")
    tab.run("[...document.querySelectorAll('button b')].find(it => it.textContent == 'Amara').click()")
    tab.wait_for(".chart")
    days_off = json.dumps([{"workday": "saturday"}, {"trip": {"first": trip[0], "last": trip[1]}}])
    tab.run(f"localStorage.answers = JSON.stringify({{...JSON.parse(localStorage.answers), days_off: {days_off}}})")
    tab.visit(wait_for=".chart")


def force_colors(tab, theme, width):
    tab.send("Emulation.setDeviceMetricsOverride", width=width, height=1400, deviceScaleFactor=1, mobile=False)
    tab.send("Emulation.setEmulatedMedia", features=[
        {"name": "forced-colors", "value": "active"},
        {"name": "prefers-color-scheme", "value": theme},
        {"name": "prefers-reduced-motion", "value": "reduce"},
    ])


def luminance(color):
    linear = [it / 3294.6 if it <= 10 else ((it / 255 + 0.055) / 1.055) ** 2.4 for it in color]
    return 0.2126 * linear[0] + 0.7152 * linear[1] + 0.0722 * linear[2]


def stands_out(color, other):
    """WCAG asks for a contrast of 3 to 1 in a chart."""
    darker, lighter = sorted([luminance(color), luminance(other)])
    return lighter + 0.05 >= 3 * (darker + 0.05)


def pixels_of(tab, selector):
    """For each element, the places that it covers."""
    boxes = tab.run(f"""[...document.querySelectorAll("{selector}")].map(it => it.getBoundingClientRect())
        .map(box => [box.left, box.top, box.right, box.bottom].map(Math.round))""")
    return [[(x, y) for y in range(top, bottom) for x in range(left, right)] for left, top, right, bottom in boxes]


def picture_without(tab, kind):
    tab.run(f"window.marks = [...document.querySelectorAll('.timeline .{kind}')]")
    tab.run(f"marks.forEach(it => it.classList.remove('{kind}'))")
    picture = tab.picture()
    tab.run(f"marks.forEach(it => it.classList.add('{kind}'))")
    return picture


def paints(tab, selector):
    """Each distinct pair of classes and paint among the elements. Any with no text is a mark."""
    return set(map(tuple, tab.run(f"""[...document.querySelectorAll("{selector}:empty")].map(it => {{
        const {{ background, borderWidth, borderStyle, borderColor, boxShadow, opacity }} = getComputedStyle(it)
        return [it.className, [background, borderWidth, borderStyle, borderColor, boxShadow, opacity].join()]
    }})""")))


def shape(sample, picture):
    """The places in a sample that stand out from the page, whatever their hue."""
    left, top = sample[0]
    return {(x - left, y - top) for x, y in sample if stands_out(picture(x, y), picture(left - 4, top))}


def faults(tab):
    marks, samples = paints(tab, ".chart span"), paints(tab, ".legend i")
    if len(marks) < 7:
        yield f"the chart has only {len(marks)} kinds of mark"

    for classes, _ in marks ^ samples:
        yield f"{classes} differs between the chart and its key"

    # A mark has to stand out from whatever it's drawn over, and not be hidden by another.
    drawn = tab.picture()
    for kind in sorted({kind for classes, _ in marks for kind in classes.split()}):
        bare = picture_without(tab, kind)
        for place in ["chart", "legend"]:
            inks = [sum(stands_out(drawn(*at), bare(*at)) for at in mark)
                    for mark in pixels_of(tab, f".{place} .{kind}")]
            if min(inks, default=0) < 16:
                yield f"{kind} can't be seen in the {place}"

    # A theme may have hardly any hues, so two samples have to differ in a tenth of their area.
    names = tab.run("[...document.querySelectorAll('.legend li')].map(it => it.textContent.trim())")
    for (name, sample), (other_name, other) in itertools.combinations(zip(names, pixels_of(tab, ".legend i")), 2):
        if len(shape(sample, drawn) ^ shape(other, drawn)) < max(len(sample), len(other)) / 10:
            yield f"{name} looks like {other_name}"


found = []
with open_tab(seconds=240) as tab:
    # The second chart has a holiday, on June 14.
    for today, trip, width in [("2027-03-01", ("2027-03-06", "2027-03-07"), 1200),
                               ("2027-05-17", ("2027-05-22", "2027-05-23"), 500)]:
        open_amara(tab, today, trip)
        for theme in ["light", "dark"]:
            force_colors(tab, theme, width)
            found += [f"{today}, {theme}: {fault}" for fault in faults(tab)]

sys.exit("\n".join(found) or None)
