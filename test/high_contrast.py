#!/usr/bin/env python3
"""With forced colors on, the chart's marks can be seen, and so can their samples in its key."""
import json
import sys

sys.dont_write_bytecode = True
from support.chromium import open_tab


def open_amara(tab, today, trip):
    """She's away on the days of `trip`, and works on Saturdays."""
    tab.send("Page.addScriptToEvaluateOnNewDocument", source=f"Date.now = () => Date.parse('{today}T12:00')")
    tab.visit(wait_for="h1")
    tab.run("localStorage.clear()")
    tab.visit(wait_for="button b")
    tab.run("[...document.querySelectorAll('button b')].find(it => it.textContent == 'Amara').click()")
    tab.wait_for(".chart")
    days_off = json.dumps([{"workday": "saturday"}, {"trip": {"first": trip[0], "last": trip[1]}}])
    tab.run(f"localStorage.answers = JSON.stringify({{...JSON.parse(localStorage.answers), days_off: {days_off}}})")
    tab.visit(wait_for=".chart")


def force_colors(tab, theme, width):
    tab.send("Emulation.setDeviceMetricsOverride", width=width, height=1400, deviceScaleFactor=1, mobile=False)
    tab.send("Emulation.setEmulatedMedia", features=[
        {"name": "forced-colors", "value": "active"},
        {"name": "prefers-color-scheme", "value": theme},
        {"name": "prefers-reduced-motion", "value": "reduce"},
    ])


def luminance(color):
    linear = [it / 3294.6 if it <= 10 else ((it / 255 + 0.055) / 1.055) ** 2.4 for it in color]
    return 0.2126 * linear[0] + 0.7152 * linear[1] + 0.0722 * linear[2]


def stands_out(color, other):
    """WCAG asks for a contrast of 3 to 1 in a chart."""
    darker, lighter = sorted([luminance(color), luminance(other)])
    return lighter + 0.05 >= 3 * (darker + 0.05)


def pixels_of(tab, selector):
    """For each element, the places that it covers."""
    boxes = tab.run(f"""[...document.querySelectorAll("{selector}")].map(it => it.getBoundingClientRect())
        .map(box => [box.left, box.top, box.right, box.bottom].map(Math.round))""")
    return [[(x, y) for y in range(top, bottom) for x in range(left, right)] for left, top, right, bottom in boxes]


def picture_without(tab, kind):
    tab.run(f"window.marks = [...document.querySelectorAll('.timeline .{kind}')]")
    tab.run(f"marks.forEach(it => it.classList.remove('{kind}'))")
    picture = tab.picture()
    tab.run(f"marks.forEach(it => it.classList.add('{kind}'))")
    return picture


def faults(tab, kinds):
    drawn = tab.picture()
    for kind in kinds:
        bare = picture_without(tab, kind)
        for place in ["chart", "legend"]:
            inks = [sum(stands_out(drawn(*at), bare(*at)) for at in mark)
                    for mark in pixels_of(tab, f".{place} .{kind}")]
            if min(inks, default=0) < 16:
                yield f"{kind} can't be seen in the {place}"


found = []
with open_tab(seconds=240) as tab:
    open_amara(tab, "2027-03-01", trip=("2027-03-06", "2027-03-07"))
    for theme in ["light", "dark"]:
        force_colors(tab, theme, width=1200)
        kinds = ["waiting", "valid", "shown", "expires", "finish", "trip", "workday"]
        found += [f"{theme}: {fault}" for fault in faults(tab, kinds)]

sys.exit("\n".join(found) or None)
