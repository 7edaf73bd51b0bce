#!/usr/bin/env -S python3 -B
"""Measures the letters on the crates' labels, and checks that none loses its top or its bottom."""
import sys

from helpers.chromium import new_profile, open_tab, serve_site
from helpers.saves import application, chosen, load

# A line that there's no room for may be left out, but no line may be shown in part.
CUT_LETTERS = """
  [...document.querySelectorAll(".label :is(b, .sales)")].flatMap(piece => {
    const label = piece.closest(".label"), style = getComputedStyle(piece), text = piece.firstChild
    if (getComputedStyle(label).opacity == 0 || style.fontSize == "0px") return []

    const frames = [piece, label, label.parentNode].map(frame => frame.getBoundingClientRect())
    const top = Math.max(...frames.map(it => it.top)), bottom = Math.min(...frames.map(it => it.bottom))
    const ruler = new OffscreenCanvas(1, 1).getContext("2d")
    ruler.font = `${style.fontWeight} ${style.fontSize} ${style.fontFamily}`
    const cut = [...text.data].filter((letter, i) => {
      const range = new Range(), ink = ruler.measureText(letter)
      range.setStart(text, i)
      range.setEnd(text, i + 1)
      const baseline = range.getBoundingClientRect().top + ink.fontBoundingBoxAscent
      const head = baseline - ink.actualBoundingBoxAscent, foot = baseline + ink.actualBoundingBoxDescent
      const is_whole = top <= head + 0.25 && foot - 0.25 <= bottom, is_left_out = i > 0 && head >= bottom - 0.25
      return letter != " " && !is_whole && !is_left_out
    })
    return cut.length ? [`"${text.data}" has "${cut.join("")}" cut`] : []
  })
"""
SHOWN = """
  [...document.querySelectorAll(".label b")]
    .filter(name => getComputedStyle(name.parentNode).opacity == 1 && name.scrollHeight <= name.clientHeight + 1)
    .map(name => name.textContent).sort()
"""


def stall(products, is_resale=False):
    """Resale gets a pin, which leaves its label less room."""
    listed = [{"id": n, "name": name, "sales": sales} for n, (name, sales) in enumerate(products)]
    answers = [({"product": n}, chosen(route="bought", seller="wholesaler")) for n in range(len(listed))]
    return application(listed, answers if is_resale else [])


def problems_at_each_width(tab, all_names=None):
    for width, height, media in [(1280, 800, "screen"), (1920, 1080, "screen"), (360, 740, "screen"), (718, 1047, "print")]:
        tab.call("Emulation.setDeviceMetricsOverride", width=width, height=height, deviceScaleFactor=1, mobile=False)
        tab.call("Emulation.setEmulatedMedia", media=media, features=[{"name": "prefers-reduced-motion", "value": "reduce"}])
        yield from (f"at {width} pixels, {cut}" for cut in tab.run(CUT_LETTERS))
        if all_names and tab.run(SHOWN) != sorted(all_names):
            yield f"at {width} pixels, only {tab.run(SHOWN)} show all their lines"


with new_profile() as profile, open_tab(serve_site(), profile) as tab:
    problems = list(problems_at_each_width(tab, all_names=[
        "Apples", "Sweet cider", "Apple butter", "Peaches", "Sour cherries", "Sweet corn", "Cheddar",
        "Maple syrup", "Apple pies"]))

    for is_resale in [False, True]:
        load(tab, stall([("Eggs", 9000), ("Jam", 1000)], is_resale))
        problems += problems_at_each_width(tab, all_names=["Eggs", "Jam"])

        for sales in [850, 1400, 2000, 3000]:
            load(tab, stall([("Eggs", 9000), ("Épicé jelly, in gingham-topped jugs and jars by the quart", sales)], is_resale))
            problems += problems_at_each_width(tab)

        load(tab, stall([(f"Ägg {n}" + " jugs" * (n % 7), 10 * n * n) for n in range(1, 31)], is_resale))
        problems += problems_at_each_width(tab)

sys.exit("\n".join(problems) or None)
