#!/usr/bin/env -S python3 -B
"""Prints lists of many lengths, and checks that the farm's name is on the same sheet as the count."""
import json
import sys

from helpers.chromium import new_profile, open_tab, serve_site
from helpers.pdf import print_sheets, sheet_with
from helpers.saves import application, chosen, load, named

INCHES = {"US Letter": (8.5, 11), "A4": (8.27, 11.69), "US Letter on its side": (11, 8.5)}


def hill_farm(crops, unfinished=0):
    """Each crop lengthens the one paper, and each unfinished product the warning above it."""
    products = [{"id": n, "name": f"Squash {n}", "sales": 100} for n in range(crops + unfinished)]
    answers = []
    for n in range(crops):
        answers += [
            ({"product": n}, chosen(route="grown", harvest="from_crop") | named(crop_name=f"squash {n}")),
            ({"crop": f"squash {n}"}, chosen(land="own_land", tending="own_work", top_up="no_top_up")),
        ]
    return application(products, answers, farm="Hill Farm")


def problems_with(tab, title, farm, count):
    tab.click("3. Papers")
    tab.expect_text(count)

    # A PDF's text is hard to read back, so the name and the count get colors to be found by.
    for color, text in enumerate([farm, count]):
        tab.run(f"""[...document.querySelectorAll("main > section *, .sign")]
          .find(it => it.textContent == {json.dumps(text)} && !it.children.length)
          .style.color = "rgb(255 255 {color})" """)
    for paper, (width, height) in INCHES.items():
        sheets = print_sheets(tab, paperWidth=width, paperHeight=height)
        of_name, of_count = sheet_with(0, sheets), sheet_with(1, sheets)
        if of_name is None or of_name != of_count:
            yield f"{title}, {paper}: the name is on sheet {of_name}, and the count on {of_count}"


with new_profile() as profile, open_tab(serve_site(), profile) as tab:
    problems = list(problems_with(tab, "the example", "Crabtree Hill Orchard", "0 of 5 received"))

    for crops, unfinished in [(1, 0), (17, 0), (30, 0), (12, 8)]:
        load(tab, hill_farm(crops, unfinished))
        problems += problems_with(tab, f"{crops} crops and {unfinished} unfinished", "Hill Farm", "0 of 1 received")

sys.exit("\n".join(problems) or None)
