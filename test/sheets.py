#!/usr/bin/env -S python3 -B
"""Prints the last step to a PDF, since a page test never splits it into sheets."""
import json
import sys

from helpers.chromium import new_profile, open_tab, serve_site
from helpers.pdf import print_sheets, sheet_with


def bought_in(product):
    trail = {"route": {"choice": "bought"}, "seller": {"choice": "farm"}, "farm_name": {"name": "Voss"}}
    return [({"product": product}, trail), ({"business": "voss"}, {"distance": {"number": 9}})]


def pooled(product):
    """The trail with the longest note: a pool, a crop that's topped up, and a farm too far away."""
    def chosen(**choices):
        return {question: {"choice": choice} for question, choice in choices.items()}

    return [
        ({"product": product}, chosen(route="made", process="pressed", press="mill")),
        ({"product": product}, {"mill_name": {"name": "Kessler"}, "crop_name": {"name": "winter squash"}}),
        ({"batch": [product, "kessler"]},
         chosen(crop_batch="crop_pooled", crop_pool="crop_pool_listed")),
        ({"crop": "winter squash"},
         chosen(land="own_land", tending="own_work", top_up="some_top_up", top_up_seller="top_up_farm")),
        ({"crop": "winter squash"}, {"top_up_share": {"number": 40}, "top_up_farm_name": {"name": "Dunmore Farm"}}),
        ({"business": "dunmore farm"}, {"distance": {"number": 120}}),
    ]


def blended(product):
    """A note that names each of ten sources."""
    trail = {"route": {"choice": "grown"}, "harvest": {"choice": "from_crop"}, "crop_name": {"name": "gourd 0"}}
    bought = {"land": {"choice": "other_land"}, "seller": {"choice": "wholesaler"}}
    return [({"product": product}, trail)] + [({"crop": f"gourd {n}"}, bought) for n in range(10)]


def stall_with_notes(count, trail):
    """An application whose products are all resale, so that each gets a note."""
    products = [{"id": n, "name": f"Squash {n}", "sales": 100 * n} for n in range(1, count + 1)]
    answers = []
    for product in products:
        if trail is blended:
            product["blend"] = {"added": [{"kind": "crop", "name": f"gourd {n}", "percent": n} for n in range(1, 10)]}
        for subject, given in trail(product["id"]):
            for question, answer in given.items():
                entry = [{"subject": subject, "question": question}, answer]
                if entry not in answers:
                    answers.append(entry)
    return json.dumps({"products": products, "answers": answers, "next_id": count + 1})


# A PDF's text is hard to read back, so this gives each piece a color of its own to be found by.
# It returns each heading, with its color and that of the text after it.
COLOR_THE_TEXT = """
  [...document.querySelectorAll("section :is(h2, h3, p, dd), figcaption *, footer :is(h2, h3, p)")]
    .flatMap((piece, i) => {
      piece.style.color = `rgb(255 255 ${i})`
      return piece.matches("h2, h3") ? [[piece.textContent, i, i + 1]] : []
    })
"""

address = serve_site()
problems = []
with new_profile() as profile, open_tab(address, profile) as tab:
    # Stet chooses the key that the application is saved under, so have the page save one.
    tab.click("A cider mill")
    key = "Object.keys(localStorage).find(key => key.endsWith('application'))"
    tab.wait_for(key)

    stalls = [(n, bought_in) for n in [1, 3, 5, 7, 9, 11, 14, 20, 30]] + [(n, pooled) for n in [3, 4, 30]]
    stalls += [(n, blended) for n in [1, 4]]
    for notes, trail in stalls:
        tab.run(f"localStorage[{key}] = {json.dumps(stall_with_notes(notes, trail))}")
        tab.load()
        tab.click("3. Papers")
        tab.expect_text(f"For the squash {notes}." if trail is bought_in else f"Squash {notes}Not allowed.")
        headings = tab.run(COLOR_THE_TEXT)
        for way_up in ["portrait", "landscape"]:
            sheets = print_sheets(tab, landscape=way_up == "landscape")
            blank = sum(b" Tj" not in sheet for sheet in sheets)  # Tj draws text.
            if blank or not sheets:
                problems.append(f"{notes} notes, {way_up}: {blank} of {len(sheets)} sheets are blank")
            for heading, color, next_color in headings:
                sheet = sheet_with(color, sheets)
                if sheet is None or sheet != sheet_with(next_color, sheets):
                    problems.append(f'{notes} notes, {way_up}: "{heading}" is apart from its text')

sys.exit("\n".join(problems) or None)
