#!/usr/bin/env -S python3 -B
"""Prints the last step to a PDF, since a page test never splits it into sheets."""
import sys

from helpers.chromium import new_profile, open_tab, serve_site
from helpers.pdf import print_sheets, sheet_with
from helpers.saves import application, chosen, load, named


def bought_in(product):
    trail = chosen(route="bought", seller="farm") | named(farm_name="Voss")
    return [({"product": product}, trail), ({"business": "voss"}, {"distance": {"number": 9}})]


def pooled(product):
    """The trail with the longest note: a pool, a crop that's topped up, and a farm too far away."""
    return [
        ({"product": product}, chosen(route="made", process="pressed", press="mill")),
        ({"product": product}, named(mill_name="Kessler", crop_name="winter squash")),
        ({"batch": [product, "kessler"]},
         chosen(crop_batch="crop_pooled", crop_pool="crop_pool_listed")),
        ({"crop": "winter squash"},
         chosen(land="own_land", tending="own_work", top_up="some_top_up", top_up_seller="top_up_farm")),
        ({"crop": "winter squash"}, {"top_up_share": {"number": 40}} | named(top_up_farm_name="Dunmore Farm")),
        ({"business": "dunmore farm"}, {"distance": {"number": 120}}),
    ]


def blended(product):
    """A note that names each of ten sources."""
    trail = chosen(route="grown", harvest="from_crop") | named(crop_name="gourd 0")
    bought = chosen(land="other_land", seller="wholesaler")
    return [({"product": product}, trail)] + [({"crop": f"gourd {n}"}, bought) for n in range(10)]


def stall_with_notes(count, trail):
    """An application whose products are all resale, so that each gets a note."""
    products = [{"id": n, "name": f"Squash {n}", "sales": 100 * n} for n in range(1, count + 1)]
    if trail is blended:
        added = [{"kind": "crop", "name": f"gourd {n}", "percent": n} for n in range(1, 10)]
        for product in products:
            product["blends"] = [["crop_name", {"added": added}]]
    return application(products, [answers for product in products for answers in trail(product["id"])])


# A PDF's text is hard to read back, so this gives each piece a color of its own to be found by.
# It returns each heading, with its color and that of the text after it.
COLOR_THE_TEXT = """
  [...document.querySelectorAll("section :is(h2, h3, p, dd), figcaption *, footer :is(h2, h3, p)")]
    .flatMap((piece, i) => {
      piece.style.color = `rgb(255 255 ${i})`
      return piece.matches("h2, h3") ? [[piece.textContent, i, i + 1]] : []
    })
"""

address = serve_site()
problems = []
with new_profile() as profile, open_tab(address, profile) as tab:
    stalls = [(n, bought_in) for n in [1, 3, 5, 7, 9, 11, 14, 20, 30]] + [(n, pooled) for n in [3, 4, 30]]
    stalls += [(n, blended) for n in [1, 4]]
    for notes, trail in stalls:
        load(tab, stall_with_notes(notes, trail))
        tab.click("3. Papers")
        tab.expect_text(f"For the squash {notes}." if trail is bought_in else f"Squash {notes}Not allowed.")
        if trail is blended:
            tab.expect_text("Someone else grew the gourd 9.")
        headings = tab.run(COLOR_THE_TEXT)
        for way_up in ["portrait", "landscape"]:
            sheets = print_sheets(tab, landscape=way_up == "landscape")
            blank = sum(b" Tj" not in sheet for sheet in sheets)  # Tj draws text.
            if blank or not sheets:
                problems.append(f"{notes} notes, {way_up}: {blank} of {len(sheets)} sheets are blank")
            for heading, color, next_color in headings:
                sheet = sheet_with(color, sheets)
                if sheet is None or sheet != sheet_with(next_color, sheets):
                    problems.append(f'{notes} notes, {way_up}: "{heading}" is apart from its text')

sys.exit("\n".join(problems) or None)
