#!/usr/bin/env -S python3 -B
"""Looks for ink in the printout's boxes, since a page test can't see how a tick is drawn."""
import json

from helpers.chromium import new_profile, open_tab, serve_site

# The part of each box that's inside its border.
INSIDES = """
  [...document.querySelectorAll(".paper input")].map(box => {
    const { x, y, width, height } = box.getBoundingClientRect()
    return { x: x + scrollX + 3, y: y + scrollY + 3, width: width - 6, height: height - 6, scale: 4 }
  })
"""


def inked_part(tab, area):
    """How much of the area would be black, in black and white."""
    picture = tab.call("Page.captureScreenshot", clip=area, captureBeyondViewport=True)["data"]
    return tab.run(f"""(async () => {{
      const bytes = Uint8Array.from(atob({json.dumps(picture)}), letter => letter.charCodeAt())
      const picture = await createImageBitmap(new Blob([bytes]))
      const canvas = new OffscreenCanvas(picture.width, picture.height).getContext("2d")
      canvas.drawImage(picture, 0, 0)
      const greens = canvas.getImageData(0, 0, picture.width, picture.height).data.filter((_, i) => i % 4 == 1)
      return greens.filter(green => green < 128).length / greens.length
    }})()""")


with new_profile() as profile, open_tab(serve_site(), profile) as tab:
    for label in ["3. Papers", "Received: Farm map", "Received: Home kitchen permit"]:
        tab.click(label)
    tab.expect_text("2 of 5 received")
    tab.call("Emulation.setEmulatedMedia", media="print")

    ink = [inked_part(tab, area) for area in tab.run(INSIDES)]
    marks = ["empty" if part == 0 else "tick" if 0.1 < part < 0.5 else part for part in ink]
    assert marks == ["tick", "empty", "tick", "empty", "empty"], marks
