"""Prints a tab to a PDF, and finds which sheet a piece of text is on."""
import base64
import re
import zlib


def print_sheets(tab, **settings):
    """The drawing commands of each sheet."""
    pdf = base64.b64decode(tab.call("Page.printToPDF", **settings)["data"])
    sheets = []
    for number in re.findall(rb"/Contents (\d+) 0 R", pdf):
        head, body = re.search(rb"\n%s 0 obj(.*?)stream\n(.*?)\nendstream" % number, pdf, re.S).groups()
        sheets.append(zlib.decompress(body) if b"/FlateDecode" in head else body)
    return sheets


def sheet_with(color, sheets):
    """The number of the sheet that has text in rgb(255 255 color), or None."""
    # Text at the top of a sheet may also be drawn just off the end of the one before.
    for number, sheet in reversed(list(enumerate(sheets))):
        if color in [round(float(blue) * 255) for blue in re.findall(rb" 1 1 (\S+) rg", sheet)]:
            return number
