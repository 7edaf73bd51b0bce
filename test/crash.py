#!/usr/bin/env -S python3 -B
"""Kills the browser partway through a sitting, and checks that the answers are still there."""
import time

from helpers.chromium import new_profile, open_tab, serve_site

address = serve_site()
with new_profile() as profile:
    with open_tab(address, profile) as tab:
        # Chromium puts a page's first change on disk within seconds, and later ones once a minute.
        tab.click("Peaches")
        tab.click("No, it's all ours")
        time.sleep(7)
        tab.click("Cheddar")
        tab.click("Ours, on our farm")
        time.sleep(5)

    with open_tab(address, profile) as tab:
        tab.click("3. Papers")
        tab.expect_text("we haven't finished tracing the sweet cider.")
