#!/usr/bin/env -S python3 -B
"""A gift is still in the anthology after the browser is killed a few seconds later."""
import tempfile
import time

from chromium import Browser, serve

THROAT = "[aria-label^='Say throat']"
GOAT_POEM = "article [data-gift=goat]"

site = serve()
with tempfile.TemporaryDirectory(ignore_cleanup_errors=True) as profile:
    with Browser(profile) as browser:
        browser.visit(site + "/meet/gatekeeper?said=coat.oat", THROAT)
        browser.run(f'document.querySelector("{THROAT}").click()')
        browser.wait_for(".verdict")
        time.sleep(4)  # The verdict has only just appeared.

    with Browser(profile) as browser:
        browser.visit(site + "/anthology", GOAT_POEM)
