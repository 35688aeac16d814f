#!/usr/bin/env -S python3 -B
"""A gift and a seal are still there after the browser is killed a few seconds later."""
import tempfile
import time

from chromium import Browser, serve

THROAT = "[aria-label^='Say throat']"
WIDE = "[aria-label^='Buy wide']"
GOAT_POEM = "article [data-gift=goat]"

site = serve()
with tempfile.TemporaryDirectory(ignore_cleanup_errors=True) as profile:
    with Browser(profile) as browser:
        browser.visit(site + "/meet/gatekeeper?said=coat.oat", THROAT)
        browser.run(f'document.querySelector("{THROAT}").click()')
        browser.wait_for(".verdict")
        browser.visit(site + "/bargain/ferrywoman?said=guide.ide-tide.ide-cried.ide", WIDE + ":enabled")
        browser.run(f'document.querySelector("{WIDE}").click()')
        browser.wait_for(".verdict.won")
        time.sleep(4)  # The verdict has only just appeared.

    with Browser(profile) as browser:
        browser.visit(site + "/anthology", GOAT_POEM)
        browser.visit(site, ".seal.bribed")
