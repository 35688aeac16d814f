#!/usr/bin/env -S python3 -B
"""A gift and a seal are still there after the browser is killed a few seconds later, and the next
gift puts them all back in both copies of the anthology."""
import json
import tempfile
import time

from chromium import Browser, serve

THROAT = "[aria-label^='Say throat']"
WIDE = "[aria-label^='Buy wide']"
MEAL = "[aria-label^='Say meal']"
GOAT_POEM = "article [data-gift=goat]"
COPIES = ["winnings", "stet-account/:unsent/anthology"]
POEMS = "Array.from(document.querySelectorAll('article'), poem => poem.textContent)"

site = serve()
with tempfile.TemporaryDirectory(ignore_cleanup_errors=True) as profile:
    with Browser(profile) as browser:
        browser.visit(site + "/meet/gatekeeper?said=coat.oat", THROAT)
        browser.run(f'document.querySelector("{THROAT}").click()')
        browser.wait_for(".verdict")
        browser.visit(site + "/bargain/ferrywoman?said=guide.ide-tide.ide-cried.ide", WIDE + ":enabled")
        browser.run(f'document.querySelector("{WIDE}").click()')
        browser.wait_for(".verdict.won")
        time.sleep(4)  # The verdict has only just appeared.

    with Browser(profile) as browser:
        browser.visit(site + "/anthology", GOAT_POEM)
        browser.visit(site, ".seal.bribed")

        browser.visit(site + "/meet/ferrywoman?said=deal.eel", MEAL)
        browser.run(f'document.querySelector("{MEAL}").click()')
        browser.wait_for(".verdict")
        browser.visit(site + "/anthology", GOAT_POEM)
        poems = browser.run(POEMS)
        assert len(poems) == 3, poems
        for copy in COPIES:
            whole = browser.run(f"localStorage['{copy}']")
            browser.run(f"localStorage['{copy}'] = {json.dumps(whole[:40])}")
            browser.visit(site, ".door")
            browser.visit(site + "/anthology", "article")
            assert browser.run(POEMS) == poems, f"gifts were lost along with {copy}"
            browser.run(f"localStorage['{copy}'] = {json.dumps(whole)}")
