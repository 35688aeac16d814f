#!/usr/bin/env -S python3 -B
"""The last two couplets and the verdict are on a phone's screen once their animations are over."""
import tempfile

from chromium import Browser, serve

ROWS = "[aria-label='Say rows, to rhyme with prose']"
NEARLY_WON = "/meet/mayor?said=house.owz-nose.ohz-bows.owz-close.ohz-spouse.owss"

# The verdict is scrolled to while it's shrunken, which the page tests never see.
OFF_SCREEN = """new Promise(requestAnimationFrame).then(() => {
  for (const animation of document.getAnimations()) animation.currentTime = 5000
  return Array.from(document.querySelectorAll(".verses li:nth-last-child(-n + 4), .verdict"))
    .filter(part => (box => box.top < 0 || box.bottom > innerHeight)(part.getBoundingClientRect()))
    .map(part => part.textContent)
})"""

site = serve()
with tempfile.TemporaryDirectory(ignore_cleanup_errors=True) as profile, Browser(profile) as browser:
    browser.call("Emulation.setTouchEmulationEnabled", enabled=True)
    for width, height in [(320, 480), (390, 664)]:
        browser.call(
            "Emulation.setDeviceMetricsOverride",
            width=width, height=height, deviceScaleFactor=1, mobile=True,
        )
        for top in range(0, 1000, 100):
            browser.visit(site + NEARLY_WON, ROWS + ":enabled")
            browser.run(f'scrollTo(0, {top}); document.querySelector("{ROWS}").click()')
            browser.wait_for(".verdict.won")
            hidden = browser.run(OFF_SCREEN)
            assert not hidden, f"{width} by {height}, scrolled to {top}: {hidden}"
