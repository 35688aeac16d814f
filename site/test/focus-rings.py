#!/usr/bin/env -S python3 -B
"""Whatever Tab can reach shows a ring that's plain to see when it has the focus."""
import json
import tempfile

from chromium import Browser, serve
from screens import WON, tour

LEAST_WIDTH = 1.5

# A style can ask for a ring that's then masked, clipped or covered, so this compares pictures. It
# gives the pixels that differ by a contrast of 3 to 1, for each pixel round the focused element.
RING_WIDTH = """async (...pictures) => {
  const linear = byte => byte <= 10 ? byte / 3294.6 : ((byte / 255 + 0.055) / 1.055) ** 2.4
  const light = (bytes, at) =>
    0.05 + 0.2126 * linear(bytes[at]) + 0.7152 * linear(bytes[at + 1]) + 0.0722 * linear(bytes[at + 2])
  const [before, after] = await Promise.all(pictures.map(async picture => {
    const image = await createImageBitmap(new Blob([Uint8Array.from(atob(picture), c => c.charCodeAt(0))]))
    const canvas = new OffscreenCanvas(image.width, image.height).getContext("2d")
    canvas.drawImage(image, 0, 0)
    return canvas.getImageData(0, 0, image.width, image.height).data
  }))

  let changed = 0
  for (let at = 0; at < before.length; at += 4) {
    const contrast = light(before, at) / light(after, at)
    if (Math.max(contrast, 1 / contrast) >= 3) changed += 1
  }

  const box = document.activeElement.getBoundingClientRect()
  return changed / (2 * (box.width + box.height))
}"""

SURROUNDINGS = """{
  const box = document.activeElement.getBoundingClientRect()
  const [x, y] = [Math.max(box.x - 8, 0) + scrollX, Math.max(box.y - 8, 0) + scrollY]
  ;({ x, y, width: box.width + 16, height: box.height + 16, scale: 1 })
}"""

# Names the focused element, unless it has been named before or nothing has the focus.
NEW_STOP = """{
  const stop = document.activeElement, isNew = stop != document.body && !stop.isVisited
  stop.isVisited = true
  isNew ? stop.id || stop.ariaLabel || stop.textContent : null
}"""


def ring_width(browser):
    """How many pixels wide a ring the focused element shows."""
    clip = browser.run(SURROUNDINGS)
    focused = browser.call("Page.captureScreenshot", clip=clip)["data"]
    browser.run("window.held = document.activeElement; held.blur()")
    blurred = browser.call("Page.captureScreenshot", clip=clip)["data"]
    browser.run("held.focus()")
    return browser.run(f"({RING_WIDTH})(...{json.dumps([blurred, focused])})")


def press_tab(browser, shift=False):
    for kind in ["keyDown", "keyUp"]:
        browser.call(
            "Input.dispatchKeyEvent",
            type=kind, key="Tab", windowsVirtualKeyCode=9, modifiers=8 if shift else 0,
        )


def tab_stops(browser):
    """Goes once round the page by Tab, and yields a name for each stop."""
    misses = 0
    while misses < 3:  # On its way from the last stop to the first, the focus leaves the page.
        press_tab(browser)
        if name := browser.run(NEW_STOP):
            yield name
        else:
            misses += 1


def faint_rings(browser, screen):
    rings = [(name, ring_width(browser)) for name in tab_stops(browser)]
    assert len(rings) >= 3, f"{screen}: Tab only reaches {rings}"
    return [f"{screen}: {name} has {width:.1f}" for name, width in rings if width < LEAST_WIDTH]


site = serve()
with tempfile.TemporaryDirectory(ignore_cleanup_errors=True) as profile, Browser(profile) as browser:
    stillness = {"name": "prefers-reduced-motion", "value": "reduce"}
    browser.call("Emulation.setEmulatedMedia", features=[stillness])
    faults = [fault for screen in tour(browser, site) for fault in faint_rings(browser, screen)]

    # With the page's timers stopped, a toast stays for as long as it takes to reach.
    browser.visit(site + WON, ".verdict")
    browser.run("setTimeout = () => 0; document.querySelector('[aria-label^=Copy]').click()")
    browser.wait_for(".toast")
    faults += faint_rings(browser, "a toast")
    assert not faults, "these rings are too faint:\n" + "\n".join(faults)

    browser.call(
        "Emulation.setDeviceMetricsOverride", width=390, height=800, deviceScaleFactor=1, mobile=False
    )
    browser.visit(site + "/meet/mayor?said=house.owz-nose.ohz", "#ending:focus")
    press_tab(browser, shift=True)
    assert browser.run("document.activeElement.id") == "poem" and ring_width(browser) >= LEAST_WIDTH
