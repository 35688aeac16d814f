#!/usr/bin/env -S python3 -B
"""In a narrow window, Shift+Tab from the field lands on the poem, which shows a ring."""
import json
import tempfile

from chromium import Browser, serve

# A style can ask for a ring that's then masked, clipped or covered, so this compares pictures. It
# gives the pixels that differ by a contrast of 3 to 1, for each pixel round the focused element.
RING_WIDTH = """async (...pictures) => {
  const linear = byte => byte <= 10 ? byte / 3294.6 : ((byte / 255 + 0.055) / 1.055) ** 2.4
  const light = (bytes, at) =>
    0.05 + 0.2126 * linear(bytes[at]) + 0.7152 * linear(bytes[at + 1]) + 0.0722 * linear(bytes[at + 2])
  const [before, after] = await Promise.all(pictures.map(async picture => {
    const image = await createImageBitmap(new Blob([Uint8Array.from(atob(picture), c => c.charCodeAt(0))]))
    const canvas = new OffscreenCanvas(image.width, image.height).getContext("2d")
    canvas.drawImage(image, 0, 0)
    return canvas.getImageData(0, 0, image.width, image.height).data
  }))

  let changed = 0
  for (let at = 0; at < before.length; at += 4) {
    const contrast = light(before, at) / light(after, at)
    if (Math.max(contrast, 1 / contrast) >= 3) changed += 1
  }

  const box = document.activeElement.getBoundingClientRect()
  return changed / (2 * (box.width + box.height))
}"""

SURROUNDINGS = """{
  const box = document.activeElement.getBoundingClientRect()
  const [x, y] = [Math.max(box.x - 8, 0) + scrollX, Math.max(box.y - 8, 0) + scrollY]
  ;({ x, y, width: box.width + 16, height: box.height + 16, scale: 1 })
}"""


def ring_width(browser):
    """How many pixels wide a ring the focused element shows."""
    clip = browser.run(SURROUNDINGS)
    focused = browser.call("Page.captureScreenshot", clip=clip)["data"]
    browser.run("window.held = document.activeElement; held.blur()")
    blurred = browser.call("Page.captureScreenshot", clip=clip)["data"]
    browser.run("held.focus()")
    return browser.run(f"({RING_WIDTH})(...{json.dumps([blurred, focused])})")


def press_tab(browser, shift=False):
    for kind in ["keyDown", "keyUp"]:
        browser.call(
            "Input.dispatchKeyEvent",
            type=kind, key="Tab", windowsVirtualKeyCode=9, modifiers=8 if shift else 0,
        )


site = serve()
with tempfile.TemporaryDirectory(ignore_cleanup_errors=True) as profile, Browser(profile) as browser:
    browser.call("Emulation.setEmulatedMedia", features=[{"name": "prefers-reduced-motion", "value": "reduce"}])
    browser.call("Emulation.setDeviceMetricsOverride", width=390, height=800, deviceScaleFactor=1, mobile=False)
    browser.visit(site + "/meet/mayor?said=house.owz-nose.ohz", "#ending")
    browser.run("document.querySelector('#ending').focus()")
    press_tab(browser, shift=True)
    assert browser.run("document.activeElement.id") == "poem"
    width = ring_width(browser)
    assert width >= 1.5, f"the poem's ring is {width:.1f} pixels wide"
