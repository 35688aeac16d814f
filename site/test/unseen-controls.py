#!/usr/bin/env -S python3 -B
"""No control can be pressed while it's out of sight, and each can be once the page has settled."""
import tempfile

from chromium import Browser, serve
from screens import tour

# Winds the animations forward by hand, so that the machine's speed makes no difference.
FIND_FAULTS = """{
  const settled = 5000, faults = new Set()
  const opacity = element => element ? getComputedStyle(element).opacity * opacity(element.parentElement) : 1
  const isSeen = control => opacity(control) > 0.25
  const takesClicks = control => {
    const box = control.getBoundingClientRect()
    return control.contains(document.elementFromPoint(box.x + box.width / 2, box.y + box.height / 2))
  }

  for (let time = 0; time <= settled; time += 100) {
    for (const animation of document.getAnimations()) animation.currentTime = time
    for (const control of document.querySelectorAll("a, button:enabled, input")) {
      if (!control.checkVisibility()) continue
      const name = control.ariaLabel ?? control.textContent
      if (takesClicks(control) && !isSeen(control)) faults.add(`${name} takes clicks unseen`)
      if (!takesClicks(control) && time == settled) faults.add(`${name} can't be clicked`)
      control.focus()
      if (control.matches(":focus") && !isSeen(control)) faults.add(`${name} takes keys unseen`)
      control.blur()
    }
  }

  Array.from(faults)
}"""

site = serve()
with tempfile.TemporaryDirectory(ignore_cleanup_errors=True) as profile, Browser(profile) as browser:
    browser.call("Animation.setPlaybackRate", playbackRate=0)
    for screen in tour(browser, site):
        faults = browser.run(FIND_FAULTS)
        assert not faults, f"{screen}: {faults}"
