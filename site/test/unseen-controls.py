#!/usr/bin/env -S python3 -B
"""A click on blank paper doesn't erase the poem while its verdict is waiting to appear."""
import tempfile

from chromium import Browser, serve

site = serve()
with tempfile.TemporaryDirectory(ignore_cleanup_errors=True) as profile, Browser(profile) as browser:
    browser.call("Animation.setPlaybackRate", playbackRate=0)
    browser.visit(site + "/meet/gatekeeper?said=knee.ee-three.ee-quay.ee-coat.oat", ".verdict")
    assert not browser.run("""{
      for (const animation of document.getAnimations()) animation.currentTime = 1000
      const button = document.querySelector(".verdict .primary"), box = button.getBoundingClientRect()
      button.contains(document.elementFromPoint(box.x + box.width / 2, box.y + box.height / 2))
    }"""), "Try again takes clicks before it's drawn"
