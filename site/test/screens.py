"""Every kind of screen, for the scripts that check all of a page's controls."""
import json

KEY = json.dumps({"keepsakes": [{"gift": "key", "lines": [{"speaker": "official", "text": "My key."}]}]})
CROW = json.dumps({"keepsakes": [{"gift": "crow", "lines": []}]})
WON = "/meet/gatekeeper?said=tea.ee-quay.ee-knee.ee-three.ee"

# Each has its address, something that it draws, and what's saved.
SCREENS = [
    ("/", ".door", None),
    ("/anthology", ".cabinet", None),
    ("/anthology", "article", KEY),
    ("/anthology", ".notice [role=alert]", "scribble"),
    ("/meet/gatekeeper?said=knee.ee-three.ee-quay.ee-coat.oat", ".verdict", None),
    (WON, ".verdict.won button.primary", None),
    (WON, ".verdict.won a.primary", KEY),
    ("/meet/mayor?deal=31415&said=sows.owz", ".composer", None),
    ("/meet/mayor?said=house.owz-nose.ohz", ".composer", None),
    ("/bargain/judge", ".bribe a", None),
    ("/bargain/judge?said=goose.ooss", ".price-tag", CROW),
    ("/nowhere", ".notice", None),
]


def tour(browser, site):
    """Opens each screen whole, in a narrow window and a wide one, and yields a name for it."""
    browser.visit(site, ".door")
    for width in [390, 1280]:
        browser.call(
            "Emulation.setDeviceMetricsOverride",
            width=width, height=4000, deviceScaleFactor=1, mobile=False,
        )
        for address, landmark, saved in SCREENS:
            browser.run("localStorage.clear()")
            if saved:
                browser.run(f"localStorage.winnings = {json.dumps(saved)}")
            browser.visit(site + address, landmark)
            yield f"{address} with {landmark}, {width} wide"
