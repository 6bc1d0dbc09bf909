#!/usr/bin/env python3
"""Plays the built site with forced colors, as in a high-contrast theme, and reads its screenshots.

A page test can't force the colors, or read a pixel that isn't on a canvas.
"""
import collections
import json

from chromium import open_tab, serve_site

# The page decodes each screenshot, since Python can't.
READER = """
  async function hold(png) {
    const bytes = Uint8Array.from(atob(png), letter => letter.charCodeAt(0))
    const picture = await createImageBitmap(new Blob([bytes]))
    window.held = new OffscreenCanvas(picture.width, picture.height).getContext("2d")
    held.drawImage(picture, 0, 0)
  }

  const pixels = (x, y, width, height) => [...held.getImageData(x, y, width, height).data]
  const all = selector => [...document.querySelectorAll(selector)]

  function middle(element) {
    const { x, y, width, height } = element.getBoundingClientRect()
    return `rgb(${pixels(x + width / 2, y + height / 2, 1, 1).slice(0, 3).join(", ")})`
  }

  function texts(element) {
    const found = [], walker = document.createTreeWalker(element, NodeFilter.SHOW_TEXT)
    for (let text; text = walker.nextNode();) {
      const range = new Range()
      range.selectNode(text)
      const [line] = range.getClientRects()
      if (text.data.trim() && line && text.parentElement.offsetWidth > 1) {
        found.push([text.data, pixels(line.x, line.y, line.width, line.height)])
      }
    }
    return found
  }
"""

SELECTED = ".ranking [aria-pressed=true]"


def luminance(color):
    red, green, blue = (
        part / 12.92 if part <= 0.04045 else ((part + 0.055) / 1.055) ** 2.4
        for part in (level / 255 for level in color)
    )
    return 0.2126 * red + 0.7152 * green + 0.0722 * blue


def contrast(one, other):
    """WCAG's ratio, which should be at least 4.5 for text and 3 for a control's state."""
    darker, lighter = sorted([luminance(one), luminance(other)])
    return (lighter + 0.05) / (darker + 0.05)


def take_picture(tab):
    tab.expect("document.getAnimations().filter(it => it.playState == 'running').length", lambda n: n == 0)
    tab.value(f"hold('{tab.call('Page.captureScreenshot')['data']}')")


def read(tab, selector):
    """Checks that the first match's text stands out from its ground, and gives that ground."""
    found = tab.value(f"texts(all({json.dumps(selector)})[0])")
    assert found, f"{selector} has no text"
    for text, levels in found:
        colors = collections.Counter(zip(levels[0::4], levels[1::4], levels[2::4]))
        [(ground, _)] = colors.most_common(1)
        best = max(contrast(ground, color) for color in colors)
        assert best >= 4.5, f"{text!r} has a contrast of {best:.1f}"
    return ground


def expect_selected(tab, words):
    tab.expect(f"all('{SELECTED}').map(row => row.innerText.split(/\\s+/).join(' '))", lambda rows: rows == [words])
    take_picture(tab)
    assert contrast(read(tab, SELECTED), read(tab, ".ranking [aria-pressed=false]")) >= 3

    # Every dot, and every step of the key, is in the color that the page gave it.
    assert tab.value("all('.swatch').map(middle)") == tab.value("all('.swatch').map(it => it.style.backgroundColor)")
    key = tab.value("all('.key .swatch').map(middle)")
    assert len(set(key)) == 25 and (key[0], key[-1]) == ("rgb(30, 14, 48)", "rgb(190, 255, 214)"), key


def the_gap_that_is_measured_can_be_read(tab, site):
    tab.call("Page.navigate", url=f"{site}/?batch=1")
    tab.expect_text("Turn the cage")
    for key in ["g", "g", "ArrowUp", "g"]:
        tab.press(key)
    expect_selected(tab, "1st 26.6 mm")
    tab.press("ArrowUp")
    expect_selected(tab, "9th 18.2 mm")


address = serve_site()
for theme in ["light", "dark"]:
    with open_tab() as game:
        game.call("Page.addScriptToEvaluateOnNewDocument", source=READER)
        game.set_media({"forced-colors": "active", "prefers-color-scheme": theme})
        the_gap_that_is_measured_can_be_read(game, address)
