#!/usr/bin/env python3
"""Plays the built site with forced colors, as in a high-contrast theme, and reads its screenshots.

A page test can't force the colors, or read a pixel that isn't on a canvas.
"""
import json

from chromium import open_tab, serve_site

# The page decodes each screenshot, since Python can't.
READER = """
  async function hold(png) {
    const bytes = Uint8Array.from(atob(png), letter => letter.charCodeAt(0))
    const picture = await createImageBitmap(new Blob([bytes]))
    window.held = new OffscreenCanvas(picture.width, picture.height).getContext("2d", { willReadFrequently: true })
    held.drawImage(picture, 0, 0)
  }

  const all = selector => [...document.querySelectorAll(selector)]

  // The commonest comes first.
  function colorsIn({ x, y, width, height }) {
    const counts = new Map()
    for (const pixel of new Uint32Array(held.getImageData(x, y, width, height).data.buffer)) {
      counts.set(pixel, (counts.get(pixel) ?? 0) + 1)
    }
    return [...counts].sort((a, b) => b[1] - a[1]).map(([pixel]) => [0, 8, 16].map(at => pixel >> at & 255))
  }

  function middle(element) {
    const { x, y, width, height } = element.getBoundingClientRect()
    return `rgb(${colorsIn({ x: x + width / 2, y: y + height / 2, width: 1, height: 1 })[0].join(", ")})`
  }

  function texts(element) {
    const found = [], walker = document.createTreeWalker(element, NodeFilter.SHOW_TEXT)
    for (let text; text = walker.nextNode();) {
      const range = new Range()
      range.selectNode(text)
      const [line] = range.getClientRects()

      // A disabled button is dimmed on purpose.
      if (text.data.trim() && line && !text.parentElement.closest(":disabled")) {
        found.push([text.data, colorsIn(line)])
      }
    }
    return found
  }
"""

SELECTED = ".ranking [aria-pressed=true]"


def luminance(color):
    red, green, blue = (
        part / 12.92 if part <= 0.04045 else ((part + 0.055) / 1.055) ** 2.4
        for part in (level / 255 for level in color)
    )
    return 0.2126 * red + 0.7152 * green + 0.0722 * blue


def contrast(one, other):
    """WCAG's ratio, which should be at least 4.5 for text and 3 for a control's state."""
    darker, lighter = sorted([luminance(one), luminance(other)])
    return (lighter + 0.05) / (darker + 0.05)


def take_picture(tab):
    tab.expect("document.getAnimations().filter(it => it.playState == 'running').length", lambda n: n == 0)
    picture = tab.call("Page.captureScreenshot", optimizeForSpeed=True)
    tab.value(f"hold('{picture['data']}')")


def read(tab, selector):
    """Checks that the first match's text stands out from its ground, and gives that ground."""
    found = tab.value(f"texts(all({json.dumps(selector)})[0])")
    assert found, f"{selector} has no text"
    for text, colors in found:
        ground = colors[0]
        best = max(contrast(ground, color) for color in colors)
        assert best >= 4.5, f"{text!r} has a contrast of {best:.1f}"
    return ground


def expect_readable(tab, selector, words):
    tab.expect_text(words)
    take_picture(tab)
    read(tab, selector)


def expect_selected(tab, words):
    tab.expect(f"all('{SELECTED}').map(row => row.innerText.split(/\\s+/).join(' '))", lambda rows: rows == [words])
    expect_readable(tab, "main", "admits")
    assert contrast(read(tab, SELECTED), read(tab, ".ranking [aria-pressed=false]")) >= 3

    # Every dot, and every step of the key, is in the color that the page gave it.
    assert tab.value("all('.swatch').map(middle)") == tab.value("all('.swatch').map(it => it.style.backgroundColor)")
    key = tab.value("all('.key .swatch').map(middle)")
    assert len(set(key)) == 25 and (key[0], key[-1]) == ("rgb(30, 14, 48)", "rgb(190, 255, 214)"), key


def the_gap_that_is_measured_can_be_read(tab, site):
    tab.call("Page.navigate", url=f"{site}/?batch=1")
    for words, key in [("Turn the cage", "g"), ("Watch closely.", "g"), ("Pick the", "ArrowUp"), ("Now size", "g")]:
        expect_readable(tab, "main", words)
        tab.press(key)
    expect_selected(tab, "1st 26.6 mm")
    tab.press("ArrowUp")
    expect_selected(tab, "9th 18.2 mm")


def every_row_can_be_read_under_the_mouse(tab):
    rows = ["1st 26.6 mm", "2nd 22.9 mm", "3rd 22.0 mm", "3rd 22.0 mm", "72nd yours 4.5 mm"]
    for index, words in enumerate(rows):
        box = tab.value(f"all('.ranking button')[{index}].getBoundingClientRect().toJSON()")
        place = {"x": box["x"] + box["width"] / 2, "y": box["y"] + box["height"] / 2}
        tab.call("Input.dispatchMouseEvent", type="mouseMoved", **place)
        expect_readable(tab, "main", "admits")
        tab.value(f"all('.ranking button')[{index}].click()")
        expect_selected(tab, words)


def every_other_screen_can_be_read(tab):
    tab.enter('[aria-label="How to play"]')
    expect_readable(tab, ".help", "Got it")
    tab.press_escape()
    tab.enter("main > header button")
    expect_readable(tab, ".notebook", "Carry on")
    tab.enter('[aria-label="Remove Batch 1"]')
    expect_readable(tab, ".confirm", "Keep it")
    tab.press_escape()
    tab.enter(".batches .domes button")
    tab.expect_text("Looking back")
    expect_selected(tab, "1st 26.6 mm")
    every_row_can_be_read_under_the_mouse(tab)

    saved = json.loads(tab.value("localStorage.notebook"))
    saved["batches"][0]["verdicts"] *= 5
    tab.value(f"localStorage.notebook = {json.dumps(json.dumps(saved))}")
    tab.call("Page.reload")
    expect_readable(tab, "main", "Spin another batch")


address = serve_site()
for theme in ["light", "dark"]:
    with open_tab() as game:
        game.call("Page.addScriptToEvaluateOnNewDocument", source=READER)

        # A screenshot has only what's in the window.
        game.call("Emulation.setDeviceMetricsOverride", width=1000, height=1100, deviceScaleFactor=1, mobile=False)
        game.set_media({"forced-colors": "active", "prefers-color-scheme": theme})
        the_gap_that_is_measured_can_be_read(game, address)
        every_row_can_be_read_under_the_mouse(game)
        every_other_screen_can_be_read(game)
