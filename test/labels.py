#!/usr/bin/env python3
"""Plays the built site in Chromium, and reads the labels that it writes on its canvas.

A page test can only read the canvas's pixels, and has no real worker for the cook. Each check
opens the page afresh.
"""
import math

from chromium import full_notebook, open_tab, serve_site

# This keeps the text that shows in the latest picture, and where it is in the picture's units.
RECORDER = """
  const pen = CanvasRenderingContext2D.prototype, { clearRect, fillText } = pen
  window.labels = []
  pen.clearRect = function (...area) { window.labels = []; clearRect.apply(this, area) }
  pen.fillText = function (text, x, y) {
    if (this.globalAlpha > 0.5) window.labels.push([text.replace("\\u00a0", " "), x, y])
    fillText.call(this, text, x, y)
  }
"""


def expect_labels(tab, places):
    tab.expect("labels", lambda shown: (
        sorted(text for text, _, _ in shown) == sorted(places)
        and all(math.dist(places[text], (x, y)) < 2.5 for text, x, y in shown)
    ))


def play_trellis(tab, site, batch, spins):
    """Spins the plate to the right, and tries a berry in the gap at the foot of the front."""
    tab.open_batch(site, batch)

    # The mouse is kept off the cage, since it labels the gap that it's over.
    tab.point_at(20, 20)
    tab.press("g", 2)
    tab.expect_text("Pick the widest gap.")
    tab.press("ArrowRight", spins)
    tab.press("ArrowUp")
    tab.press("g")
    tab.expect_text("Next cage")


def labels_stay_with_their_gaps(tab, site):
    play_trellis(tab, site, 20270108, spins=17)

    # The player's gap is small, so its label is above its ring, which is centered on (428, 711).
    # It would cover the third gap's label at (341, 664), so that one moves down.
    others = {"2nd": (227, 286), "3rd": (341, 698)}
    first, yours = {"1st": (470, 435)}, {"50th · yours": (428, 660)}
    expect_labels(tab, first | yours | others)
    tab.point_at(470, 435)
    expect_labels(tab, {"1st, 26.2 mm": (470, 435)} | yours | others)
    tab.point_at(428, 711)
    expect_labels(tab, first | {"50th · yours, 9.4 mm": (428, 660)} | others)
    tab.point_at(388, 551)
    expect_labels(tab, first | yours | others | {"4th, 21.7 mm": (388, 551)})

    # With the runner-up turned to face the player, their own gap is at the very outline.
    tab.point_at(20, 20)
    tab.value("document.querySelectorAll('.ranking button')[1].click()")
    yours = {"50th · yours": (812, 378)}
    expect_labels(tab, {"1st": (637, 232), "2nd": (470, 460), "3rd": (792, 466)} | yours)


def a_tie_shares_its_label(tab, site):
    play_trellis(tab, site, 1, spins=27)

    # The player has found the widest. The gap on the left is fourth in the list, and ties for third.
    # The berry lies clear of their ring, so their label is in the middle of it.
    others = {"1st · yours": (470, 523), "2nd": (479, 271)}
    expect_labels(tab, others | {"3rd": (199, 368)})
    tab.point_at(199, 368)
    expect_labels(tab, others | {"3rd, 22.0 mm": (199, 368)})


def the_players_label_lasts_to_the_outline(tab, site):
    play_trellis(tab, site, 1, spins=27)

    # Their gap is 15 degrees up, so it's just in sight a quarter turn away, and not a step further.
    tab.press("ArrowRight", 12)
    tab.expect("labels", lambda shown: any(text == "1st · yours" and x > 750 for text, x, _ in shown))
    tab.press("ArrowRight")
    tab.expect("labels", lambda shown: shown and all("yours" not in text for text, _, _ in shown))


def a_past_try_has_its_label(tab, site):
    tab.open_batch(site, 61, full_notebook())
    tab.point_at(20, 20)
    tab.enter("main > header button")
    tab.expect_text("Batch 1")

    # The second little dome is batch 1's Fan.
    tab.value("document.querySelectorAll('.batches .domes button')[1].click()")
    tab.expect("labels", lambda shown: sorted(text for text, _, _ in shown) == ["1st", "2nd", "3rd · yours"])


with open_tab() as game:
    game.call("Page.addScriptToEvaluateOnNewDocument", source=RECORDER)
    address = serve_site()
    labels_stay_with_their_gaps(game, address)
    a_tie_shares_its_label(game, address)
    the_players_label_lasts_to_the_outline(game, address)
    a_past_try_has_its_label(game, address)
