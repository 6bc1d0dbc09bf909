#!/usr/bin/env python3
"""Plays the built site in Chromium, and reads the labels that it writes on its canvas.

A page test can only read the canvas's pixels, and has no real worker for the cook.
"""
import json
import math
import time

from chromium import open_tab, serve_site

# This keeps the text that shows in the latest picture, and where it is in the picture's units.
RECORDER = """
  const pen = CanvasRenderingContext2D.prototype, { clearRect, fillText } = pen
  window.labels = []
  pen.clearRect = function (...area) { window.labels = []; clearRect.apply(this, area) }
  pen.fillText = function (text, x, y) {
    if (this.globalAlpha > 0.5) window.labels.push([text.replace("\\u00a0", " "), x, y])
    fillText.call(this, text, x, y)
  }
"""


def expect_labels(tab, places):
    tab.expect("labels", lambda shown: (
        sorted(text for text, _, _ in shown) == sorted(places)
        and all(math.dist(places[text], (x, y)) < 2.5 for text, x, y in shown)
    ))


def play_trellis(tab, site, batch, spins):
    """Spins the plate to the right, and tries a berry in the gap at the foot of the front."""
    tab.call("Page.navigate", url=f"{site}/?batch={batch}")
    tab.expect_text("Turn the cage")
    tab.press("g", 2)
    tab.expect_text("Pick the widest gap.")
    tab.press("ArrowRight", spins)
    tab.press("ArrowUp")
    tab.press("g")
    tab.expect_text("Next cage")


def labels_stay_with_their_gaps(tab, site):
    play_trellis(tab, site, 20270108, spins=17)

    # The player's gap is small, so its label is above its ring, which is centered on (428, 711).
    # It would cover the third gap's label at (341, 664), so that one moves down.
    others = {"2nd": (227, 286), "3rd": (341, 698)}
    first, yours = {"1st": (470, 435)}, {"50th · yours": (428, 660)}
    expect_labels(tab, first | yours | others)
    tab.point_at(470, 435)
    expect_labels(tab, {"1st, 26.2 mm": (470, 435)} | yours | others)
    tab.point_at(428, 711)
    expect_labels(tab, first | {"50th · yours, 9.4 mm": (428, 660)} | others)
    tab.point_at(388, 551)
    expect_labels(tab, first | yours | others | {"4th, 21.7 mm": (388, 551)})

    # With the runner-up turned to face the player, their own gap is at the very outline.
    tab.point_at(20, 20)
    tab.value("document.querySelectorAll('.ranking button')[1].click()")
    yours = {"50th · yours": (812, 378)}
    expect_labels(tab, {"1st": (637, 232), "2nd": (470, 460), "3rd": (792, 466)} | yours)


def a_tie_shares_its_label(tab, site):
    play_trellis(tab, site, 1, spins=27)

    # The player has found the widest. The gap on the left is fourth in the list, and ties for third.
    # The berry lies clear of their ring, so their label is in the middle of it.
    others = {"1st · yours": (470, 523), "2nd": (479, 271)}
    expect_labels(tab, others | {"3rd": (199, 368)})
    tab.point_at(199, 368)
    expect_labels(tab, others | {"3rd, 22.0 mm": (199, 368)})


def the_players_label_lasts_to_the_outline(tab):
    # Their gap is 15 degrees up, so it's just in sight a quarter turn away, and not a step further.
    tab.point_at(20, 20)
    tab.press("ArrowRight", 12)
    tab.expect("labels", lambda shown: any(text == "1st · yours" and x > 750 for text, x, _ in shown))
    tab.press("ArrowRight")
    tab.expect("labels", lambda shown: shown and all("yours" not in text for text, _, _ in shown))


def a_full_notebook_opens_at_once(tab, site):
    fan = {"rank": 3, "gap": 189, "widest": 217, "berry": 180, "passed": True}
    batches = [{"number": number, "verdicts": [fan] * 5} for number in range(60, 0, -1)]
    tab.value(f"localStorage.notebook = {json.dumps(json.dumps({'batches': batches, 'best': 195}))}")
    tab.call("Page.navigate", url=f"{site}/?batch=61")
    tab.expect_text("Turn the cage")
    started = time.monotonic()
    tab.value("document.querySelector('main > header button').click()")
    tab.expect("document.querySelectorAll('.batches .domes button').length", lambda count: count == 300)
    tab.value("document.querySelector('.batches').offsetHeight")

    # It takes about a tenth of a second. Making the cages again would take minutes.
    assert time.monotonic() - started < 5


def a_past_try_has_its_label(tab):
    tab.value("document.querySelectorAll('.batches .domes button')[1].click()")
    tab.expect("labels", lambda shown: sorted(text for text, _, _ in shown) == ["1st", "2nd", "3rd · yours"])


def a_batch_is_removed_from_a_full_notebook(tab):
    dialogs = "[...document.querySelectorAll('dialog[open]')].map(dialog => dialog.className)"
    tab.enter("main > header button")
    tab.expect_text("Batch 30")
    for _ in range(3):
        tab.enter('[aria-label="Remove Batch 30"]')
        tab.expect_text("Remove Batch 30?")
        tab.press_escape()
        tab.expect(dialogs, lambda shown: shown == ["notebook"])

    tab.enter('[aria-label="Remove Batch 30"]')
    tab.expect_text("Remove Batch 30?")
    started = time.monotonic()
    tab.enter(".confirm .danger")
    tab.expect("document.querySelectorAll('.batches .domes button').length", lambda count: count == 295)
    tab.expect("document.activeElement.textContent", lambda focused: focused == "Batch 31")
    assert time.monotonic() - started < 5
    saved = json.loads(tab.value("localStorage.notebook"))
    kept = [(batch["number"], len(batch["verdicts"]), batch["is_removed"]) for batch in saved["batches"]]
    assert kept == [(number, 5, number == 30) for number in range(60, 0, -1)]
    assert saved["best"] == 195


with open_tab() as game:
    game.call("Page.addScriptToEvaluateOnNewDocument", source=RECORDER)
    address = serve_site()
    labels_stay_with_their_gaps(game, address)
    a_tie_shares_its_label(game, address)
    the_players_label_lasts_to_the_outline(game)
    a_full_notebook_opens_at_once(game, address)
    a_past_try_has_its_label(game)
    a_batch_is_removed_from_a_full_notebook(game)
