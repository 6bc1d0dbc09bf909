#!/usr/bin/env python3
"""Times the built site as it opens a full notebook, and as it removes a batch from one.

A page test's clock is simulated, so it can't tell how long these take. Each check opens the page
afresh.
"""
import json
import time

from chromium import full_notebook, open_tab, serve_site

DOME_COUNT = "document.querySelectorAll('.batches .domes button').length"


def it_opens_at_once(tab, site):
    tab.open_batch(site, 61, full_notebook())
    started = time.monotonic()
    tab.value("document.querySelector('main > header button').click()")
    tab.expect(DOME_COUNT, lambda count: count == 300)
    tab.value("document.querySelector('.batches').offsetHeight")

    # It takes about a tenth of a second. Making the cages again would take minutes.
    assert time.monotonic() - started < 5


def a_batch_is_removed_from_it_at_once(tab, site):
    tab.open_batch(site, 61, full_notebook())
    dialogs = "[...document.querySelectorAll('dialog[open]')].map(dialog => dialog.className)"
    tab.enter("main > header button")
    tab.expect_text("Batch 30")
    for _ in range(3):
        tab.enter('[aria-label="Remove Batch 30"]')
        tab.expect_text("Remove Batch 30?")
        tab.press_escape()
        tab.expect(dialogs, lambda shown: shown == ["notebook"])

    tab.enter('[aria-label="Remove Batch 30"]')
    tab.expect_text("Remove Batch 30?")
    started = time.monotonic()
    tab.enter(".confirm .danger")
    tab.expect(DOME_COUNT, lambda count: count == 295)
    tab.expect("document.activeElement.textContent", lambda focused: focused == "Batch 31")
    assert time.monotonic() - started < 5
    saved = json.loads(tab.value("localStorage.notebook"))
    kept = [(batch["number"], len(batch["verdicts"]), batch["is_removed"]) for batch in saved["batches"]]
    assert kept == [(number, 5, number == 30) for number in range(60, 0, -1)]
    assert saved["best"] == 195


with open_tab() as game:
    address = serve_site()
    it_opens_at_once(game, address)
    a_batch_is_removed_from_it_at_once(game, address)
