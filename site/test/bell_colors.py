#!/usr/bin/env -S python3 -B
"""The countdown turns red for the last ten seconds before the bell, and stays red."""
from chromium import open_tab

INK, RED = "rgb(59, 42, 32)", "rgb(184, 56, 46)"

with open_tab() as tab:
    tab.click(".to-book")
    tab.start_ride("Friday’s order")
    tab.key_down("Space", " ")
    tab.wait(0.5)
    tab.key_up("Space", " ")
    for words, expected in [("Bell in 11 s", INK), ("Bell in 10 s", RED), ("The bell has rung", RED)]:
        tab.wait_until(lambda: tab.text("[role=timer]") == words)
        color = tab.evaluate("getComputedStyle(document.querySelector('[role=timer]')).color")
        assert color == expected, f"{words} is in {color}"
