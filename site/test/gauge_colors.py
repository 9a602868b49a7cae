#!/usr/bin/env -S python3 -B
"""The jolt gauge is green up to the limit, and turns red past it."""
from chromium import open_tab

GREEN, RED, INK = "rgb(79, 143, 85)", "rgb(184, 56, 46)", "rgb(59, 42, 32)"
PAPER, TINT = "rgb(255, 250, 238)", "rgb(255, 225, 214)"

# The mark turns dark too, or the red needle would hide it.
CALM = {".needle": GREEN, ".basket": PAPER, ".limit": RED}
WARNING = {".needle": RED, ".basket": TINT, ".limit": INK}


def expect_colors(tab, expected):
    colors = {
        part: tab.evaluate(f"getComputedStyle(document.querySelector('{part}')).backgroundColor")
        for part in expected
    }
    assert colors == expected, f"at {tab.text('.basket p span')}, the gauge has {colors}"


with open_tab() as tab:
    tab.start_ride("Dairy Lane")
    tab.key_down("Space", " ")
    tab.key_down("ArrowRight")
    tab.wait(5)
    expect_colors(tab, CALM)
    tab.wait_until(lambda: tab.text(".basket h2") == "5 eggs")

    # That's about 23 m along.
    assert tab.text(".meters") in ("247 m to market", "246 m to market"), tab.text(".meters")
    expect_colors(tab, WARNING)

    # The warning ends once she has stopped.
    tab.key_up("Space", " ")
    tab.wait(6)
    expect_colors(tab, CALM)
