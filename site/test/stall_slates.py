#!/usr/bin/env -S python3 -B
"""The slates at the stall say what she delivered."""
from chromium import open_tab

# Notes the words that are written on the stall's canvas in the next frame.
READ_SLATES = """(async () => {
  const words = [], pen = document.querySelector(".stall").getContext("2d");
  pen.fillText = text => words.push(text);
  await passFrame();
  delete pen.fillText;
  return words;
})()"""


def expect_slates(tab, expected):
    tab.wait_until(lambda: tab.text(".market"))
    slates = tab.evaluate(READ_SLATES)
    assert slates == expected, f"the slates read {slates}, and the receipt {tab.text('.receipt')}"


with open_tab() as tab:
    # A short sprint costs two eggs.
    tab.start_ride("Dairy Lane")
    tab.key_down("Space", " ")
    tab.key_down("ArrowRight")
    tab.wait(6.5)
    tab.key_up("ArrowRight")
    expect_slates(tab, ["Butter, 146 g", "4 eggs"])

with open_tab() as tab:
    tab.start_ride("Oak Hollow")
    tab.key_down("Space", " ")
    tab.key_down("ArrowDown")
    expect_slates(tab, ["Butter, 133 g", "1 egg"])

with open_tab() as tab:
    tab.start_ride("Oak Hollow")
    tab.key_down("Space", " ")
    tab.key_down("ArrowRight")
    expect_slates(tab, ["Whipped cream", "0 eggs"])
