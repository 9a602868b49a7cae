#!/usr/bin/env -S python3 -B
"""The gauges, the legends and the trace are plain to see in a high-contrast theme."""
from chromium import open_tab

# These are WCAG's least contrasts.
FOR_SHAPES, FOR_TEXT = 3, 4.5

# These are the parts of the page that say something by their color alone: those that have a
# background and nothing in them, and those to which a view has given a color.
FIND_MARKS = """
window.marks = [...document.querySelectorAll("main *")].filter(element => {
  const box = element.getBoundingClientRect();
  const is_bare = !element.textContent && !element.querySelector("svg, canvas");
  const is_filled = getComputedStyle(element).backgroundColor != "rgba(0, 0, 0, 0)";
  return box.width >= 3 && (is_bare && is_filled || element.style.color);
});
marks.map(mark => [mark.outerHTML.slice(0, 80), mark.getBoundingClientRect().toJSON()])
"""
READ_KEYS = """marks.map(mark =>
  ["color", "backgroundColor"].map(name => mark.style[name] && getComputedStyle(mark)[name]))
"""


def luminance(color):
    red, green, blue = (
        part / 255 / 12.92 if part <= 10 else ((part / 255 + 0.055) / 1.055) ** 2.4 for part in color
    )
    return 0.2126 * red + 0.7152 * green + 0.0722 * blue


def contrast(one, other):
    darker, lighter = sorted([luminance(one), luminance(other)])
    return (lighter + 0.05) / (darker + 0.05)


def expect_apart(what, one, other, least=FOR_SHAPES):
    assert contrast(one, other) >= least, f"{what}: {one} can't be told from {other}"


def color_in(tab, box, across):
    return tab.pixels(box["x"] + box["width"] * across, box["y"] + box["height"] / 2)[0]


def boldest(colors, ground):
    return max(colors, key=lambda color: contrast(color, ground))


def expect_jar_at_75_meters(tab):
    first, second, third, fourth = tab.boxes(".jar .bar")
    ground = tab.pixels(first["x"] - 4, first["y"])[0]
    for bar, across in [(first, 0.1), (first, 0.9), (second, 0.08)]:
        expect_apart("a full part of a bar", color_in(tab, bar, across), ground)
    for bar, across in [(second, 0.9), (third, 0.1), (third, 0.9), (fourth, 0.1), (fourth, 0.9)]:
        assert color_in(tab, bar, across) == ground, "an empty part of a bar is filled"
    for bar in [third, fourth]:
        edge = tab.pixels(bar["x"] + 6, bar["y"] - 1, height=3)
        expect_apart("an empty bar", boldest(edge, ground), ground)

    [wanted] = tab.boxes(".jar .bar:last-child .wanted")
    frame = tab.pixels(wanted["x"] + wanted["width"] / 2, wanted["y"] - 3, height=3)
    expect_apart("the wanted range", boldest(frame, ground), ground)


def expect_needle(tab, across):
    """The needle reaches at least this far across its bar."""
    [bar], [mark] = tab.boxes(".basket .bar"), tab.boxes(".limit")
    needle, empty, limit = color_in(tab, bar, across), color_in(tab, bar, 0.97), color_in(tab, mark, 0.5)
    expect_apart("the needle and the bar", needle, empty)
    expect_apart("the limit's mark and the bar", limit, empty)
    expect_apart("the needle and the limit's mark", needle, limit)


def edge_of_basket(tab):
    [panel] = tab.boxes(".basket")
    return tab.pixels(panel["x"] + panel["width"] / 2, panel["y"] + 2)[0]


def expect_trace(tab):
    [trace] = tab.boxes(".trace")
    for baseline in [13, 111]:
        heading = tab.pixels(trace["x"], trace["y"] + baseline - 12, 120, 14)
        ground = max(set(heading), key=heading.count)
        expect_apart("a heading of the trace", boldest(heading, ground), ground, FOR_TEXT)

    # Mill Boardwalk's middle track has all four surfaces, and her cream goes through every stage.
    swatches = [color_in(tab, box, 0.5) for box in tab.boxes("figcaption li span")]
    for keys, y in [(swatches[:4], 77), (swatches[4:], 88)]:
        drawn = set(tab.pixels(trace["x"], trace["y"] + y, trace["width"]))
        assert len(set(keys)) == 4 and set(keys) <= drawn, f"the swatches are {keys}"


def expect_mark_shows(tab, index, name, box):
    """Hiding it has to make a plain difference to the screen."""
    around = (box["x"] - 3, box["y"] - 3, box["width"] + 6, box["height"] + 6)
    shown = tab.pixels(*around)
    tab.evaluate(f"marks[{index}].style.visibility = 'hidden'")
    hidden = tab.pixels(*around)
    tab.evaluate(f"marks[{index}].style.visibility = ''")
    expect_apart(name, *max(zip(shown, hidden), key=lambda pair: contrast(*pair)))


def in_each_theme(tab, expect=lambda theme: None):
    """On any screen, every mark still shows, and every key to a picture keeps its color."""
    tab.resize(1280, 800)
    tab.force_colors(None)
    tab.wait(0.25)
    tab.evaluate("document.getAnimations().forEach(animation => animation.finish())")
    marks, keys = tab.evaluate(FIND_MARKS), tab.evaluate(READ_KEYS)
    assert len(marks) >= 4, "each screen has at least a legend or the jar's bars"
    for theme in ["light", "dark"]:
        tab.force_colors(theme)
        for index, (name, box) in enumerate(marks):
            # A rosette keeps its own color, however pale, and always has its words.
            if not keys[index][0]:
                expect_mark_shows(tab, index, name, box)
        assert tab.evaluate(READ_KEYS) == keys, f"a {theme} theme changes the keys from {keys}"
        expect(theme)
    tab.shrink()


with open_tab() as tab:
    tab.evaluate("""localStorage.bests = '{"wood": {"pence": 700, "rosettes": ["eggs", "bell"]}}'""")
    tab.visit(tab.evaluate("location.href"))
    assert tab.text(".best")
    in_each_theme(tab)
    tab.click(".to-book")
    in_each_theme(tab)
    tab.start_ride("Wednesday’s order")
    tab.key_down("Space", " ")
    tab.wait_until(lambda: int(tab.text(".meters").split()[0]) <= 225 - 74)
    calm_edges = {}

    def expect_calm_gauges(theme):
        expect_jar_at_75_meters(tab)
        expect_needle(tab, 0.05)
        calm_edges[theme] = edge_of_basket(tab)

    def expect_warning(theme):
        expect_needle(tab, 0.61)
        expect_apart("the warning", edge_of_basket(tab), calm_edges[theme])

    in_each_theme(tab, expect_calm_gauges)
    tab.wait_until(lambda: tab.text(".basket h2") == "5 eggs")
    in_each_theme(tab, expect_warning)
    tab.wait_until(lambda: tab.text(".market"))
    in_each_theme(tab, lambda _: expect_trace(tab))

# The warning's needle keeps its red, and its border takes the theme's text color.
with open_tab() as tab:
    tab.click(".to-book")
    tab.start_ride("Saturday’s order")
    tab.key_down("Space", " ")
    tab.wait_until(lambda: tab.text(".basket h2") == "5 eggs")
    tab.resize(1280, 800)
    for theme, text_color in [("light", (0, 0, 0)), ("dark", (255, 255, 255))]:
        tab.force_colors(theme)
        [needle] = tab.boxes(".needle")
        assert color_in(tab, needle, 0.5) == (0xE0, 0x34, 0x2A), f"the needle in a {theme} theme"
        assert edge_of_basket(tab) == text_color, f"the border in a {theme} theme"
