#!/usr/bin/env python3
"""Asks Chromium which characters leave no ink on a tag, and checks that none passes for a name.

Unicode has no property that lists them all, so this doesn't rely on one.
"""
import sys
import unicodedata

sys.dont_write_bytecode = True
import browser
import program

# Unassigned and private characters are up to each font, and a surrogate is not text.
LEFT_OUT = {"Cn", "Cs", "Co"}
# These are most of Unicode, and would take most of the time.
ALWAYS_SEEN = ("CJK UNIFIED IDEOGRAPH", "HANGUL SYLLABLE")


def exit_code_for(name):
    return program.attempt("--file=-", "--method=heap", input=f'"{name}",1').returncode


def inkless_codes(tab):
    codes = [
        code
        for code in range(sys.maxunicode + 1)
        if unicodedata.category(chr(code)) not in LEFT_OUT
        and not unicodedata.name(chr(code), "").startswith(ALWAYS_SEEN)
    ]
    assert exit_code_for("Ana") == 0
    tab.open("race/race.svg", 1280, 720)
    return tab.run(f"""
        const canvas = new OffscreenCanvas(1, 1).getContext("2d");
        canvas.font = "44px " + getComputedStyle(document.querySelector(".owner")).fontFamily;
        {codes}.filter((code) => {{
            const ink = canvas.measureText(String.fromCodePoint(code));
            return ink.actualBoundingBoxAscent + ink.actualBoundingBoxDescent <= 0;
        }})""")


def main():
    with browser.open_tab(browser.chromium_or_skip()) as tab:
        codes = inkless_codes(tab)
    assert ord(" ") in codes and ord(".") not in codes
    accepted = [f"U+{code:04X}" for code in codes if exit_code_for(chr(code)) != 2]
    assert not accepted, f"these names can't be seen, but aren't refused: {accepted}"


if __name__ == "__main__":
    main()
