#!/usr/bin/env python3
"""The word that Enter will call stands out from the rest of the list, by day and by night."""
import sys

sys.dont_write_bytecode = True
from chromium import fresh_browser

# Each row's word, and how bright its background comes out, from 0 to 255.
SHADES = """[...document.querySelectorAll('[role=option]')].map(row => {
  const pen = new OffscreenCanvas(1, 1).getContext('2d')
  for (const layer of [row.closest('dialog'), row]) {
    pen.fillStyle = getComputedStyle(layer).backgroundColor
    pen.fillRect(0, 0, 1, 1)
  }
  const [red, green, blue] = pen.getImageData(0, 0, 1, 1).data
  return [row.textContent, (red + green + blue) / 3]
})"""

with fresh_browser() as browser:
    browser.visit("/?seed=7")
    browser.click("Pause")
    browser.click("More…")
    browser.until("!!document.querySelector('[role=option]')")
    for _ in range(3):
        browser.press("ArrowDown")

    for theme in ("light", "dark"):
        browser.value(f"document.querySelector('main').className = '{theme}'")
        browser.until("document.getAnimations().every(it => it.playState != 'running')")
        shades = dict(browser.value(SHADES))
        marked = [word for word, shade in shades.items() if abs(shade - shades["Ewe!"]) > 60]
        assert marked == ["Beetle!"], f"the {theme} page marks {marked}"
