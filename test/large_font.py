#!/usr/bin/env -S python3 -B
"""Checks that the reading can be read when the browser's font is large."""
import json

from chromium import open_tab

# The sentences of which every line of text, notes included, can be scrolled into sight.
READABLE_SENTENCES = """[...document.querySelectorAll('.reading li')].filter(sentence => {
  const list = sentence.parentElement, text = document.createRange()
  const middle = box => box.y + box.height / 2
  return [sentence, ...sentence.children].every(part => {
    text.selectNode([...part.childNodes].find(node => node.nodeType == Node.TEXT_NODE && node.length))
    return [...text.getClientRects()].every((_, at) => {
      const line = () => text.getClientRects()[at]
      list.scrollBy(0, middle(line()) - middle(list.getBoundingClientRect()))
      scrollBy(0, line().bottom - innerHeight * 0.9)
      return [line().top + 2, line().bottom - 2].every(
        y => sentence.contains(document.elementFromPoint(line().x + 2, y)))
    })
  })
}).map(sentence => sentence.textContent)"""

# Whether the sentence that's lit is in the list's box, or else starts at its top and fills it.
IS_LIT_SENTENCE_IN_VIEW = """(() => {
  const [list, lit] = ['.reading ol', '.reading .current'].map(
    selector => document.querySelector(selector).getBoundingClientRect())
  return lit.top > list.top - 1 && (lit.bottom < list.bottom + 1 || lit.top < list.top + 1)
})()"""

GAPS = "[...document.querySelectorAll('.gap')].map(gap => gap.getBoundingClientRect().toJSON())"

WINDOWS = [
    (320, 256), (320, 640), (390, 844), (667, 375), (959, 700), (960, 300), (1024, 768),
    (1280, 720), (1366, 625), (1920, 1080),
]

# These stop at a late sentence, at the first of thirteen, and at a deed that has a long note.
SCRIPTS = [
    (14, "queen bears rings. duck rings. bears crown seal. fools, queen, hounds seal. duck."),
    (14, "queen. bears. rings. duck. rings. bears. crown. seal. fools. queen. hounds. seal. duck."),
    (0, "guards cook duck, king, guards. crown, duck."),
]


def open_night_15(tab):
    tab.click(".tools button:nth-child(3)")
    tab.click("#night-15")


def perform_at_once(tab):
    tab.click("#perform")
    tab.click("#perform")


def night_15_can_be_read_on_a_laptop():
    with open_tab(font_size=24) as tab:
        tab.resize(1366, 625)
        open_night_15(tab)
        perform_at_once(tab)
        sentences = tab.ask(READABLE_SENTENCES)
        assert len(sentences) == 4, sentences
        assert sentences[3].startswith("The fools, the queen and the hounds seal the duck in the cage.")


def every_sentence_can_be_read(font_size):
    with open_tab(font_size) as tab:
        for night, script in SCRIPTS:
            tab.load({"tonights-ending": json.dumps({"night": night, "scripts": [script]})})
            for window in WINDOWS:
                case = (font_size, window, script)
                tab.resize(*window)
                tab.ask("scrollTo(0, 0); document.querySelector('.reading ol').scrollTo(0, 0)")
                gaps = tab.ask(GAPS)
                perform_at_once(tab)
                assert tab.ask("document.querySelector('.note') != null"), case
                assert tab.ask(IS_LIT_SENTENCE_IN_VIEW) and tab.ask(GAPS) == gaps, case
                assert len(tab.ask(READABLE_SENTENCES)) == script.count("."), case


def tall_papers_move_no_gap_and_hide_no_hint():
    with open_tab(font_size=24) as tab:
        for window in [(960, 500), (1024, 768), (1366, 625)]:
            tab.load({"tonights-ending": json.dumps({"night": 14})})
            tab.resize(*window)
            gaps = tab.ask(GAPS)
            perform_at_once(tab)
            assert tab.ask("document.querySelector('.denied') != null") and tab.ask(GAPS) == gaps
            tab.click(".desk footer button")
            assert tab.ask("""['#narration', '.hinted'].every(selector => {
              const box = document.querySelector(selector).getBoundingClientRect()
              return box.top >= 0 && box.bottom <= innerHeight
            })"""), window


night_15_can_be_read_on_a_laptop()
tall_papers_move_no_gap_and_hide_no_hint()
for size in [16, 20, 24]:
    every_sentence_can_be_read(size)
