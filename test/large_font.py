#!/usr/bin/env -S python3 -B
"""Checks that the reading can be read when the browser's font is large."""
from chromium import open_tab

# The sentences of which every line of text, notes included, can be scrolled into sight.
READABLE_SENTENCES = """[...document.querySelectorAll('.reading li')].filter(sentence => {
  const list = sentence.parentElement, text = document.createRange()
  const middle = box => box.y + box.height / 2
  return [sentence, ...sentence.children].every(part => {
    text.selectNode([...part.childNodes].find(node => node.nodeType == Node.TEXT_NODE && node.length))
    return [...text.getClientRects()].every((_, at) => {
      const line = () => text.getClientRects()[at]
      list.scrollBy(0, middle(line()) - middle(list.getBoundingClientRect()))
      scrollBy(0, line().bottom - innerHeight * 0.9)
      return [line().top + 2, line().bottom - 2].every(
        y => sentence.contains(document.elementFromPoint(line().x + 2, y)))
    })
  })
}).map(sentence => sentence.textContent)"""


def open_night_15(tab):
    tab.click(".tools button:nth-child(3)")
    tab.click("#night-15")


def perform_at_once(tab):
    tab.click("#perform")
    tab.click("#perform")


def night_15_can_be_read_on_a_laptop():
    with open_tab(font_size=24) as tab:
        tab.resize(1366, 625)
        open_night_15(tab)
        perform_at_once(tab)
        sentences = tab.ask(READABLE_SENTENCES)
        assert len(sentences) == 4, sentences
        assert sentences[3].startswith("The fools, the queen and the hounds seal the duck in the cage.")


night_15_can_be_read_on_a_laptop()
