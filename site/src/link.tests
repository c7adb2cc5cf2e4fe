import ./helpers { jailbreak }

test "a link gives exactly the outline that was shared, and no part of one gives any" (
  outline: Outline,
  cut: u16,
) {
  fragment = fragment_for(outline)
  expect outline_in(fragment) == some(outline)
  part = fragment[..1 + Int(cut) % (fragment.size - 1)]
  expect is_for_a_play(part) and outline_in(part) is none
}

// This is written out, since a link that has been sent has to go on working.
const jailbreak_link = "play=eyJ0aXRsZSI6IkphaWxicmVhayIsImJhY2tkcm9wIjoiY291cnR5YXJkIiwiZHJhZnQiOiJndWFyZHMgY3Jvd24gc2VhbC4gZHVjayBmb29scyBzZWFsLiBjb29rLCBkdWNrIGZyZWUgcXVlZW4uIiwib3BlbmluZyI6W3siaXNfaW4iOlsicXVlZW4iLCJjYWdlIl19XSwid2lzaGVzIjpbeyJoYXMiOlsiZm9vbHMiLCJjcm93biJdfSx7ImlzX2luIjpbImR1Y2siLCJib2FyZHMiXX1dfQ"

expect outline_in(jailbreak_link) == some(jailbreak)
expect not is_for_a_play("") and not is_for_a_play("top")
