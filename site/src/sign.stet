// The title over the stage, which is lettered as large as lets it fit its sign.
import unicode

const sign_width = 330.0
const largest_type = 25.0

// About the most that a character takes, in ems, in any of the heading's fonts.
fn width_of(character: Str) -> F64 {
  if character == " " { return 0.3 }
  if "fijlrtI.,:;!'’".contains(character) { return 0.45 }
  if character.size > 1 and unicode.display_width(character) < 2 { return 0.75 }
  if character.size > 1 or "mwMW@%".contains(character) { return 1.15 }
  if "0123456789".contains(character) { return 0.7 }
  if character.bytes.all(byte => byte is 'a'..='z') { 0.62 } else { 0.85 }
}

pub view Sign(title: Str) {
  ems = unicode.graphemes(title).list().sum(width_of)
  size = min(largest_type, sign_width / max(ems, 1.0))

  // Other alphabets can be of any width, so they're stretched or squeezed to the estimate.
  is_foreign = title.replace("’", "").bytes.any(byte => byte > 127)

  <svg x="325" y="18" width="350" height="40">
    <text
      class="title"
      x="175"
      y={20.0 + size * 0.32}
      style.font-size="{size}px"
      textLength={if is_foreign { ems * size }}
      lengthAdjust="spacingAndGlyphs"
    >
      {title}
    </text>
  </svg>
}
