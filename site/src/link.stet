// A link holds a whole play in its fragment, which a browser sends to no server.
import codec
import json
import ./puzzle { Outline }

const prefix = "play="

pub fn fragment_for(outline: Outline) -> Text {
  // A link gives exactly the play that was shared.
  claim is_for_a_play(result) and outline_in(result) == some(outline)

  "{prefix}{codec.base64_url(json.encode(outline))}"
}

// Whether a fragment was meant to hold a play, even if it's been cut short.
pub fn is_for_a_play(fragment: Str) -> Bool {
  fragment.starts_with(prefix) or (not fragment.is_empty() and prefix.starts_with(fragment))
}

pub fn outline_in(fragment: Str) -> Outline? {
  bytes = try codec.from_base64(try fragment.strip_prefix(prefix))
  json.try_decode<Outline>(try bytes.utf8())
}
