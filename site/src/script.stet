// A script is a fixed string of words, and the marks between them, which the player may change.
import ./words { Word }

pub table Mark | symbol: Str {
  blank        | ""
  comma        | ","
  period       | "."
}

// A word, and the mark that follows it.
pub data Token { word: Word, mark: Mark }

pub data Sentence { tokens: List<Token> }

pub type Script { pub readonly tokens: List<Token> }
  claim @tokens.size > 0 and @tokens[@tokens.size - 1].mark == :period

// Reads a script such as "guards, cook duck.", which has to end with a period.
pub fn parse(text: Str) -> Script? {
  claim every script: Script {
    if text.word_list() == script.tokens.map(spelling) { result == some(script) }
  }

  var tokens = List<Token>()
  for at, piece in text.words().list() {
    invariant every script: Script {
      if text.word_list() == script.tokens.map(spelling) { tokens == script.tokens[..at] }
    }

    tokens.push(try parse_token(piece))
  }

  if (try tokens.last()).mark != :period { return none }
  Script { tokens }
}

spec fn spelling(token: Token) -> [u8] { token.word.name + token.mark.symbol }

fn parse_token(piece: Str) -> Token? {
  claim every token: Token {
    if piece == spelling(token) { result == some(token) }
  }

  if piece.strip_suffix(",") is some(name) {
    return Token { word: try Word.from_name(name), mark: :comma }
  }

  if piece.strip_suffix(".") is some(name) {
    return Token { word: try Word.from_name(name), mark: :period }
  }

  Token { word: try Word.from_name(piece), mark: :blank }
}

pub fn spell(tokens: [Token]) -> Text {
  claim result.word_list() == tokens.map(spelling)

  tokens.map(token => "{token.word.name}{token.mark.symbol}").join(" ")
}

pub fn Script.text(self) -> Text {
  // This is what's saved, and it reads back with the same words and marks.
  claim parse(result) == some(self)

  spell(@tokens)
}

pub fn Script.has_words_of(self, other: Script) -> Bool {
  claim result
    == (@tokens.size == other.tokens.size
      and every at in 0..@tokens.size { @tokens[at].word == other.tokens[at].word })

  if @tokens.size != other.tokens.size { return false }
  for at, token in @tokens {
    if token.word != other.tokens[at].word { return false }
  }

  true
}

// The words without their marks, as in "guards cook duck".
pub fn Script.bare_text(self) -> Text {
  claim result.word_list() == @tokens.map(token => token.word.name.bytes)

  @tokens.map(token => token.word.name).join(" ")
}

// So what's saved under one play's words is never taken for another's.
pub proof fn bare_text_tells_words_apart(one: Script, other: Script) {
  claim if one.bare_text() == other.bare_text() { one.has_words_of(other) }
}

// A gap has the number of the word before it. The last word has no gap, so its period stays put.
pub fn Script.has_gap(self, gap: Int) -> Bool {
  claim result == (gap >= 0 and gap + 1 < @tokens.size)

  0 <= gap < @tokens.size - 1
}

// This is the only function that changes a script. It ignores a gap that isn't there.
pub fn Script.set_mark(edit self, gap: Int, mark: Mark) {
  claim @has_words_of(old self)
  claim every at, token in @tokens {
    token.mark == if at == gap and @has_gap(gap) { mark } else { (old @tokens)[at].mark }
  }

  if @has_gap(gap) { @tokens[gap].mark = mark }
}

// Carries a mark to another gap. Whatever was there goes back in its place.
pub fn Script.swap_marks(edit self, from: Int, to: Int) {
  claim @has_words_of(old self)
  claim if @has_gap(from) and @has_gap(to) {
    @tokens[to].mark == (old @tokens)[from].mark and @tokens[from].mark == (old @tokens)[to].mark
  } else {
    identical(self, old self)
  }

  claim every at, token in @tokens { at == from or at == to or token == (old @tokens)[at] }

  if not @has_gap(from) or not @has_gap(to) { return }
  (carried, displaced) = (@tokens[from].mark, @tokens[to].mark)
  @set_mark(from, displaced)
  @set_mark(to, carried)
}

// A sentence ends with a period, and has no other.
pub spec fn is_sentence(tokens: [Token]) -> Bool {
  tokens.size > 0
    and every at, token in tokens { (token.mark == :period) == (at == tokens.size - 1) }
}

pub fn Script.sentences(self) -> List<Sentence> {
  // Laid end to end, the sentences are the script. So each word is in exactly one, in its order.
  claim result.flat_map(sentence => sentence.tokens) == @tokens
  claim every sentence in result { is_sentence(sentence.tokens) }
  claim never panics

  var sentences = List<Sentence>(), start = 0
  for at, token in @tokens {
    invariant 0 <= start <= at
      and sentences.flat_map(sentence => sentence.tokens) == @tokens[..start]
    invariant every between in start..at { @tokens[between].mark != :period }

    if token.mark == :period {
      sentences.push(Sentence { tokens: @tokens[start..at + 1] })
      start = at + 1
    }
  }

  sentences
}
