// Reading an album from saved text, which may be damaged.
import json { Json, RawJson }
import ./album { Album }
import ./outcome { Outcome }

// All that can be read of saved text. The first try is strict, so that a field whose name is
// damaged isn't lost with no warning.
pub fn read(text: Str) -> Album? {
  claim result is not none

  json.decode_strict<Album>(text) catch _ {
    Album {
      outcomes: entries_in(text).filter_map(entry => json.try_decode<Outcome>(entry)),
      was_damaged: true,
    }
  }
}

pub proof fn album_comes_back(album: Album) { claim read(json.encode(album)) == album }

data Entries is Json { outcomes: List<RawJson> }

const entry_start = `{"pattern"`

// Each outcome's own text. They can be told apart even if the whole is no longer JSON.
fn entries_in(text: Str) -> List<Text> {
  if json.try_decode<Entries>(text) is some(entries) {
    return entries.outcomes.map(entry => Text(entry.text()))
  }

  text.split_text(entry_start).list().filter_map(rest => up_to_closing_brace(entry_start + rest))
}

// No code or word has a brace in it, so they can simply be counted.
fn up_to_closing_brace(text: Str) -> Text? {
  var depth = 0
  for at, byte in text.bytes {
    if byte == '{' { depth += 1 }
    if byte == '}' { depth -= 1 }
    if depth == 0 { return text.first_bytes(at + 1) }
  }

  none
}
