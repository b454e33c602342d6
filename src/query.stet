// What was typed in the search: words that may be anywhere, and phrases in double quotes.
import text_search
import unicode
import ./occurrence { Details }

// The last word may be unfinished if it isn't closed.
data Phrase { words: List<Text>, is_closed: Bool }

// Its text has no case or accents.
pub type Query { words: List<Text>, phrases: List<Phrase> }

pub fn Query.new(typed: Str) -> Query {
  folded = text_search.fold(typed)
  parts = folded.split('"').list()
  var words = List<Text>(), phrases = List<Phrase>()
  for at, part in parts {
    if at % 2 == 0 {
      for word in unicode.words(part) { words.push(word) }
    } else {
      phrases.push(Phrase { words: whole_words(part), is_closed: at < parts.size - 1 })
    }
  }

  Query { words, phrases }
}

// What a query is matched against. Each part has a line of its own, which a phrase can't leave.
pub fn search_text(parts: [Str]) -> Text { text_search.fold(parts.join("\n")) }

// The title, the place, and each guest's name and address.
pub fn parts_of(details: Details) -> List<Str> {
  var parts: List<Str> = [details.title, details.place]
  for guest in details.guests { parts.extend([guest.name[..], guest.address[..]]) }
  parts
}

// `text` comes from `search_text`.
pub fn Query.is_in(self, text: Str) -> Bool {
  @words.all(word => text.contains(word)) and @phrases.all(phrase => phrase.is_in(text))
}

fn Phrase.is_in(self, text: Str) -> Bool {
  first = @words.first() else return true

  // This runs on every series at each key, so most are ruled out before they're cut into words.
  if not @words.all(word => text.contains(word)) { return false }
  for line in text.split('\n') {
    var rest = if line.contains(first) { line } else { "" }
    while not rest.is_empty() {
      if @begins(rest) { return true }
      rest = next_word(rest).1
    }
  }

  false
}

fn Phrase.begins(self, line: Str) -> Bool {
  var rest = line
  for at, wanted in @words {
    (word, after) = next_word(rest)
    may_be_unfinished = not @is_closed and at == @words.size - 1
    if word != wanted and not (may_be_unfinished and word.starts_with(wanted)) { return false }
    rest = after
  }

  true
}

fn whole_words(text: Str) -> List<Text> {
  unicode
    .split_where(text, char => not is_in_word(char))
    .filter(word => not word.is_empty())
    .map(word => Text(word))
}

// The first word, which is empty if there's none, and all that follows it.
fn next_word(text: Str) -> (Str, Str) {
  (_, from_word) = unicode.split_prefix_where(text, char => not is_in_word(char))
  unicode.split_prefix_where(from_word, is_in_word)
}

// A mark is part of its letter, as the vowels of Hindi are.
fn is_in_word(char: Char) -> Bool {
  if Int(char) < 128 { return char is 'a'..='z' | 'A'..='Z' | '0'..='9' }
  unicode.is_letter(char)
    or unicode.is_digit(char)
    or unicode.category(char) is :nonspacing_mark | :spacing_mark
}
