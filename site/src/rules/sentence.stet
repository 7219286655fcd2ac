// What the sign says. Everywhere else, a word is known by its position in this sentence.

pub const length = 30

pub type Word = Int where 0 <= it < length

const sign = "YOU ARE THE ONE MILLIONTH CUSTOMER TO WIN NOTHING LESS THAN EVERYTHING"
  + " WE NEVER LOVED ENOUGH FREE OR HALF PRICE UNTIL LIGHT FAILS AND DOORS CLOSE FOREVER"
  + " PLEASE COME AGAIN"

const spellings: List<Text> = sign.split(' ').list().map(word => "{word}")

pub fn spell(word: Word) -> Str { spellings[word] }

pub fn quote(words: [Word]) -> Text { words.map(word => spell(word)).join(" ") }

// The words from `from` up to, but not including, `to`.
pub fn span(from: Int, to: Int) -> List<Word> {
  require 0 <= from <= to <= length

  List.filled_by(to - from, offset => from + offset)
}

// No word is on the sign twice, so its spelling is enough to find it.
pub fn words_of(phrase: Str) -> List<Word> {
  var words = List<Word>()
  for spelling in phrase.split(' ') {
    words.push(spellings.find(spelling) else panic("{spelling} isn't on the sign"))
  }

  words
}

expect spellings.size == length
expect words_of(sign) == span(0, length)
expect quote(span(0, 5)) == "YOU ARE THE ONE MILLIONTH"
expect words_of("FREE EVERYTHING") == [16, 11]
