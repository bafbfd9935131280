// A line of numbers can be read back a word at a time.
part of plan

proof fn words_read_back(words: [[u8]]) {
  require words.size > 0, every word in words { not word.has(' ') }

  claim words.join(" ").parts(' ') == words

  if words.size > 1 { words_read_back(words[..words.size - 1]) }
}
