// Why `occurrences` misses nothing when it skips a search, and skips enough of them to be fast.

part of typos

// The word appears at both places, and nowhere between them.
spec fn are_in_a_row(text: [u8], word: [u8], first: Int, second: Int) -> Bool {
  first < second
    and appears_at(text, word, first)
    and appears_at(text, word, second)
    and every at in first + 1..second { not appears_at(text, word, at) }
}

// What follows the second match is what followed the first.
spec fn goes_on_alike(text: [u8], word: [u8], first: Int, second: Int) -> Bool {
  require 0 <= first <= second and second + word.size <= text.size

  text[first + word.size..second + word.size].is_prefix_of(text[second + word.size..])
}

proof fn repeats_with_the_text(text: [u8], word: [u8], first: Int, second: Int) {
  require are_in_a_row(text, word, first, second) and goes_on_alike(text, word, first, second)
  claim are_in_a_row(text, word, second, second + (second - first))

  gap = second - first
  prove every at in first..first + word.size { text[at + gap] == text[at] } by {
    byte_of_match(text, word, first, at - first)
    byte_of_match(text, word, second, at - first)
  }

  prove every at in first + word.size..second + word.size { text[at + gap] == text[at] }
  prove every at in second..second + gap + 1 {
    appears_at(text, word, at) == appears_at(text, word, at - gap)
  }
}

// If three matches are this close, the text repeats, so no search was needed to find the third.
proof fn close_matches_repeat(text: [u8], word: [u8], first: Int, second: Int, third: Int) {
  require are_in_a_row(text, word, first, second) and are_in_a_row(text, word, second, third)
  claim if third <= first + word.size { goes_on_alike(text, word, first, second) }

  if third > first + word.size { return }

  // The gaps could come in the other order too, which would be one more match unless they're equal.
  gap = second - first
  next_gap = third - second
  prove every k in 0..word.size { text[first + next_gap + k] == word[k] } by {
    gaps_commute(text, word, first, gap, next_gap, k)
  }

  prove appears_at(text, word, first + next_gap)
  prove gap == next_gap
  prove every k in 0..gap { text[first + word.size + k] == text[second + word.size + k] } by {
    byte_of_match(text, word, second, word.size - gap + k)
    byte_of_match(text, word, third, word.size - gap + k)
  }
}

proof fn gaps_commute(text: [u8], word: [u8], first: Int, gap: Int, next_gap: Int, k: Int) {
  require gap > 0 and next_gap > 0 and gap + next_gap <= word.size and 0 <= k < word.size
  require appears_at(text, word, first) and appears_at(text, word, first + gap)
  require appears_at(text, word, first + gap + next_gap)
  claim text[first + next_gap + k] == word[k]

  if k < gap {
    byte_of_match(text, word, first, next_gap + k)
    byte_of_match(text, word, first + gap, next_gap + k)
    byte_of_match(text, word, first + gap + next_gap, k)
  } else {
    byte_of_match(text, word, first + gap + next_gap, k - gap)
    byte_of_match(text, word, first + gap, k - gap)
    byte_of_match(text, word, first, k)
  }
}

proof fn byte_of_match(text: [u8], word: [u8], start: Int, k: Int) {
  require appears_at(text, word, start) and 0 <= k < word.size
  claim text[start + k] == word[k]
}
