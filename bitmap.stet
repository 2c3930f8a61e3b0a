// A fixed number of bits, with a fast search for the next one that's set. None of a Bitmap's
// methods allocates, apart from `new`.

import ./memory { mapped_list }

// Each word has a bit in `summary` that says whether any of its own bits is set, so a search passes
// over 4,096 clear bits at a time.
pub type Bitmap { pub readonly size: Size, pub readonly words: List<u64>, summary: List<u64> }
  where words.size == (size + 63) / 64 and summary.size == (words.size + 63) / 64
  claim every at in @size..@words.size * 64 { not is_set(@words, at) }
  claim every at in 0..@summary.size * 64 {
    is_set(@summary, at) == (at < @words.size and @words[at] != 0)
  }

pub fn Bitmap.new(size: u32) -> Bitmap {
  claim result.size == size
  claim every at: Int { not result.has(at) }

  word_count = (Int(size) + 63) / 64
  Bitmap {
    size,
    words: mapped_list(word_count, u64(0)),
    summary: mapped_list((word_count + 63) / 64, u64(0)),
  }
}

pub fn Bitmap.has(self, at: Int) -> Bool { 0 <= at < @size and is_set(@words, at) }

pub fn Bitmap.set(edit self, at: Int) {
  require 0 <= at < @size
  claim @size == old @size
  claim every other: Int { @has(other) == (other == at or (old self).has(other)) }

  set_bit(edit @words, at)
  set_bit(edit @summary, at / 64)
}

pub fn Bitmap.clear(edit self, at: Int) {
  require 0 <= at < @size
  claim @size == old @size
  claim every other: Int { @has(other) == (other != at and (old self).has(other)) }

  clear_bit(edit @words, at)
  if @words[at / 64] == 0 { clear_bit(edit @summary, at / 64) }
}

pub fn Bitmap.put(edit self, at: Int, is_on: Bool) {
  require 0 <= at < @size
  claim @size == old @size
  claim every other: Int {
    @has(other) == if other == at { is_on } else { (old self).has(other) }
  }

  if is_on { @set(at) } else { @clear(at) }
}

pub fn Bitmap.copy_from(edit self, other: Bitmap) {
  require other.size == @size
  claim @size == old @size
  claim every at: Int { @has(at) == other.has(at) }

  @words.copy_from(other.words)
  @summary.copy_from(other.summary)
}

pub fn Bitmap.clear_all(edit self) {
  claim @size == old @size
  claim every at: Int { not @has(at) }

  @words.fill(0)
  @summary.fill(0)
}

// Returns the first bit that's set, or `size` if none is. The caller knows that no bit before
// `from` is set, which lets the search start there.
pub fn Bitmap.first(self, from: Size) -> Int {
  proved require from <= @size and every at in 0..from { not @has(at) }
  claim same as Bitmap.plain_first
  claim from <= result <= @size
  claim result == @size or @has(result)
  claim every at in 0..result { not @has(at) }

  for group in from / 4096..@summary.size {
    invariant every at in 0..group * 4096 { not @has(at) }

    if @summary[group] != 0 {
      word = group * 64 + @summary[group].trailing_zeros()
      found = word * 64 + @words[word].trailing_zeros()

      // The plain search walks over every bit that this one skipped.
      prove every at in 0..found { not @has(at) }
      prove every passes in 0..found + 1 { Bitmap.plain_first.after(passes).at == passes }
      return found
    }
  }

  prove every passes in 0..@size + 1 { Bitmap.plain_first.after(passes).at == passes }
  @size
}

// The same search, one bit at a time. It's only here for `first` to be compared with.
fn Bitmap.plain_first(self) -> Int {
  var at = 0
  while at < @size and not @has(at) { at += 1 }
  at
}

// Returns the bits that are set, in order. It takes a Bitmap's size and words, which may be a copy.
pub fn list_set(size: Size, words: [u64]) -> List<Int> {
  claim every at in result { has_bit(size, words, at) }
  claim every at in 0..size {
    if has_bit(size, words, at) { result.has(at) }
  }

  claim is_rising(result)

  var found = List<Int>()
  for index, word in words {
    if word == 0 { continue }
    for at in index * 64..index * 64 + 64 {
      invariant lists_below(size, words, found, at)

      if at < size and is_set(words, at) { found.push(at) }
    }
  }

  found
}

// Reads one bit from a Bitmap's words, which may be a copy.
pub fn bit_at(words: [u64], at: Int) -> Bool { 0 <= at < words.size * 64 and is_set(words, at) }

// Returns the words of a bitmap whose bits are set wherever they are in either of two others.
pub fn union(words: [u64], others: [u64]) -> List<u64> {
  require words.size == others.size
  claim every size: Size {
    every at: Int {
      has_bit(size, result, at) == (has_bit(size, words, at) or has_bit(size, others, at))
    }
  }

  List.filled_by(words.size, index => words[index] | others[index])
}

pub spec fn has_bit(size: Size, words: [u64], at: Int) -> Bool {
  0 <= at < size and words.get(at / 64) is some(word) and (word >> (at % 64)) & 1 == 1
}

// Whether a list has just the set bits that come before `end`, in order.
spec fn lists_below(size: Size, words: [u64], list: [Int], end: Int) -> Bool {
  is_rising(list)
    and (every at in list { at < end and has_bit(size, words, at) })
    and every at in 0..end {
      if has_bit(size, words, at) { list.has(at) }
    }
}

spec fn is_rising(list: [Int]) -> Bool {
  every later in 0..list.size {
    every earlier in 0..later { list[earlier] < list[later] }
  }
}

fn is_set(words: [u64], at: Int) -> Bool {
  require 0 <= at < words.size * 64

  (words[at / 64] >> (at % 64)) & 1 == 1
}

fn set_bit(edit words: [u64], at: Int) {
  require 0 <= at < words.size * 64

  words[at / 64] |= u64(1) << (at % 64)
}

fn clear_bit(edit words: [u64], at: Int) {
  require 0 <= at < words.size * 64

  words[at / 64] &= ~(u64(1) << (at % 64))
}
