// Returns the set bits in the order that the search finds them, clearing each in turn.
fn drain(edit bitmap: Bitmap) -> List<Int> {
  var found = List<Int>(), at = bitmap.first(0)
  while at < bitmap.size {
    found.push(at)
    bitmap.clear(at)
    at = bitmap.first(at)
  }

  found
}

test "an empty bitmap has no first bit" {
  size = each(u32(0), 1, 63, 64, 65, 4095, 4096, 4097)
  expect Bitmap.new(size).first(0) == size
}

test "bits are found on each side of a word's and a group's edge" {
  edges = [0, 63, 64, 127, 4095, 4096, 4159, 4160, 8191, 12_288, 12_289]
  var bitmap = Bitmap.new(12_290)
  for at in reverse edges { bitmap.set(at) }
  expect list_set(bitmap.size, bitmap.words) == edges
  expect drain(edit bitmap) == edges
  expect edges.all(at => not bitmap.has(at))
}

test "a bitmap that's cleared all at once only finds the bits that are set afterward" {
  var bitmap = Bitmap.new(12_290)
  for at in [0, 64, 4096, 12_289] { bitmap.set(at) }
  bitmap.clear_all()
  expect list_set(bitmap.size, bitmap.words).is_empty()
  bitmap.set(4160)
  expect drain(edit bitmap) == [4160]
}

test "a bitmap that's overwritten only finds the other one's bits" {
  var bitmap = Bitmap.new(12_290), other = Bitmap.new(12_290)
  for at in [0, 64, 4096] { bitmap.set(at) }
  for at in [64, 8192, 12_289] { other.set(at) }
  expect list_set(12_290, union(bitmap.words, other.words)) == [0, 64, 4096, 8192, 12_289]
  bitmap.copy_from(other)
  expect drain(edit bitmap) == [64, 8192, 12_289]
}

test "it agrees with a Set" (changes: List<(Bool, u16)>) {
  var bitmap = Bitmap.new(65_536), model = Set<Int>()
  for (sets, at) in changes {
    if sets {
      bitmap.set(at)
      model.add(at)
    } else {
      bitmap.clear(at)
      _ = model.swap_remove(at)
    }
  }

  expect list_set(bitmap.size, bitmap.words) == model.keys().sorted()
  expect drain(edit bitmap) == model.keys().sorted()
}
