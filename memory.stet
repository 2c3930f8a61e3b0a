// Memory that's ready to use, so that neither a guest nor a lock's holder has to wait for it.

// Returns a list of `size` copies of `value`, whose pages the system has already mapped.
// `List.filled` would leave a large list of zeros to be mapped a page at a time, on first use.
pub fn mapped_list<T: Plain>(size: Size, value: T) -> List<T> {
  claim result.size == size
  claim every item in result { identical(item, value) }

  List.filled_by(size, _ => value)
}
