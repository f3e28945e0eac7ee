// Sets of lines, by which a reading that comes twice is kept once. A line has no line feed. Nothing
// here knows whether the bytes that it's given were ever confirmed.

pub spec fn has_line(texts: [List<u8>], line: [u8]) -> Bool {
  any text in texts { text.split('\n').remaining().has(line) }
}

pub fn remove_lines(edit lines: Set<List<u8>>, text: [u8]) {
  claim every line: List<u8> {
    lines.has(line) == ((old lines).has(line) and not text.split('\n').remaining().has(line))
  }

  for line in text.split('\n') { lines.swap_remove(line) }
}

pub fn put_lines(edit lines: Set<List<u8>>, text: [u8]) {
  claim every line: List<u8> {
    lines.has(line)
      == ((old lines).has(line) or (not line.is_empty() and text.split('\n').remaining().has(line)))
  }

  for line in text.split('\n') {
    if not line.is_empty() { lines.put(line) }
  }
}

pub fn distinct_lines(texts: [List<u8>]) -> Set<List<u8>> {
  claim every line: List<u8> {
    result.has(line) == (not line.is_empty() and has_line(texts, line))
  }

  var lines = Set<List<u8>>()
  for text in texts { put_lines(edit lines, text) }
  lines
}

// Ends each line with a line feed. They're in the order in which they were put in the set, unless
// some have been removed, since a removal moves the last line into the gap.
pub fn to_bytes(lines: Set<List<u8>>) -> List<u8> {
  var text = List<u8>()
  for line in lines {
    text.extend(line)
    text.push('\n')
  }

  text
}
