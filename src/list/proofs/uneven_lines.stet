// Why the masks and the counts that uneven_lines.stet checks are enough to find every number.
part of uneven_lines

spec fn is_digit_at(text: [u8], at: Int) -> Bool { text.get(at) is some('0'..='9') }

spec fn is_end(text: [u8], at: Int) -> Bool {
  not is_digit_at(text, at) and text.get(at - 1) != '\r'
}

// An end is a separator after a digit, and a CR has a line break after it.
spec fn is_in_place(text: [u8], at: Int) -> Bool {
  (not is_end(text, at) or (text.get(at) is some(',' | '\r' | '\n') and is_digit_at(text, at - 1)))
    and (text.get(at - 1) != '\r' or text.get(at) == '\n')
}

// Whether the bytes before `size` are in place, and the first `count` places are just their ends.
spec fn Ends.are_found(self, text: [u8], size: Int, count: Int) -> Bool {
  0 <= count <= @places.size
    and (every at in 0..size { is_in_place(text, at) })
    and (every index in 0..count {
      @after(index) <= @place(index) < size and is_end(text, @place(index))
    })
    and every index in 0..=count {
      every at in @after(index)..(if index == count { size } else { @place(index) }) {
        not is_end(text, at)
      }
    }
}

spec fn Ends.after(self, index: Int) -> Int {
  if index <= 0 { 0 } else { @place(index - 1) + 1 }
}

proof fn more_are_found(
  before: Ends,
  after: Ends,
  text: [u8],
  at: Int,
  size: Int,
  count: Int,
  ends: u64,
  found: Int,
) {
  require before.are_found(text, at, count)
    and 0 <= at <= size <= at + 64
    and count + 64 <= after.places.size
    and found <= 64
  require every index in 0..count { after.place(index) == before.place(index) }
  require has_listed(ends, at, after.places[count..count + 64], found, 64)
  require every k in 0..64 { has_bit(ends, k) == (at + k < size and is_end(text, at + k)) }
  require every place in at..size {
    is_in_place(text, place) and is_end(text, place) == has_bit(ends, place - at)
  }

  claim after.are_found(text, size, count + found)
}

spec fn breaks_before(text: [u8], end: Int) -> Int {
  if end <= 0 {
    0
  } else {
    breaks_before(text, end - 1) + Int(text.get(end - 1) == '\n')
  }
}

proof fn counting_breaks(text: [u8], size: Int, at: Int, breaks: u64, count: Int) {
  require 0 <= at < size and 0 <= count <= 64
  require every k in 0..64 {
    has_bit(breaks, k) == (at + k < size and text.get(at + k) == '\n')
  }

  decreases count
  claim breaks_before(text, min(at + count, size))
    == breaks_before(text, at) + below(breaks, count).count_ones()

  if count > 0 {
    counting_breaks(text, size, at, breaks, count - 1)
    counting_ones(breaks, count - 1)
  }
}

// How many of the numbers from `first` to `end` are followed by a line break.
spec fn Ends.breaks_among(self, text: [u8], first: Int, end: Int) -> Int {
  range_list(first, end).count(index => text.get(@place(index)) != ',')
}

// There are only digits between the ends, and each line break belongs to one of the ends.
proof fn numbers_are_between(ends: Ends, text: [u8], size: Int, count: Int, done: Int) {
  require ends.are_found(text, size, count)
    and 0 < size
    and text.get(size - 1) == '\n'
    and 0 <= done <= count
  decreases done
  claim every index in 0..done { ends.has_number(text, index) }
  claim breaks_before(text, ends.start(text, done)) == ends.breaks_among(text, 0, done)
  claim done < count or ends.start(text, done) == size

  if done > 0 {
    numbers_are_between(ends, text, size, count, done - 1)
    digits_follow(ends, text, size, count, done - 1, ends.place(done - 1))
  }
}

proof fn digits_follow(ends: Ends, text: [u8], size: Int, count: Int, index: Int, end: Int) {
  require ends.are_found(text, size, count)
    and 0 < size
    and text.get(size - 1) == '\n'
    and 0 <= index <= count
  require end <= if index == count { size } else { ends.place(index) }
  decreases end

  spec start = ends.start(text, index)
  claim start <= size and text.get(start - 1) != '\r' and are_digits(text, start, end)
  claim end < start or breaks_before(text, end) == breaks_before(text, start)

  if end > start { digits_follow(ends, text, size, count, index, end - 1) }
}

// If every line's last number has a line break, a range of numbers has at least one for each of
// those.
proof fn breaks_are_at_ends(ends: Ends, text: [u8], width: Int, lines: Int, first: Int, end: Int) {
  require 0 < width <= 3 and 0 <= first <= end <= lines * width
  require every line in 0..lines { text.get(ends.place(line * width + width - 1)) != ',' }
  decreases end
  claim ends.breaks_among(text, first, end) >= end / width - first / width

  if first < end {
    breaks_are_at_ends(ends, text, width, lines, first, end - 1)
    spec line = (end - 1) / width

    prove text.get(ends.place(line * width + width - 1)) != ','
  }
}

// A word's last digits are those of the number that it ends in.
proof fn word_has_last_digits(view: [u8], start: Int, end: Int) {
  require 8 <= end <= view.size
    and 0 < start <= end
    and view[start - 1] is ',' | '\n'
    and are_digits(view, start, end)

  spec word = view.load_le64(end - 8)
  claim has_digits(last_digits(word))
    and word_digits(last_digits(word)) == eight_before(view, start, end)
  claim whole_mask(word) == if end - start >= 8 { u64.max_value() } else { 0 }

  loaded_word_has_bytes(view, end - 8)
  keeping_last_digits(word, min(end - start, 8))
}

proof fn keeping_last_digits(word: u64, count: Int) {
  require 0 <= count <= 8
  require every k in 0..8 {
    if k >= 8 - count {
      48 <= byte_of(word, k) <= 57
    } else {
      k < 7 - count or byte_of(word, k) is 44 | 10
    }
  }

  claim every k in 0..8 {
    byte_of(last_digits(word), k) == if k >= 8 - count { byte_of(word, k) - 48 } else { 0 }
  } by bits

  claim whole_mask(word) == if count == 8 { u64.max_value() } else { 0 } by bits
}

// Whether `value` is right for the word, if that has a digit in each byte.
spec fn is_value_of(word: u64, value: Int) -> Bool {
  not has_digits(word) or value == word_digits(word)
}

proof fn short_value(view: [u8], end: Int, low: Int) {
  require 8 <= end <= view.size and is_value_of(last_digits(view.load_le64(end - 8)), low)
  claim has_value(view, end, false, low)

  prove every start in end - 8..end {
    if is_after_separator(view, start, end) { low == value_of_digits(view[start..end], 10) }
  } by {
    word_has_last_digits(view, start, end)
    value_by_eights(view, start, end)
  }
}

proof fn long_value(view: [u8], end: Int, high: Int, low: Int) {
  require 16 <= end <= view.size and is_value_of(last_digits(view.load_le64(end - 8)), low)
  require is_value_of(
    last_digits(view.load_le64(end - 16) & whole_mask(view.load_le64(end - 8))),
    high,
  )
  claim has_value(view, end, true, high * eight_digits + low)

  prove every start in end - 16..end {
    if is_after_separator(view, start, end) {
      high * eight_digits + low == value_of_digits(view[start..end], 10)
    }
  } by {
    word_has_last_digits(view, start, end)
    if end - start >= 8 { word_has_last_digits(view, start, end - 8) }

    value_by_eights(view, start, end)
  }
}

// The numbers that were found are the fields of the lines.
pub proof fn fields_are_in_place(
  ends: Ends,
  text: [u8],
  lines: Int,
  width: Int,
  digits: Int,
  line: Int,
  column: Int,
) {
  require ends.are_of_lines(text, lines, width, digits) and width <= 3
  require 0 <= line <= lines and 0 <= column <= width and (line < lines or column == 0)
  decreases (line, column)

  spec index = line * width + column
  spec first = line_start(text, width, line)
  claim column == width or field_start(text, first, column) == ends.start(text, index)
  claim column == 0 or field_start(text, first, column) == ends.place(index - 1) + 1
  claim column < width
    or (line_start(text, width, line + 1) == ends.start(text, index)
      and is_line_break(text, ends.place(index - 1), ends.start(text, index)))

  if column > 0 {
    fields_are_in_place(ends, text, lines, width, digits, line, column - 1)
  } else if line > 0 {
    fields_are_in_place(ends, text, lines, width, digits, line - 1, width)
  }
}

pub proof fn value_is_field(
  ends: Ends,
  view: [u8],
  text: [u8],
  lines: Int,
  width: Int,
  is_long: Bool,
  line: Int,
  column: Int,
  number: Int,
) {
  require view.size >= max_digits and view[max_digits..] == text and view[max_digits - 1] == '\n'
  require ends.are_of_lines(text, lines, width, if is_long { max_digits } else { 8 }) and width <= 3
  require 0 <= line < lines and 0 <= column < width
  require has_value(view, max_digits + ends.place(line * width + column), is_long, number)
  claim has_field(text, line_start(text, width, line), column, number, column < width - 1)

  spec digits = if is_long { max_digits } else { 8 }
  fields_are_in_place(ends, text, lines, width, digits, line, column)
  fields_are_in_place(ends, text, lines, width, digits, line, column + 1)
}
