// Marks bytes as a save, and adds a check that finds damage.
//
// A frame is the mark, the number of the form, the body, and then the XXH64 of all that. The two
// numbers are little-endian, in 4 and 8 bytes. A later form may only change the body, so that every
// version can tell it from a save that's damaged.

import xxh

pub type LoadError =
  // The bytes aren't a save, or were cut short, added to or changed.
  | not_a_save
  // A later version of this package wrote them, in the form with this number.
  | later_form(u32)
  // A label can't be read as the graph's type, or is read as one that `source` refuses, or two
  // would be read as one.
  | labels_dont_fit

LoadError is Shown {
  fn text(self) -> LogLine {
    match self {
      :not_a_save => "the bytes aren't saved results, or are damaged"
      :later_form(form) => "the results were saved in form {form}, which needs a later version"
      :labels_dont_fit => "the saved labels don't fit this graph's type of label"
    }
  }
}

const mark = "provenance"
const current_form: u32 = 1
const head_size = mark.size + 4
const check_size = 8

pub fn around(body: [u8]) -> List<u8> {
  claim is_intact(result) and inside(result) == body

  var frame = copy mark.bytes
  frame.put_le32(current_form)
  frame.extend(body)
  frame.put_le64(xxh.xxh64(frame))
  frame
}

pub fn body_of(frame: [u8]) -> [u8] fails LoadError {
  claim succeeds == is_intact(frame)
  claim if succeeds { result == inside(frame) }

  end = frame.size - check_size
  if end < head_size or not frame.starts_with(mark) { fail :not_a_save }
  if frame.load_le64(end) != xxh.xxh64(frame[..end]) { fail :not_a_save }

  form = frame.load_le32(mark.size)
  if form > current_form { fail :later_form(form) }
  if form != current_form { fail :not_a_save }
  frame[head_size..end]
}

// Whether this is a frame of the current form, with the right check.
pub spec fn is_intact(frame: [u8]) -> Bool {
  end = frame.size - check_size
  end >= head_size
    and frame.starts_with(mark)
    and frame.load_le32(mark.size) == current_form
    and frame.load_le64(end) == xxh.xxh64_spec(frame[..end], 0)
}

pub spec fn inside(frame: [u8]) -> [u8] {
  if frame.size >= head_size + check_size { frame[head_size..frame.size - check_size] } else { [] }
}
