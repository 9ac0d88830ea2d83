fn with_check(take frame: List<u8>) -> List<u8> {
  frame.put_le64(xxh.xxh64(frame))
  frame
}

fn in_form(form: u32, body: [u8]) -> List<u8> {
  with_check(concat(["provenance", form.le_bytes(), body]))
}

test "a body is framed as form 1, and reads back" (body: List<u8>) {
  expect around(body) == in_form(1, body)
  expect body_of(around(body)) == body
}

test "a frame that's cut short or added to is refused" (body: List<u8>, extra: u8) {
  frame = around(body)
  for size in 0..frame.size { expect body_of(frame[..size]) fails :not_a_save }
  expect body_of(frame + [extra]) fails :not_a_save
}

test "a changed byte is damage, even in the number of the form" {
  frame = around("body")
  for at in 0..frame.size {
    for change in 1..=255 {
      var changed = copy frame
      changed[at] ^= u8(change)
      expect body_of(changed) fails :not_a_save
    }
  }
}

test "a later form is named, whatever its body" (body: List<u8>) {
  expect body_of(in_form(2, body)) fails :later_form(2)
  expect body_of(in_form(0xffff_ffff, body)) fails :later_form(0xffff_ffff)
}

test "a right check isn't enough without the mark and a form" {
  expect body_of(in_form(0, "body")) fails :not_a_save
  start = each("", "provenance", "provenance1", "another program's file")
  expect body_of(with_check(copy start.bytes)) fails :not_a_save
}

test "each error says what's wrong" {
  expect "{LoadError.not_a_save}" == "the bytes aren't saved results, or are damaged"
  expect "{LoadError.later_form(2)}"
    == "the results were saved in form 2, which needs a later version"
  expect "{LoadError.labels_dont_fit}" == "the saved labels don't fit this graph's type of label"
}
