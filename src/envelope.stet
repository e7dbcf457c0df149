// Wraps a saved form, so that a loader can tell what it is and that it's whole before it reads any
// of it. Numbers are little-endian.
//
//   4 bytes  the form's tag
//   4 bytes  the format's version
//   8 bytes  the training step
//   8 bytes  the size of the body
//            the body
//   8 bytes  the CRC-64 of all that
//
// Every version has to begin with the tag and the version.
import crc

const version: u32 = 1
const header_size = 24
const checksum_size = 8

// The tags are saved as "ADMC" and "ADMS".
pub table Form | tag: u32 {
  checkpoint   | 0x434d_4441
  serving_map  | 0x534d_4441
}

// `unknown_version` and `wrong_step` hold the version and the step that the bytes have.
pub type LoadError = damaged | wrong_form | unknown_version(u32) | wrong_step(u64)

pub LoadError is Shown {
  fn text(self) -> LogLine {
    match self {
      :damaged => "the saved table is damaged"
      :wrong_form => "a checkpoint can't be loaded as a serving map, nor a map as a checkpoint"
      :unknown_version(found) => "the table was saved in an unknown format, version {found}"
      :wrong_step(found) => "the table was saved at step {found}, which isn't the weights' step"
    }
  }
}

// Whether these bytes are whole, and of this form, version and step.
pub spec fn is_intact(form: Form, step: u64, saved: [u8]) -> Bool {
  end = saved.size - checksum_size
  end >= header_size
    and saved.load_le32(0) == form.tag
    and saved.load_le32(4) == version
    and saved.load_le64(8) == step
    and saved.load_le64(16) == end - header_size
    and saved.load_le64(end) == crc.crc64_of(0, saved[..end])
}

pub spec fn holds(form: Form, step: u64, saved: [u8], body: [u8]) -> Bool {
  is_intact(form, step, saved) and saved[header_size..saved.size - checksum_size] == body
}

pub fn wrap(form: Form, step: u64, body: [u8]) -> List<u8> {
  claim holds(form, step, result, body)

  var saved = List<u8>()
  saved.reserve(header_size + body.size + checksum_size)
  saved.put_le32(form.tag)
  saved.put_le32(version)
  saved.put_le64(step)
  saved.put_le64(u64(body.size))
  saved.extend(body)
  saved.put_le64(crc.crc64(0, saved))
  saved
}

// Returns the body.
pub fn unwrap(form: Form, step: u64, saved: [u8]) -> [u8] fails LoadError {
  claim succeeds == is_intact(form, step, saved)
  claim if succeeds { holds(form, step, saved, result) }
  claim every saved_form: Form {
    every saved_step: u64 {
      if is_intact(saved_form, saved_step, saved) {
        if saved_form != form {
          fails :wrong_form
        } else {
          saved_step == step or fails LoadError.wrong_step(saved_step)
        }
      }
    }
  }

  tag = saved.le32(0) else fail :damaged
  if tag != form.tag {
    fail if Form.all.any(other => other.tag == tag) { :wrong_form } else { :damaged }
  }

  // This comes before the checksum, since another version may have another kind.
  saved_version = saved.le32(4) else fail :damaged
  if saved_version != version { fail :unknown_version(saved_version) }

  end = saved.size - checksum_size
  if end < header_size or saved.load_le64(16) != u64(end - header_size) { fail :damaged }
  if saved.load_le64(end) != crc.crc64(0, saved[..end]) { fail :damaged }

  saved_step = saved.load_le64(8)
  if saved_step != step { fail :wrong_step(saved_step) }
  saved[header_size..end]
}

pub proof fn a_changed_size_is_refused(form: Form, step: u64, shorter: [u8], longer: [u8]) {
  require shorter.size < longer.size and shorter == longer[..shorter.size]

  claim not (is_intact(form, step, shorter) and is_intact(form, step, longer))
}

pub proof fn a_changed_byte_is_refused(form: Form, step: u64, saved: [u8], at: Int, byte: u8) {
  require is_intact(form, step, saved), 0 <= at < saved.size, byte != saved[at]

  claim not is_intact(form, step, saved.with_item_at(at, byte))

  end = saved.size - checksum_size
  if at < end { crc.crc64_shows_change(0, saved[..end], at, byte) }
}
