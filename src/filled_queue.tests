import ./listings { Listing }
import ./resolve { Resolution }
import ./review_queue { Queue }

test may_have_decision {
  ""                                         => false
  "old"                                      => false
  "name,size\nbolt,5\n"                      => false
  "line,id,location,area,suggestion\n2,1,Patna,big,\n" => false
  "id,area,size,ignore\n1,big,,\n2,big, ,\u{a0}\n" => false
  "id,area,size,ignore,notes\n1,big,,,rang twice\n" => false
  "id,area,size,ignore\n1,big\nid,area,size,ignore\n" => false
  "id,area,size,ignore\n1,5\" wide,,\n2,a,b,,\n" => true
  "id,area,size,ignore\n1,5\" wide,,\n"      => false
  "id,area,size,ignore\n1,big,,\n2,big,353.26,\n" => true
  "id,area,size,ignore\n1,big,,sides\n"      => true
  "id,area,size,ignore\n1,big,ring again,\n" => true
  "\u{feff}Ignore , SIZE\r\n,5\r\n"          => true
  "id,area,size\n1,big,5\n"                  => true
  "id,area,size,ignore\n1,big,5\n"           => true
  "id,area,size,ignore\n1,Patna, Bihar, India,,both\n" => true
  "id,size,ignore,size\n1,,,5\n"             => true
  "Monday\nid,area,size,ignore\n1,big,5,\n"  => true
  "1,big,5,\nid,area,size,ignore\n"          => true
  "id,area,size,ignore\n1,\"big,,\n2,big,5,\n" => true
}

test "a decision is found however a spreadsheet saved it" {
  size = each("", "5")
  separator = each(",", ";", "\t", "|")
  ending = each("\n", "\r\n", "\r")
  text = "size,id,location,ignore\n,1,\"a,b\",\n{size},2,बिहार,\n"
    .replace(",", separator)
    .replace("\n", ending)
  var units = List<u16>()
  units.extend_utf16("\u{feff}{text}")
  saved: List<u8> = each(
    copy text.bytes,
    text.bytes.map(byte => if byte < 0x80 { byte } else { 0xe9 }),
    units.flat_map(unit => copy unit.le_bytes()[..]),
    units.flat_map(unit => copy unit.be_bytes()[..]),
  )
  expect may_have_decision(saved) == (size != "")
}

test "nothing that a seller writes looks like a decision, or hides one" (rows: List<Listing>) {
  hostile = Listing { id: "id", location: "size", area: "ignore", sides: "\nid;size;ignore\n1;2;3" }
  var queue = Queue.new()
  for listing in rows + [hostile] {
    queue.add_if_doubtful(listing, Resolution { outcome: :flagged, values: [], problems: ["why"] })
  }

  written = queue.take_text()
  expect not may_have_decision(written)
  expect may_have_decision(written.trim_suffix("\"\"\n").trim_suffix("\n") + "sides\n")
}

type Width = utf8 | utf16 | utf32
data Form { width: Width, is_big_endian: Bool }

fn Form.encode(self, text: Str) -> List<u8> {
  var saved = List<u8>(), units = List<u16>()
  units.extend_utf16(text)
  match @width {
    :utf8 => saved.extend(text)
    :utf16 => for unit in units {
      if @is_big_endian { saved.put_be16(unit) } else { saved.put_le16(unit) }
    }
    :utf32 => for character in text.chars {
      code = u32(Int(character))
      if @is_big_endian { saved.put_be32(code) } else { saved.put_le32(code) }
    }
  }

  saved
}

test "in any of Unicode's encodings, a queue is kept just if it has a decision" (
  form: Form,
  area: Text,
) {
  // A converter may add its own mark to the queue's.
  marks = "\u{feff}".repeat(each(0, 1, 2))
  title = each("", "ਸੋਮਵਾਰ 🏠\n")
  size = each("", "5", "५")
  text = "{marks}{title}id,area,size\n1,\"{area.replace("\"", "\"\"")}\",{size}\n"
  expect may_have_decision(form.encode(text)) == (size != "")
}

test "a cell that looks like a heading in another form never hides a decision" (
  form: Form,
  other: Form,
) {
  (separator, other_separator) = (each(",", ";"), each(",", ";"))
  decoy = other.encode("\nsize{other_separator}id\n").utf8_lossy()
  text = "id,area,size\n1,big,5\n,\"DECOY,\",\n".replace(",", separator).replace("DECOY", decoy)
  expect may_have_decision(form.encode(each("", "Monday\n") + text))
}

test "nor does it look like a decision in a queue that's as it was written" (other: Form) {
  decoy = other.encode("\nid,size\n1,5\n").utf8_lossy()
  padding = " ".repeat(each(0..4))
  expect not may_have_decision("\u{feff}id,area,size\n1,\"{padding}{decoy}\",\n")
}
