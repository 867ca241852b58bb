// The bytes that a collection is saved as. README.md gives their layout.

import crc
import ./member { Member }
import ./names { Names }
import ./numbers { Numbers }

// No UTF-8 text begins with 0x89, so a text file is never taken for a collection.
const mark: [u8; 8] = [0x89, 'V', 'A', 'R', 'I', 'A', 'N', 'T']
const version = 1

const plain_form = 0
const divided_form = 1

pub fn write(reference: [u8], members: [Member], names: Names) -> List<u8> {
  require names.by_id.size == members.size

  var out = List<u8>()
  out.extend(mark)
  out.put_be32(version)
  put_sized(edit out, reference)
  out.put_be64(u64(members.size))
  for id, member in members {
    put_sized(edit out, names.by_id[id] else "")
    put_member(edit out, member)
  }

  out.put_be32(crc.crc32(0, out))
  out
}

fn put_member(edit out: List<u8>, member: Member) {
  match member {
    :plain(bytes) => {
      out.push(plain_form)
      put_sized(edit out, bytes)
    }
    :divided(division) => {
      out.push(divided_form)
      out.put_be64(u64(division.ends.size()))
      put_table(edit out, division.ends)
      put_table(edit out, division.sources)
      put_sized(edit out, division.literals)
    }
  }
}

fn put_table(edit out: List<u8>, numbers: Numbers) {
  width = numbers.width()
  out.push(width)
  for index in 0..numbers.size() { put_number(edit out, numbers.at(index), width) }
}

fn put_number(edit out: List<u8>, number: Size, width: u8) {
  match width {
    1 => out.push(u8(number))
    2 => out.put_be16(u16(number))
    4 => out.put_be32(u32(number))
    else => out.put_be64(u64(number))
  }
}

fn put_sized(edit out: List<u8>, bytes: [u8]) {
  out.put_be64(u64(bytes.size))
  out.extend(bytes)
}
