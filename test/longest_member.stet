// Checks that saved bytes may describe a member of 2^48 bytes, and no longer one.
import crc
import variants { Collection }
import /bench/common { check }

// Says why a limit of 0 refuses one member that's this many copies of a reference of 64 MiB.
fn refusal_of_copies(count: u64) -> Text {
  size: u64 = 1 << 26
  var bytes = Collection.new(List.filled(Int(size), u8(0))).save()
  bytes.truncate(bytes.size - 12)  // Leaves off the count of members and the checksum.
  bytes.put_be64(1)
  bytes.put_be64(0)  // It has no name.
  bytes.push(1)      // It's divided.
  bytes.put_be64(count)
  bytes.push(8)
  for piece in 1..=count { bytes.put_be64(piece * size) }
  bytes.push(1)
  bytes.grow_by(Int(count), 0)
  bytes.put_be64(0)  // It has no literals.
  bytes.put_be32(crc.crc32(0, bytes))
  _ = Collection.load(bytes, limit: 0) catch e { return "{e}" }
  "it loads"
}

fn main() {
  check(refusal_of_copies(1 << 22).contains("over the limit"), "a member may have 2^48 items")
  check(refusal_of_copies((1 << 22) + 1).contains("damaged"), "no member has more than 2^48 items")
}
