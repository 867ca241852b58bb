// A program that uses the package. It stores some variants of a gene against a reference.
import variants { Collection }

fn print_members(genes: Collection) {
  for id in 0..genes.count() {
    Console.print(
      "  {id}: {describe(genes, id)} ({genes.stored_size(id)} of {genes.length(id)} bytes)"
    )
  }
}

fn describe(genes: Collection, id: Int) -> Text {
  pieces = genes.pieces(id) else return "stored plainly"
  words = pieces.map(piece => match piece {
    :copied(stretch) => "copy {stretch.start}..{stretch.end}"
    :literals(bytes) => "literals {bytes.utf8_lossy()}"
  })

  words.join(", ")
}

fn main() {
  var genes = Collection.new("ATGGTGCACCTGACTCCTGAGGAGAAGTCTGCCGTTACT")
  sickle = genes.add("ATGGTGCACCTGACTCCTGTGGAGAAGTCTGCCGTTACT")
  genes.add("ATGGTGCACCTGACTCCTGAGGAGAAGNNNNCCGTTACT")
  genes.add("NNTANNGC")
  Console.print("Against the reference:")
  print_members(genes)

  Console.print("Member {sickle} has {genes.slice(sickle, 18, 21).utf8_lossy()} at 18..21.")
  Console.print("Members that copy all of 18..21: {genes.members_copying(18, 21)}")

  genes.switch_reference(genes.read(sickle))
  Console.print("Against member {sickle}:")
  print_members(genes)
}
