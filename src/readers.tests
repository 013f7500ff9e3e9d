import system { FakeDisk }
import ./samples { Animal, HerdOf, body_start, digits_of, list_named, register_of, tags_to_try }

with Fs, Disk, FileInfo, FileControl = FakeDisk.new()

type Animals = List<Animal> where it.size <= 10
type Herds = List<HerdOf> where it.size <= 3

fn file_of(animals: [Animal], held: [HerdOf]) -> List<u8> {
  edition_file.encode(Edition.build(register_of(animals), 1, 3, list_named(digits_of(held))))
}

// Returns the sound file, and a copy with each byte after its header damaged in turn.
fn worn_copies(sound: [u8]) -> List<List<u8>> {
  var copies: List<List<u8>> = [copy sound]
  for at in body_start(sound)..sound.size {
    var worn = copy sound
    worn[at] ^= 1
    copies.push(worn)
  }

  copies
}

test "a tag is cleared only if the file or the spare clears it by itself" (
  animals: Animals,
  held: Herds,
  changed: Animal?,
  held_in_spare: Herds,
  wear: u8,
) {
  later = if changed is some(animal) { animals + [animal] } else { copy animals }
  spares = worn_copies(file_of(later, held_in_spare))
  Fs.files["card"] = spares[Int(wear) % spares.size]
  spare = edition_file.decode(Fs.files["card"])
  for file in worn_copies(file_of(animals, held)) {
    Fs.files["yard"] = file
    var reader = Reader.open("yard", "card")
    for tag in tags_to_try() {
      if reader.answer(tag) == :clear {
        expect reader.edition.answer(tag) == :clear or spare.answer(tag) == :clear
      }
    }
  }
}
