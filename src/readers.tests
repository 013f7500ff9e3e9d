import system { FakeDisk }
import ./register { Entry, Register }
import ./samples { Animal, HerdOf, body_start, digits_of, list_named, register_of, tags_to_try, uk }
import ./wire

with Fs, Disk, FileInfo, FileControl = FakeDisk.new()

type Animals = List<Animal> where it.size <= 10
type Herds = List<HerdOf> where it.size <= 3

fn file_of(animals: [Animal], drawn: [HerdOf]) -> List<u8> {
  edition_file.encode(Edition.build(register_of(animals), 1, 3, list_named(digits_of(drawn))))
}

// Returns the sound file, and a copy with each byte after its header damaged in turn.
fn worn_copies(sound: [u8]) -> List<List<u8>> {
  var copies: List<List<u8>> = [copy sound]
  for at in body_start(sound)..sound.size {
    var worn = copy sound
    worn[at] ^= 1
    copies.push(worn)
  }

  copies
}

test "a tag is cleared only if the file or the spare clears it by itself" (
  animals: Animals,
  drawn: Herds,
  changed: Animal?,
  drawn_for_spare: Herds,
  wear: u8,
) {
  later = if changed is some(animal) { animals + [animal] } else { copy animals }
  spares = worn_copies(file_of(later, drawn_for_spare))
  Fs.files["card"] = spares[Int(wear) % spares.size]
  spare = edition_file.decode(Fs.files["card"])
  for file in worn_copies(file_of(animals, drawn)) {
    Fs.files["yard"] = file
    var reader = Reader.open("yard", "card")
    for tag in tags_to_try() {
      if reader.look_up(tag).answer == :clear {
        expect reader.edition.answer(tag) == :clear or spare.answer(tag) == :clear
      }
    }
  }
}

test "a spare that a lookup would refuse can settle a tag as held, but not as clear" {
  register = Register.of([Entry(uk, :clear), Entry(uk + 1, :held)])
  sound = edition_file.encode(Edition.build(register, 1))
  Fs.files["yard"] = sound[..sound.size - 1]

  // The spare holds a herd of ten tags. Its header ends with that range's last number, the record's
  // size, its checksum and the seal. Nine tags aren't a herd.
  holding = edition_file.encode(Edition.build(register, 1, list: list_named(["37200000000000"])))
  seal_at = body_start(holding) - wire.seal_size
  var header = copy holding[..seal_at]
  header[seal_at - 4 - 1 - 1] -= 1
  wire.seal(edit header)
  Fs.files["card"] = header + holding[body_start(holding)..]
  expect edition_file.decode(Fs.files["card"]) fails :bad_header

  var reader = Reader.open("yard", "card")
  expect reader.look_up(uk) == Reading { answer: :damaged }
  expect reader.look_up(uk + 1) == Reading { answer: :held, is_from_spare: true }
}
