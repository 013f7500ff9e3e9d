// A reader answers from its file, and turns to the spare copy when a tag reads as damaged.
import io
import ./edition_file
import ./editions { Edition }
import ./sections { Answer }
import ./tags { Tag }

pub type Reader {
  file: Path,
  pub readonly spare: Path?,
  bytes: List<u8>,
  pub readonly edition: Edition,
  from_spare: Spare? = none,
  has_tried_spare: Bool = false,
  has_used_spare: Bool = false,
}
  claim edition_file.decode(@bytes) returns decoded and decoded == @edition
  claim if @from_spare is some(found) { @spare is not none and found.mends(@bytes) }

type Spare {
  bytes: List<u8>,
  mended: Edition,  // the file's edition, with what the spare has of its damaged parts
  alone: Edition?,  // the spare's own edition
}
  claim @alone == if edition_file.decode(@bytes) returns edition { some(edition) } else { none }

fn Spare.of(take bytes: List<u8>, file: [u8]) -> Spare? {
  mended = edition_file.decode_with_spare(file, bytes) catch _ { return none }
  alone: Edition? = edition_file.decode(bytes) catch _ { none }
  Spare { bytes, mended, alone }
}

spec fn Spare.mends(self, file: [u8]) -> Bool {
  edition_file.decode_with_spare(file, @bytes) returns made and made == @mended
}

// Whether a lookup in just the spare would clear the animal.
spec fn Spare.clears(self, tag: Tag) -> Bool {
  edition_file.decode(@bytes) returns edition and edition.answer(tag) == :clear
}

pub fn Reader.open(file: Path, spare: Path?) -> Reader {
  claim if succeeds {
    any io.read(path, _) returned contents { path == file and result.bytes == contents }
  }

  bytes = io.read(file)
  edition = edition_file.decode(bytes)
  Reader { file, spare, bytes, edition }
}

// Decoding takes far longer than reading, so a file that hasn't changed isn't decoded again.
pub fn Reader.read_again(edit self) {
  if io.read(@file) == @bytes { return @forget_spare() }
  self = Reader { ..Reader.open(@file, @spare), has_used_spare: @has_used_spare }
}

// The spare will be read again when it's next needed.
pub fn Reader.forget_spare(edit self) { @has_tried_spare = false }

pub fn Reader.answer(edit self, tag: Tag) -> Answer {
  // A spare changes no answer but "damaged", and nothing that's wrong with it is a failure.
  claim succeeds and @edition == old @edition and (@spare is none) == (old @spare is none)
  claim result
    == if @edition.answer(tag) == :damaged and @from_spare is some(spare) {
      mended = spare.mended.answer(tag)
      if mended == :clear and not spare.clears(tag) { :damaged } else { mended }
    } else {
      @edition.answer(tag)
    }

  // No animal is cleared unless one of the two files would clear it by itself.
  claim if result == :clear {
    @edition.answer(tag) == :clear or (@from_spare is some(spare) and spare.clears(tag))
  }

  // The notice is printed the first time that the spare settles a tag, and only then.
  claim @has_used_spare == (old @has_used_spare or result != @edition.answer(tag))
  claim io.print_error.calls.size == Int(@has_used_spare != old @has_used_spare)

  own = @edition.answer(tag)
  if own != :damaged { return own }
  if not @has_tried_spare { @try_spare() }
  spare = @from_spare else return :damaged
  answer = spare.mended.answer(tag)

  // The spare may have a hold that the file has missed.
  if answer == :clear and spare.alone?.answer(tag) != :clear { return :damaged }
  if answer != :damaged and not @has_used_spare {
    io.print_error("tagfilter: the file is damaged, so the spare is in use")
    @has_used_spare = true
  }

  answer
}

// Whatever is wrong with the spare, the reader goes on without it.
fn Reader.try_spare(edit self) {
  claim if @from_spare is some(spare) {
    any read_spare(path) returned contents { @spare == path and spare.bytes == contents }
  }

  @has_tried_spare = true
  earlier = @from_spare.take()
  bytes = read_spare(@spare else return) catch _ { return }
  @from_spare = if earlier?.bytes == bytes { earlier } else { Spare.of(bytes, @bytes) }
}

// A pipe or a device could keep the reader waiting for ever, and a huge file that isn't an edition
// could use up its memory.
fn read_spare(path: Path) -> List<u8> {
  file = io.open(path)
  if file.stat().kind != :file { fail file.error(:not_file) }
  file.read_all(max_bytes: edition_file.stated_size(count => file.read_exact(0, count)))
}
