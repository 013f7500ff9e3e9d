// A reader answers from its file, and turns to the spare copy when a tag reads as damaged.
//
// A running `lookup` has to follow both files as they change. Decoding one takes far longer than
// reading it, so each is decoded again only if its bytes are different.
import io
import ./edition_file
import ./editions { Edition }
import ./sections { Answer }
import ./tags { Tag }

pub type Reader {
  file: Path,
  bytes: List<u8>,
  pub readonly edition: Edition,
  pub readonly spare: Spare?,
}
  claim edition_file.decode(@bytes) returns decoded and decoded == @edition
  claim if @spare is some(spare) { spare.is_for(@bytes) }

pub data Reading { answer: Answer, is_from_spare: Bool = false }

pub fn Reader.open(file: Path, spare: Path?) -> Reader {
  claim if succeeds {
    any io.read(path, _) returned contents { path == file and result.bytes == contents }
  }

  bytes = io.read(file)
  edition = edition_file.decode(bytes)
  Reader { file, bytes, edition, spare: spare.map(path => Spare { path }) }
}

// Reads the file now, and the spare when it's next needed.
pub fn Reader.read_again(edit self) {
  if io.read(@file) == @bytes {
    @mark_spare_stale()
  } else {
    self = Reader.open(@file, @spare?.path)
  }
}

pub fn Reader.mark_spare_stale(edit self) {
  if edit @spare is some(spare) { spare.is_stale = true }
}

pub fn Reader.look_up(edit self, tag: Tag) -> Reading {
  // A spare changes no answer but "damaged", and nothing that's wrong with it is a failure.
  claim succeeds and @edition == old @edition and (@spare is none) == (old @spare is none)
  claim result.answer
    == if @edition.answer(tag) == :damaged and @spare?.contents is some(contents) {
      mended = contents.mended.answer(tag)
      if mended == :clear and not contents.clears(tag) { :damaged } else { mended }
    } else {
      @edition.answer(tag)
    }

  // No animal is cleared unless one of the two files would clear it by itself.
  claim if result.answer == :clear {
    @edition.answer(tag) == :clear or (@spare?.contents is some(contents) and contents.clears(tag))
  }

  claim result.is_from_spare == (result.answer != @edition.answer(tag))

  by_file = @edition.answer(tag)
  if by_file != :damaged { return Reading { answer: by_file } }
  edit spare = @spare else return Reading { answer: :damaged }
  if spare.is_stale { spare.read_again(@bytes) }
  answer = spare.contents?.settle(tag) else :damaged
  Reading { answer, is_from_spare: answer != :damaged }
}

pub type Spare {
  path: Path,
  is_stale: Bool = true,            // whether it has to be read before it's next used
  contents: SpareContents? = none,  // what it had when it was last read, unless that was unreadable
}

spec fn Spare.is_for(self, file: [u8]) -> Bool {
  if @contents is some(contents) {
    edition_file.decode_with_spare(file, contents.bytes) returns made and made == contents.mended
  }
}

// Whatever is wrong with the spare, the reader goes on without it.
fn Spare.read_again(edit self, file: [u8]) {
  claim if @contents is some(contents) {
    any read_spare(path) returned bytes { path == @path and contents.bytes == bytes }
  }

  @is_stale = false
  bytes = read_spare(@path) catch _ {
    @contents = none
    return
  }

  if @contents?.bytes != bytes { @contents = SpareContents.of(bytes, file) }
}

// A pipe or a device could keep the reader waiting for ever, and a huge file that isn't an edition
// could use up its memory.
fn read_spare(path: Path) -> List<u8> {
  file = io.open(path)
  if file.stat().kind != :file { fail file.error(:not_file) }
  file.read_all(max_bytes: edition_file.stated_size(count => file.read_exact(0, count)))
}

// `own` is none if the spare's header passes its seals, but lists a range that isn't a herd's. Such
// a spare can still mend the file, though a lookup in just the spare would refuse it.
type SpareContents {
  bytes: List<u8>,
  mended: Edition,  // the file's edition, with what the spare has of its damaged parts
  own: Edition?,    // the spare's edition
}
  claim @own == if edition_file.decode(@bytes) returns edition { some(edition) } else { none }

fn SpareContents.of(take bytes: List<u8>, file: [u8]) -> SpareContents? {
  mended = edition_file.decode_with_spare(file, bytes) catch _ { return none }
  own: Edition? = edition_file.decode(bytes) catch _ { none }
  SpareContents { bytes, mended, own }
}

// Answers for a tag that's damaged in the file. The spare may have a hold that the file has missed,
// so it only clears an animal that it would clear by itself.
fn SpareContents.settle(self, tag: Tag) -> Answer {
  answer = @mended.answer(tag)
  if answer == :clear and @own?.answer(tag) != :clear { :damaged } else { answer }
}

// Whether a lookup in just the spare would clear the animal.
spec fn SpareContents.clears(self, tag: Tag) -> Bool {
  edition_file.decode(@bytes) returns edition and edition.answer(tag) == :clear
}
