// Answers the tags that `lookup` is given, as its arguments or as a scanner's lines.
import io
import printf
import system { Stdout }
import ./editions { Edition }
import ./failures { Trouble, flush_output }
import ./readers { Reader, Reading }
import ./sections { Answer }
import ./tags

pub spec fn are_answers_clear() -> Bool {
  every print_answer(_, _, _) returned is_clear { is_clear }
}

// Returns whether every animal may travel.
pub fn answer_each(file: Path, spare: Path?, texts: [Text]) -> Bool {
  // The verdict covers every tag.
  claim if succeeds {
    result == are_answers_clear() and every text in texts { print_answer(_, _, text) called }
  }

  // It's the file's own verdict, unless there's a spare and the file has lost one of the tags.
  claim if succeeds {
    any Reader.open(path, _) returned reader {
      path == file
        and if needs_no_spare(spare, reader.edition, texts) {
          result == every text in texts { reads_as(:clear, reader.edition, text) }
        }
    }
  }

  var reader = Reader.open(file, spare), notice = SpareNotice {}, are_all_clear = true
  spec opened = reader
  for at, text in texts {
    invariant if needs_no_spare(spare, opened.edition, texts) {
      are_all_clear == every earlier in texts[..at] { reads_as(:clear, opened.edition, earlier) }
    }

    if not print_answer(edit reader, edit notice, text) { are_all_clear = false }
  }

  are_all_clear
}

// Answers each line of standard input, and returns whether every animal may travel.
pub fn answer_scans(file: Path, spare: Path?) -> Bool {
  // It asks for more input only once the answers so far have been written.
  claim before io.Reader.read_line(input, _) {
    input.buffered().has('\n') or after Console.print(_) returned _ { Stdout.flush returned :done }
  }

  var reader = Reader.open(file, spare), notice = SpareNotice {}, input = io.stdin()
  var has_scanned = false, are_all_clear = true

  // An edition that came through a pipe can only be read once.
  can_be_read_again = io.stat(file) is some(stat) and stat.kind == :file
  loop {
    // A scanner may stay open for days, so the files are read again whenever more input arrives.
    was_waiting = not input.buffered().has('\n')
    if was_waiting { flush_output() }
    line = input.read_line() else break
    if was_waiting {
      if can_be_read_again { reader.read_again() } else { reader.mark_spare_stale() }
    }

    if line.trim().is_empty() { continue }
    has_scanned = true
    if not print_answer(edit reader, edit notice, line) { are_all_clear = false }
  }

  if not has_scanned { fail Trouble { message: "no tag was given" } }
  are_all_clear
}

spec fn needs_no_spare(spare: Path?, edition: Edition, texts: [Text]) -> Bool {
  spare is none or every text in texts { not reads_as(:damaged, edition, text) }
}

spec fn reads_as(answer: Answer, edition: Edition, text: [u8]) -> Bool {
  tags.parse(text) is some(tag) and edition.answer(tag) == answer
}

// Returns whether the animal may travel.
fn print_answer(edit reader: Reader, edit notice: SpareNotice, text: [u8]) -> Bool {
  claim result
    == (tags.parse(text) is some(tag)
      and Reader.look_up(_, tag) returned Reading { answer: :clear, .. })

  // It prints one line, which has this tag and the reader's answer for it, or else says "invalid".
  claim Console.print.calls.size == 1 and Reader.look_up.calls.size <= 1
  claim before Console.print(line) {
    if tags.parse(text) is some(tag) {
      last Reader.look_up(_, tag) returned reading
        and line == "{tags.show(tag)} {reading.answer.name}"
    } else {
      line.starts_with("\"") and line.ends_with("\" invalid")
    }
  }

  // The notice is printed the first time that the spare settles a tag, and only then.
  claim notice.is_printed
    == (old notice.is_printed or Reader.look_up returned Reading { is_from_spare: true, .. })
  claim io.print_error.calls.size == Int(notice.is_printed != old notice.is_printed)

  tag = tags.parse(text) else {
    // The quotes keep input such as "826000000000010 clear" from looking like an answer.
    Console.print("\"{printf.replace_control_chars(text.utf8_lossy())}\" invalid")
    return false
  }

  reading = reader.look_up(tag)
  if reading.is_from_spare { notice.print_once() }
  Console.print("{tags.show(tag)} {reading.answer.name}")
  reading.answer == :clear
}

// The line that says that the spare is in use.
type SpareNotice { is_printed: Bool = false }

fn SpareNotice.print_once(edit self) {
  if not @is_printed {
    io.print_error("tagfilter: the file is damaged, so the spare is in use")
  }

  @is_printed = true
}
