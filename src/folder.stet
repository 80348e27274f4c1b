// The folder that holds one review and its report.
import file_changes { Snapshot }
import io
import ./report { Report }
import ./review { Review }
import ./saved

pub const review_name = "review.json"
pub const report_name = "weak-spots.txt"

// What this program knows of the review's file.
pub type ReviewFile {
  // What it held when it was last read or written. None if it didn't exist.
  contents: List<u8>?,
  // A save that reported a failure, which may have replaced the file all the same.
  doubtful: List<u8>? = none,
}

// A folder with no review gives an empty one, and nothing is created until that changes.
pub fn load(folder: Path) -> (Review, ReviewFile) {
  claim never uses files except [files.read]
  claim if succeeds {
    file_changes.snapshot never failed and saved.decode never failed
  }

  claim if succeeds {
    result.1.doubtful is none and any file_changes.snapshot(_, _) returned read_in {
      result.1.contents == read_in.bytes
        and if read_in.bytes is some(bytes) {
          any saved.decode(source) returned review { source == bytes and result.0 == review }
        }
    }
  }

  contents = file_changes.snapshot("{folder}/{review_name}").bytes
  review = if contents is some(bytes) { saved.decode(bytes) } else { Review.new() }
  (review, ReviewFile { contents })
}

pub fn ReviewFile.is_missing(self) -> Bool { @contents is none }

// What has become of the file since this program last read it or wrote to it.
pub type Found = ours | changed | removed

// Goes by the bytes alone, and fails if they can't be read.
pub fn ReviewFile.look(self, folder: Path) -> Found {
  claim never uses files except [files.read]
  claim if succeeds {
    last file_changes.snapshot returned found
      and (result is :ours)
        == (found.bytes == @contents or (@doubtful is not none and found.bytes == @doubtful))
  }

  in_file = file_changes.snapshot("{folder}/{review_name}").bytes
  if in_file == @contents { return :ours }
  if in_file is none { return :removed }
  if in_file == @doubtful { :ours } else { :changed }
}

// Fails with `changed`, and leaves the file alone, if anyone else has changed it.
pub fn ReviewFile.save(edit self, folder: Path, review: Review) {
  // The file is only replaced if it holds what this program read from it, or tried to write to it.
  claim never uses files except [files.read, io.make_folders, Snapshot.replace_if_unchanged]
  claim before Snapshot.replace_if_unchanged(expected, _, _, _) {
    expected.bytes == old @contents
      or (old @doubtful is not none and expected.bytes == old @doubtful)
  }

  // So what someone else wrote is never taken for ours, even after a save has failed.
  claim if fails {
    (@contents == old @contents or (old @doubtful is not none and @contents == old @doubtful))
      and (@doubtful == old @doubtful
        or (@doubtful is some(tried) and tried == saved.encode(review).bytes))
  }

  claim if succeeds {
    @doubtful is none
      and any Snapshot.replace_if_unchanged(_, _, written, _) returned _ {
        written == saved.encode(review).bytes and @contents is some(known) and known == written
      }
  }

  path: Path = "{folder}/{review_name}"
  if @doubtful is not none and file_changes.snapshot(path).bytes == @doubtful {
    @contents = @doubtful
  }

  bytes = saved.encode(review).into_bytes()
  @doubtful = bytes
  io.make_folders(folder)
  Snapshot { bytes: @contents }.replace_if_unchanged(path, bytes)
  self = ReviewFile { contents: bytes }
}

// Saves a review that couldn't go in its own file under a new name, and returns that name.
pub fn rescue(folder: Path, review: Review) -> Text {
  claim never uses files except [io.save_new]
  claim if succeeds {
    any io.save_new(_, written) returned _ { written == saved.encode(review).bytes }
  }

  contents = saved.encode(review)
  var time = Clock.now().ms()
  loop {
    name = "unsaved-{time}.json"
    io.save_new("{folder}/{name}", contents) catch e {
      if e.reason is not :exists { fail e }
      time = max(time + 1, Clock.now().ms())  // Another window got there first.
      continue
    }

    return name
  }
}

// The digits of the time in a copy's name, without leading zeros. There may be too many for an Int.
fn time_in(name: Str) -> Str? {
  time = (name.strip_prefix("unsaved-") else return none).strip_suffix(".json") else return none
  if time.is_empty() or not time.bytes.all(byte => byte.is_digit()) { return none }
  time.trim_start_chars("0")
}

// The names of the files that are named as `rescue` names them, the latest last.
pub fn list_copies(folder: Path) -> List<Text> {
  claim never uses files except [io.list]

  var found = List<(Size, Text, Text)>()
  for entry in io.list(folder) {
    if entry.stat.kind is not :folder and time_in(entry.name) is some(time) {
      found.push((time.size, time, entry.name))
    }
  }

  found.sorted().map(((_, _, name)) => copy name)
}

// Fails with `changed`, and leaves the old report, if anyone else has changed the review's file.
// This program's report would then be about other tables than those beside it.
pub fn ReviewFile.save_report(self, folder: Path, report: Report) {
  claim never uses files except [files.read, io.make_folders, io.save]
  claim before io.save(_, _) {
    last file_changes.snapshot returned found
      and (found.bytes == @contents or (@doubtful is not none and found.bytes == @doubtful))
  }

  if @look(folder) is not :ours { fail io.error("{folder}/{review_name}", :changed) }

  io.make_folders(folder)
  io.save("{folder}/{report_name}", report.to_text(Clock.now()))
}

// Returns none if there's no report. It works after a signal too, so that one can't make a report
// seem unreadable.
pub fn read_report(folder: Path) -> List<u8>? {
  claim never uses files except [files.read]
  claim if succeeds {
    any file_changes.snapshot(_, _) returned found { result == found.bytes }
  }

  as_cleanup(() => file_changes.snapshot("{folder}/{report_name}")).bytes
}
