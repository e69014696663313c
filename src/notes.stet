// Everybody's notes, file by file. The modules in reading/ work out what each line says.
import ./entries { Line, are_in_time_order }
import ./hours { Hours }
import ./place { Place }
import ./reading/mistakes { Mistake }
import ./reading/splitting { lines_of }
import ./reading/statements { parse_line }
import ./remarks { Remark }

// What one person wrote.
pub data File {
  lines: List<Line> = [],
  hours: List<Hours> = [],
  no_nap_days: List<Int> = [],
  remarks: List<Remark> = [],
}

pub data BadLine { place: Place, mistake: Mistake }

pub type Notes { pub readonly files: List<File> = [], pub readonly bad_lines: List<BadLine> = [] }
  claim every file in @files { are_in_time_order(file.lines) }

pub fn Notes.new() -> Notes { Notes {} }

// Everybody's lines of entries.
pub fn Notes.lines(self) -> List<Line> {
  claim every line: Line {
    result.has(line) == any file in @files { file.lines.has(line) }
  }

  claim are_in_time_order(result)

  @files.flat_map(file => file.lines)
}

// Everybody's remarks.
pub fn Notes.remarks(self) -> List<Remark> {
  claim every remark: Remark {
    result.has(remark) == any file in @files { file.remarks.has(remark) }
  }

  @files.flat_map(file => file.remarks)
}

spec fn line_count(file: File) -> Int {
  file.lines.size + file.hours.size + file.no_nap_days.size + file.remarks.size
}

// Adds a file's lines. It reads on past a bad one, so that they can all be mended at once.
pub fn Notes.read(edit self, file: Str, text: Str) {
  // No line is skipped: each that has something on it is either kept or pointed out.
  claim (old @files).is_prefix_of(@files) and (old @bad_lines).is_prefix_of(@bad_lines)
  claim @files.size == old @files.size + 1
    and line_count(@files[old @files.size]) + @bad_lines.size
      == old @bad_lines.size + lines_of(text).count(line => not line.is_empty())

  all_lines = lines_of(text)
  var kept = File {}, bad = List<BadLine>(), no_naps = List<(Place, Int)>()
  for index, written in all_lines {
    invariant line_count(kept) + bad.size + no_naps.size
      == all_lines[..index].count(line => not line.is_empty())

    if written.is_empty() { continue }
    place = Place { file, line_number: index + 1 }
    statement = parse_line(written) catch mistake {
      bad.push(BadLine { place, mistake })
      continue
    }

    match take statement {
      :entries(entries) => kept.lines.push(Line { place, entries })
      :hours(usual) => kept.hours.push(usual)
      :no_naps(day) => no_naps.push((place, day))
      :remark(day, words) => kept.remarks.push(Remark { place, day, text: words })
    }
  }

  // These wait until the end, since the hours that they need may come later in the file.
  for done, (place, day) in no_naps {
    invariant line_count(kept) + bad.size + no_naps.size - done
      == all_lines.count(line => not line.is_empty())

    if hours.stretches_on(kept.hours, day).is_empty() {
      bad.push(BadLine { place, mistake: :no_hours(day) })
    } else {
      kept.no_nap_days.push(day)
    }
  }

  @bad_lines.append(bad.sorted_by(line => line.place.line_number))
  @files.push(kept)
}
