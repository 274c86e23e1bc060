// Reads a run's files into one description.
//
// Writing out a `for` line can take seconds, which would hold back a later line's "too many". So
// while there are limits, a first pass only counts those lines. If it met any, a second pass reads
// the files again and writes them out.
import scan { ParseError }
import ./description { Description }
import ./integers { Integer }
import ./layouts { Layouts }
import ./parse { Pass }

pub data BadFile { file: Text, error: ParseError }

pub type Reader { address_type: Integer, first: Pass, files: List<(Text, Text)> = [] }

pub fn Reader.new(address_type: Integer, is_limited: Bool) -> Reader {
  Reader { address_type, first: Pass.new(Layouts.new(address_type), is_counting: is_limited) }
}

// A file can use all that earlier files declared.
pub fn Reader.add_file(edit self, file: Str, contents: Str) {
  // As in C, a line ends with LF, CR LF or CR.
  @files.push((file, contents.replace("\r\n", "\n").replace("\r", "\n")))
  @first.add_file(file, @files[@files.size - 1].1) catch error {
    // A line that was only counted may have an earlier mistake.
    if @first.has_left_out_facts and not @first.has_too_many() { _ = @second_pass() }
    fail BadFile { file, error }
  }
}

pub fn Reader.finish(take self) -> Description {
  if @first.has_left_out_facts { @second_pass() } else { @first.into_description() }
}

fn Reader.second_pass(self) -> Description {
  var pass = Pass.new(Layouts.new(@address_type), is_counting: false)
  for (file, text) in @files {
    pass.add_file(file, text) catch error { fail BadFile { file, error } }
  }

  pass.into_description()
}
