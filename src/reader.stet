// Reads a run's files into one description.
import ./description { Description }
import ./integers { Integer }
import ./parse { write_out_file }
import ./quotas { Quota }
import ./scope { Scope }
import ./tally { Tally }

pub type Reader = limited(Tally) | unlimited(Scope)

pub fn Reader.new(address_type: Integer, is_limited: Bool) -> Reader {
  if is_limited { :limited(Tally.new(address_type)) } else { :unlimited(Scope.new(address_type)) }
}

// A file can use all that earlier files declared.
pub fn Reader.add_file(edit self, file: Str, contents: Str) {
  claim if (old self) is :unlimited(_) { Quota.spend never called }

  // As in C, a line ends with LF, CR LF or CR.
  text = contents.replace("\r\n", "\n").replace("\r", "\n")
  match edit self {
    :limited(tally) => tally.add_file(file, text)
    :unlimited(scope) => write_out_file(edit scope, file, text)
  }
}

pub fn Reader.finish(take self) -> Description {
  match take self {
    :limited(tally) => tally.finish()
    :unlimited(scope) => scope.description
  }
}
