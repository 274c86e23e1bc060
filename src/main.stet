// The command: it reads the files, and then writes the image and its map, or shows a conflict.
import cli
import io
import unix { Stderr, Terminal }
import ./budget { Undecided, usual_limit }
import ./build
import ./conflict
import ./description { Description }
import ./image { Base }
import ./integers { ByteOrder, Integer }
import ./meaning
import ./memory_map
import ./packing { TooLarge }
import ./parse { BadFile }
import ./places { Clash }
import ./reader { Reader }
import ./tokens

// The bytes that are saved are an image that's right for the facts that were read.
claim before save_image(_, bytes) {
  last read_description returned description
    and last build.build returned fixture
    and meaning.is_right(description, fixture.image)
    and bytes == fixture.image.bytes
}

claim never uses files except [files.read, save_image]

// Builds a memory image in which all the facts in the files hold, and prints its map.
data Options {
  files: Files,    // layouts and facts, or - for standard input
  out: cli.File?,  // where to write the image
  // the address of the image's first byte (0x10000 by default, or 0x1000 with 2-byte pointers)
  base: Text?,
  pointer_size: PointerSize = 8,  // 2, 4 or 8
  endian: ByteOrder = :little,    // the byte order
  fill: Text = "0",               // what to put in each byte that no fact mentions, from 0 to 255
  // lift the limits on ranges and repeats, on the search (exit code 4) and on
  // leaving out the facts that a conflict doesn't need
  no_limit: Bool,
}

Options is cli.Cli {
  files as "FILE",
  out as "-o --out IMAGE",
  base as "--base ADDRESS",
  pointer_size as "--pointer-size BYTES",
  endian as "--endian",
  fill as "--fill BYTE"
}

type Files = List<cli.FileOrDash> where it.size > 0
type PointerSize = Int where it == 2 or it == 4 or it == 8, "must be 2, 4 or 8"

table address_type(pointer_size: PointerSize) -> Integer {
  2    => :u16
  4    => :u32
  else => :u64
}

fn Options.base_text(self) -> Text {
  @base else if @pointer_size == 2 { "0x1000" } else { "0x10000" }
}

// The ways that a run can fail, with the message for the user where that varies.
type Failure = conflict(Text) | bad_input(Text) | write_failed(Text) | undecided

const undecided_message =
  "undecided: no image and no conflict was found within the limit (--no-limit searches on)"

fn parse_base(text: Str) -> Base? { Base.of(try tokens.parse_number(text)) }

fn parse_fill(text: Str) -> u8? { u8.of(try tokens.parse_number(text)) }

fn read_description(options: Options) -> Description {
  var reader = Reader.new(address_type(options.pointer_size), is_limited: not options.no_limit)
  {
    for file in options.files {
      bytes = read_input(file, options.out) catch io.Error(e) { fail Failure.bad_input("{e}") }
      text = bytes.utf8() else fail Failure.bad_input("{file.text()}: the text isn't UTF-8")
      reader.add_file(file.text(), text)
    }

    reader.finish()
  } catch BadFile { file, error } {
    fail Failure.bad_input("{file}:{error.line}:{error.column}: {error.message}")
  }
}

fn read_input(file: cli.FileOrDash, out: cli.File?) -> List<u8> {
  if out is some(image) and is_read_from(file, image) {
    fail Failure.bad_input("{file.text()}: the image would overwrite this input")
  }

  io.reader_or_stdin(file.path()).read_all()
}

// Standard input may have been redirected from the file. There's no telling what feeds a pipe.
fn is_read_from(input: cli.FileOrDash, file: cli.File) -> Bool {
  if input.path() is some(path) { return io.is_same_file(path, file.path()) }
  :ok(redirected) = Stdin.stat_file() else return false
  io.stat(file.path()) is some(found) and found.is_same_file(redirected)
}

fn leads_to(stream: Path, file: cli.File) -> Bool {
  target = io.stat(stream) else return false
  io.stat(file.path()) is some(found) and found.is_same_file(target)
}

type MapStream = output | error | neither

// The map keeps out of the image's file or pipe, but a terminal can show both.
fn map_stream_beside(image: cli.File) -> MapStream {
  if not leads_to("/dev/stdout", image) { return :output }
  if Terminal.is_terminal(:error) or not leads_to("/dev/stderr", image) { :error } else { :neither }
}

// A proof can't see what's passed to `add`, so this should stay too simple to be wrong.
fn save_image(out: cli.File, bytes: [u8]) { io.save_or_print(out.path(), add => add(bytes)) }

fn print_map(map: Str, stream: MapStream) {
  match stream {
    :output => io.with_stdout(add => add(map)) catch e {
      fail Failure.write_failed("the map is incomplete: {e}")
    }
    :error => if Stderr.write(map) is :failed(_) {
      fail Failure.write_failed("the map is incomplete: standard error can't be written")
    }
    :neither => {}
  }
}

fn run(options: Options) {
  // The image's file is touched only after an image has been built, and so checked.
  claim before io.save_or_print(_, _) { build.build returned _ }
  claim never uses files except [files.read, io.save_or_print]

  // A conflict, a mistake or "undecided" changes no file, and success means that the image was
  // saved.
  claim if fails Failure.conflict(_) or fails Failure.bad_input(_) or fails Failure.undecided {
    save_image never called
  }

  claim if succeeds and options.out is some(out) { save_image(out) returned _ }

  // The image has the base, byte order and fill that were asked for, and is the one that's mapped.
  claim every build.build returned fixture {
    fixture.image.base == parse_base(options.base_text()) and fixture.image.order == options.endian
  }

  claim every build.build returned fixture { fixture.fill == parse_fill(options.fill) }

  claim before memory_map.render(_, mapped) {
    last build.build returned fixture and identical(mapped, fixture)
  }

  base = parse_base(options.base_text())
    else fail Failure.bad_input("--base must be a multiple of 8, and not 0")
  fill =
    parse_fill(options.fill) else fail Failure.bad_input("--fill must be a number from 0 to 255")
  description = read_description(options)
  limit: Int? = if options.no_limit { none } else { usual_limit }
  fixture = build.build(description, base, options.endian, limit, fill) catch e {
    fail match e {
      Clash(_) => Failure.conflict(conflict.isolate(description, limit).report(description))
      Undecided(_) => Failure.undecided
      TooLarge(_) =>
        Failure.bad_input("the image doesn't fit in the addresses from {options.base_text()} up")
    }
  }

  map = memory_map.render(description, fixture)
  var map_stream = MapStream.output
  if options.out is some(out) {
    {
      // This has to be asked first, since saving gives the name a new file.
      map_stream = map_stream_beside(out)
      save_image(out, fixture.image.bytes)
    } catch e {
      fail Failure.write_failed("{e}")
    }
  }

  print_map(map, map_stream)
}

fn main() -> u8 {
  options = cli.read<Options>("fixture") catch e { return cli.report(e) }
  run(options) catch failure {
    (exit_code, message) = match failure {
      :conflict(text) => (u8(1), text)
      :bad_input(text) => (u8(2), text)
      :write_failed(text) => (u8(3), text)
      :undecided => (u8(4), undecided_message)
    }

    io.print_error("fixture: {message}")
    return exit_code
  }

  0
}
