// The commands `pack` and `unpack`.
import io
import ../packed
import ./common { print, read_bytes, read_text, unpack }
import ./pack_output { PackOutput }

pub fn save_packed(training: Str, input: Path?, output: PackOutput) {
  passage = read_text(input)
  result = packed.pack(training, passage)
  output.save(result.file)
  io.print_error(result.summary(passage.size))
}

pub fn print_unpacked(training: Str, input: Path?) {
  print(unpack(training, input, read_bytes(input)))
}
