import io
import ./label

fn main() { _ = label.parse(io.read_stdin().utf8_lossy()) }
