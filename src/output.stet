// Where a command writes. No file that already exists is ever opened for that.

import io

// Standard output, or a new file.
pub type Output { pub readonly file: io.File? }

pub fn Output.create(path: Path?) -> Output {
  Output { file: if path is some(named) { io.create_new(named, none) } else { none } }
}

// For a caller that can't create its output yet. `create` still refuses one that appears meanwhile.
pub fn Output.refuse_if_taken(path: Path?) {
  if path is some(named) and io.exists(named) { fail io.error(named, :exists) }
}

pub fn Output.add(self, bytes: [u8]) {
  // It makes one write, of just these bytes, and fails if that does.
  claim io.File.add.calls.size + io.write_stdout.calls.size <= 1
  claim if succeeds {
    if @file is none {
      any io.write_stdout(written) returned _ { written == bytes }
    } else {
      any io.File.add(_, written) returned _ { written == bytes }
    }
  }

  if @file is some(file) { file.add(bytes) } else { io.write_stdout(bytes) }
}

pub fn Output.sync(self) {
  if @file is some(file) { file.sync() }
}
