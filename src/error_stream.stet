// Writes to standard error without waiting for its reader.
import exec
import net
import unix

pub port ErrorStream {
  // Writes as many of the bytes as there's room for, which may be none. It's broken if the reader
  // has gone or the disk is full, and that may pass.
  offer(bytes: [u8]) -> took(Size) | broken
    guarded claim if result is :took(count) { count <= bytes.size }
}

// Opening it takes a file. Without one to spare, the watcher can't start either, and only needs to
// say so.
pub type StandardError { conn: net.ConnId?, is_terminal: Bool }

pub fn StandardError.open() -> StandardError {
  claim before Exec.standard_stream(stream) { stream == :error }

  StandardError {
    conn: if Exec.standard_stream(:error) is :ok(conn) { conn } else { none },
    is_terminal: Terminal.is_terminal(:error),
  }
}

pub StandardError is ErrorStream {
  fn offer(self, bytes: [u8]) -> ErrorStream.offer { @write(bytes) }
}

pub fn StandardError.write(self, bytes: [u8]) -> ErrorStream.offer {
  // This is the one use of the network that's neither a probe nor a post.
  claim never uses network except [Net.write_some]
  claim before Net.write_some(_, piece) { bytes.starts_with(piece) }
  claim if result is :took(count) { count <= bytes.size }

  conn = @conn else return if Stderr.write(bytes) is :done { :took(bytes.size) } else { :broken }
  piece = if @is_terminal { terminal_piece(bytes) } else { bytes }
  if Net.write_some(conn, piece) is :sent(count) { :took(count) } else { :broken }
}

// If a terminal can't be opened again, as after su, a write is only known to have some room, and
// waits for the rest. Linux gives room in blocks of 256 bytes, and asks again for a line's end.
fn terminal_piece(bytes: [u8]) -> [u8] { bytes.first_items(bytes.find_or_end('\n').clamp(1, 128)) }
