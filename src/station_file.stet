// A station's file as it's being imported. The station may write over it at any time, and the
// import must take just one version.
//
// The file is read twice. The first pass keeps a checksum of each block, and the second gives out a
// block only if that still matches. So all that's given out was in the file at once, when the first
// pass ended. A file's size and times can't tell whether it was added to or written over.
import crc
import io

data Block { at: Int, size: Int, checksum: u64 }

pub type StationFile { file: io.File, blocks_left: Deque<Block> }

pub data InputChanged {}

pub InputChanged is Shown {
  fn text(self) -> LogLine { "the input changed while it was being imported" }
}

// Makes the first pass, over all that comes after `start`.
pub fn StationFile.new(take file: io.File, start: Size, block_size: Size) -> StationFile {
  require block_size > 0

  // This reads on past the first size, which may be that of an earlier and shorter version.
  first_size = file.size()
  var blocks = Deque<Block>(), buffer = List.filled(block_size, u8(0)), at: Int = start
  loop {
    size = file.read_at(at, edit buffer)
    blocks.push_back(Block { at, size, checksum: crc.crc64(0, buffer[..size]) })
    at += size
    if size < block_size { break }
  }

  if at < first_size { fail InputChanged {} }
  StationFile { file, blocks_left: blocks }
}

// Adds the next block to `bytes`.
pub fn StationFile.read_block(edit self, edit bytes: List<u8>) {
  block = @blocks_left.pop_front() else return
  found = @file.read_exact(block.at, block.size) else fail InputChanged {}
  if crc.crc64(0, found) != block.checksum { fail InputChanged {} }
  bytes.extend(found)
}

pub fn StationFile.has_ended(self) -> Bool { @blocks_left.is_empty() }
