// The bytes of an input file, which several cores can read pieces of at once.
import io

// A block and what's decoded from it fit in one core's cache.
const default_block_size = 1 << 19

pub type BlockSize = Size where it > 0

type Storage = memory(List<u8>) | disk(io.File, io.Stat)

pub type Source { pub readonly size: Size, pub readonly block_size: BlockSize, storage: Storage }

pub fn Source.of(take bytes: List<u8>, block_size: BlockSize = default_block_size) -> Source {
  Source { size: bytes.size, block_size, storage: :memory(bytes) }
}

// A large file stays on disk. Anything else, such as a pipe, is read now.
pub fn Source.open(path: Path) -> Source {
  is_large = io.stat(path) is some(stat) and stat.kind is :file and stat.size > default_block_size
  if not is_large { return Source.of(io.read(path)) }

  file = io.open(path)
  opened = file.stat()
  Source { size: opened.size, block_size: default_block_size, storage: :disk(file, opened) }
}

// Replaces `bytes` with those from `start` up to `end`, or up to the end of the file if that's
// sooner. Using one list for many blocks saves clearing a new one for each.
pub fn Source.read(self, start: Size, end: Size, edit bytes: List<u8>) {
  require start <= end, start <= @size

  count = min(end, @size) - start
  bytes.truncate(count)
  bytes.grow_to(count, 0)
  match @storage {
    :memory(all) => bytes.copy_from(all[start..start + count])
    :disk(file, _) => if file.read_at(start, edit bytes) < count { fail @changed() }
  }
}

// Pieces that were read before and after a change wouldn't belong together.
pub fn Source.fail_if_changed(self) {
  if @storage is :disk(file, opened) and file.stat() != opened { fail @changed() }
}

pub fn Source.changed(self) -> io.Error {
  :disk(file, _) = @storage else panic("bytes in memory don't change")
  file.error(:changed)
}
