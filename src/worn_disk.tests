// A disk with bad blocks, for tests. It wraps the disk around it.
import system { OpenFile }

pub const block_bytes = 4096

// A bad block can't be read or partly written, and recovers once it's written whole.
pub data WornDisk {
  bad: List<Int> = [],
  dead: List<Int> = [],      // These refuse a whole write too.
  glitches: List<Int> = [],  // Each of these fails one read of its block.
  failed_reads: Int = 0,
}

fn touches(block: Int, at: Int, size: Int) -> Bool {
  at < (block + 1) * block_bytes and block * block_bytes < at + size
}

fn covers(block: Int, at: Int, size: Int) -> Bool {
  at <= block * block_bytes and (block + 1) * block_bytes <= at + size
}

pub WornDisk is Disk {
  fn read_at(edit self, file: OpenFile, at: Int, edit into: [u8]) -> Disk.read_at {
    size = into.size
    if @glitches.find_where(block => touches(block, at, size)) is some(position) {
      _ = @glitches.remove(position)
    } else if not (@bad + @dead).any(block => touches(block, at, size)) {
      return Disk.read_at(file, at, edit into)
    }

    @failed_reads += 1
    :failed(:other)
  }

  fn write_at(edit self, file: OpenFile, at: Int, data: [u8]) -> Disk.write_at {
    refusing = @dead + @bad.filter(block => not covers(block, at, data.size))
    if refusing.filter(block => touches(block, at, data.size)).min() is some(block) {
      _ = Disk.write_at(file, at, data[..max(block * block_bytes - at, 0)])
      return :failed(:other)
    }

    answer = Disk.write_at(file, at, data)
    if answer is :done { @bad.retain(block => not covers(block, at, data.size)) }
    answer
  }

  forward open,
    open_like,
    open_to_change,
    open_above,
    save_target,
    draft,
    draft_in_turn,
    draft_like,
    create_to_replace,
    publish,
    copy_range,
    read_at_yielding,
    sync,
    sync_yielding,
    resize,
    reserve,
    truncate_and_reopen,
    size,
    stat_file,
    lock,
    is_locked,
    sync_parent,
    unlink,
    keep_open,
    free_space,
    close,
    real_path
}
