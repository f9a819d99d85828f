// The layout of the preallocated file: a header, the slots, and two copies of the ledger.
//
// Each part has its own blocks, so a torn write in one can't harm another. Each copy of the ledger
// is followed by a spare header, and the header itself is only rewritten if it's damaged.
import bytes { Bytes }
import error
import io
import ./catalog { Capacity }
import ./disk { Area, block_bytes }
import ./frame
import ./ledger { Ledger }
import ./mirror { Mirror }
import ./notes { Percent }
import ./ring { SlotCount }
import ./slots
import ./trace { Trace }

const magic = "lastwords 1\n"
pub const slots_offset = block_bytes

// These set the size of every file, so they can't change. Together they bound the ledger's
// encoding, in which the retired runs, the listed versions and the spare header use what the
// examples leave over. A test fills the largest one that the types allow.
const max_note_bytes = notes.max_label_bytes + 32
const max_example_overhead = 256
const max_ledger_overhead = 256

pub data Settings { slots: SlotCount, examples: Capacity, low_battery: Percent }
Settings is Bytes { is_saved = true }

const largest = Settings { slots: 256, examples: 256, low_battery: 0 }

fn Settings.header(self) -> List<u8> { concat([magic, frame.seal(bytes.encode(self))]) }

pub fn Settings.header_block(self) -> List<u8> {
  claim result.size == block_bytes

  frame.padded(@header(), block_bytes)
}

// The slots' space is a whole number of blocks.
pub fn slots_bytes(slot_count: SlotCount) -> Size {
  (slot_count * slots.slot_bytes).round_up(block_bytes)
}

fn Settings.ledger_offset(self) -> Size { slots_offset + slots_bytes(@slots) }

fn Settings.ledger_copy_bytes(self) -> Size {
  example_bytes = @slots * max_note_bytes + max_example_overhead
  (mirror.overhead + max_ledger_overhead + @examples * example_bytes).round_up(block_bytes)
}

pub fn Settings.file_bytes(self) -> Size { @ledger_offset() + 2 * @ledger_copy_bytes() }

// Whether a write stays inside the blocks of this many slots.
pub spec fn is_in_slots(slot_count: Int, at: Int, size: Int) -> Bool {
  slots_offset <= at
    and at + size <= slots_offset + (slot_count * slots.slot_bytes).round_up(block_bytes)
}

// Whether a write begins at one of the ledger's copies, and stays inside it.
pub spec fn Settings.is_in_a_copy(self, at: Int, size: Int) -> Bool {
  (at == @ledger_offset() or at == @ledger_offset() + @ledger_copy_bytes())
    and size <= @ledger_copy_bytes()
}

// Such writes stay inside the file, and the header, the slots and the copies never share a block.
pub proof fn parts_are_apart(settings: Settings, at: Int, size: Int) {
  claim if is_in_slots(settings.slots, at, size) {
    block_bytes <= at and at + size <= settings.ledger_offset() <= settings.file_bytes()
  }

  claim if settings.is_in_a_copy(at, size) {
    at % block_bytes == 0 and settings.ledger_offset() <= at and at + size <= settings.file_bytes()
  }
}

// Writes every byte, and doesn't just reserve them. Then no later write needs the file system to
// find or convert a block.
pub fn create(path: Path, settings: Settings) {
  claim before io.save_new(saved, contents) {
    identical(saved, path) and contents.size == settings.file_bytes()
  }

  claim if succeeds { io.save_new returned _ }

  header = settings.header()
  copies = mirror.initial(
    bytes.encode(Ledger.new(settings.examples)),
    header,
    settings.ledger_copy_bytes(),
  )
  io.save_new(path, frame.padded(header, settings.ledger_offset()) + copies)
}

pub data Contents { settings: Settings, ledger: Ledger, copies: Mirror, has_bad_header: Bool }

fn unusable(file: io.File, reason: Literal) -> error.Error { error.other("{file.name}: {reason}") }

fn parse_header(file: io.File, header: [u8]) -> Settings {
  sealed = header.strip_prefix(magic) else fail unusable(file, "it isn't a note file")
  payload = frame.open(sealed) else fail unusable(file, "its header is damaged")
  bytes.try_decode<Settings>(payload) else fail unusable(file, "it's from another version")
}

// Where the copies begin depends on the settings, so this tries each place. A spare only counts if
// it describes this very file, or one with a note file inside could be taken for a note file.
fn find_spare_header(file: io.File) -> Settings? {
  size = file.size()
  if not block_bytes < size <= largest.file_bytes() or size % block_bytes != 0 { return none }
  rest = try disk.read_area(file, slots_offset, size - slots_offset)
  for offset in slots_offset..=min(largest.ledger_offset(), size) by block_bytes {
    for header in mirror.spare_headers(rest.bytes[offset - slots_offset..]) {
      spare = parse_header(file, header) catch _ { continue }
      if spare.ledger_offset() == offset and spare.file_bytes() == size { return spare }
    }
  }

  none
}

// Also returns whether the first block needs mending.
fn read_settings(file: io.File) -> (Settings, Bool) {
  {
    block = disk.read_block(file, 0) else []
    settings = parse_header(file, block)
    (settings, block != settings.header_block())
  } catch e {
    (find_spare_header(file) else fail e, true)
  }
}

fn read_part(file: io.File, offset: Size, size: Size) -> Area {
  disk.read_area(file, offset, size) else fail unusable(file, "it has been cut short")
}

fn warn_of_bad_blocks(file: io.File, area: Area, part_name: Literal) {
  if area.bad.is_empty() { return }
  Log.line(
    "lastwords: {file.name}: {area.bad.size} of the blocks for its {part_name} can't be read"
  )
}

// Warns of any bad blocks, unless it `is_quiet`.
pub fn load(file: io.File, is_quiet: Bool = false) -> Contents {
  claim never uses files except [files.read]

  // A file is only used if it has all its space.
  claim every contents: List<u8> {
    if succeeds and io.holds(file.name, contents) { contents.size >= result.settings.file_bytes() }
  }

  claim if succeeds {
    result.copies.offset == result.settings.ledger_offset()
      and result.copies.copy_bytes == result.settings.ledger_copy_bytes()
      and result.copies.spare_header == result.settings.header()
  }

  claim if succeeds {
    last mirror.load returned some((copies, saved))
      and result.copies == copies
      and bytes.try_decode<Ledger>(saved) is some(state)
      and identical(result.ledger, state)
  }

  (settings, has_bad_header) = read_settings(file)
  if file.size() < settings.file_bytes() { fail unusable(file, "it has been cut short") }
  offset = settings.ledger_offset()
  area = read_part(file, offset, 2 * settings.ledger_copy_bytes())
  if not is_quiet {
    if has_bad_header {
      Log.line("lastwords: {file.name}: its header is damaged or can't be read")
    }

    warn_of_bad_blocks(file, area, "counts")
  }

  // A copy that needs a bad block fails its checksum.
  (copies, saved) = mirror.load(
    area.bytes,
    offset,
    settings.header(),
    has_bad_block: not area.bad.is_empty(),
  ) else fail unusable(file, "its counts are damaged")
  state = bytes.try_decode<Ledger>(saved) else fail unusable(file, "it's from another version")
  Contents { settings, ledger: state, copies, has_bad_header }
}

// Returns the copies as the next save has to find them.
pub fn save(take copies: Mirror, file: io.File, state: Ledger) -> Mirror {
  claim before Mirror.save(given, _, value) { given == old copies and value == bytes.encode(state) }
  claim if succeeds {
    Mirror.save.calls.size == 1 and any Mirror.save(left) returned _ { result == left }
  }

  copies.save(file, bytes.encode(state))
  copies
}

spec fn is_read_from(found: Trace, area: Area, slot_count: SlotCount, run: Size) -> Bool {
  readable = slots.read_trace(area.bytes[..slot_count * slots.slot_bytes], slot_count, run)
  found == if area.bad.is_empty() { readable } else { Trace { ..readable, is_damaged: true } }
}

// Returns what the slots have of the ledger's oldest uncounted run.
pub fn read_slots(file: io.File, settings: Settings, state: Ledger) -> Trace {
  // Notes that couldn't be read are never passed off as all that the run wrote.
  claim if succeeds and disk.read_block failed _ { result.is_damaged }
  claim if succeeds {
    last disk.read_area(_, offset, _) returned some(area)
      and offset == slots_offset
      and is_read_from(result, area, settings.slots, state.catalog.total + 1)
  }

  area = read_part(file, slots_offset, slots_bytes(settings.slots))
  warn_of_bad_blocks(file, area, "notes")
  in_use = area.bytes[..settings.slots * slots.slot_bytes]
  var found = slots.read_trace(in_use, settings.slots, state.oldest_uncounted())
  if not area.bad.is_empty() { found.is_damaged = true }
  found
}
