// The layout of the preallocated file: a header, the slots, and two copies of the ledger.
//
// Each part has its own blocks, so a torn write in one can't harm another. The header is written
// only once.
import bytes { Bytes }
import error
import io
import ./catalog { Capacity }
import ./frame
import ./ledger { Ledger }
import ./mirror { Mirror }
import ./notes { Percent }
import ./ring { SlotCount }
import ./slots
import ./trace { Trace }

const magic = "lastwords 1\n"
const block_bytes = 4096
pub const slots_offset = block_bytes

// These bound the ledger's encoding. A test fills the largest one that the types allow.
const max_note_bytes = notes.max_label_bytes + 32
const max_example_overhead = 256
const max_ledger_overhead = 256

pub data Settings { slots: SlotCount, examples: Capacity, low_battery: Percent }
Settings is Bytes { is_saved = true }

fn Settings.slots_bytes(self) -> Size { @slots * slots.slot_bytes }
fn Settings.ledger_offset(self) -> Size { slots_offset + @slots_bytes().round_up(block_bytes) }

fn Settings.ledger_copy_bytes(self) -> Size {
  example_bytes = @slots * max_note_bytes + max_example_overhead
  (mirror.overhead + max_ledger_overhead + @examples * example_bytes).round_up(block_bytes)
}

pub fn Settings.file_bytes(self) -> Size { @ledger_offset() + 2 * @ledger_copy_bytes() }

// Whether a write stays inside this many slots.
pub spec fn is_in_slots(slot_count: Int, at: Int, size: Int) -> Bool {
  slots_offset <= at and at + size <= slots_offset + slot_count * slots.slot_bytes
}

// Whether a write begins at one of the ledger's copies, and stays inside it.
pub spec fn Settings.is_in_a_copy(self, at: Int, size: Int) -> Bool {
  (at == @ledger_offset() or at == @ledger_offset() + @ledger_copy_bytes())
    and size <= @ledger_copy_bytes()
}

// Such writes stay inside the file, and the header, the slots and the copies never share a block.
pub proof fn parts_are_apart(settings: Settings, at: Int, size: Int) {
  claim if is_in_slots(settings.slots, at, size) {
    block_bytes <= at and at + size <= settings.ledger_offset() <= settings.file_bytes()
  }

  claim if settings.is_in_a_copy(at, size) {
    at % block_bytes == 0 and settings.ledger_offset() <= at and at + size <= settings.file_bytes()
  }
}

// Writes every byte, and doesn't just reserve them. Then no later write needs the file system to
// find or convert a block.
pub fn create(path: Path, settings: Settings) {
  claim before io.save_new(_, contents) { contents.size == settings.file_bytes() }
  claim if succeeds { io.save_new returned _ }

  header = concat([magic, frame.seal(bytes.encode(settings))])
  copies = mirror.initial(bytes.encode(Ledger.new(settings.examples)), settings.ledger_copy_bytes())
  io.save_new(path, frame.padded(header, settings.ledger_offset()) + copies)
}

pub data Contents { settings: Settings, ledger: Ledger, copies: Mirror }

fn unusable(file: io.File, reason: Literal) -> error.Error { error.other("{file.name}: {reason}") }

fn read_settings(file: io.File) -> Settings {
  header = file.read_exact(0, block_bytes) else []
  sealed = header.strip_prefix(magic) else fail unusable(file, "it isn't a note file")
  payload = frame.open(sealed) else fail unusable(file, "its header is damaged")
  bytes.try_decode<Settings>(payload) else fail unusable(file, "it's from another version")
}

// A keeper's writes may land in the middle of a report's read, and the mixture would look damaged.
// So this reads until it gets the same bytes twice running.
fn read_part(file: io.File, offset: Size, size: Size) -> List<u8> {
  var earlier: List<u8>? = none
  loop {
    area = file.read_exact(offset, size) else fail unusable(file, "it has been cut short")
    if earlier == area { return area }
    earlier = area
  }
}

pub fn load(file: io.File) -> Contents {
  claim never uses files except [files.read]

  // A file is only used if it has all its space.
  claim every contents: List<u8> {
    if succeeds and io.holds(file.name, contents) { contents.size >= result.settings.file_bytes() }
  }

  claim if succeeds {
    result.copies.offset == result.settings.ledger_offset()
      and result.copies.copy_bytes == result.settings.ledger_copy_bytes()
  }

  claim if succeeds {
    last mirror.load returned some((copies, saved))
      and result.copies == copies
      and bytes.try_decode<Ledger>(saved) is some(state)
      and identical(result.ledger, state)
  }

  settings = read_settings(file)
  offset = settings.ledger_offset()
  area = read_part(file, offset, 2 * settings.ledger_copy_bytes())
  (copies, saved) = mirror.load(area, offset) else fail unusable(file, "its counts are damaged")
  state = bytes.try_decode<Ledger>(saved) else fail unusable(file, "it's from another version")
  Contents { settings, ledger: state, copies }
}

// Returns what the slots have of the ledger's oldest uncounted run.
pub fn read_slots(file: io.File, settings: Settings, state: Ledger) -> Trace {
  claim if succeeds {
    last io.File.read_exact(_, offset, size) returned some(area)
      and offset == slots_offset
      and size == settings.slots * slots.slot_bytes
      and result == slots.read_trace(area, settings.slots, state.catalog.total + 1)
  }

  area = read_part(file, slots_offset, settings.slots_bytes())
  slots.read_trace(area, settings.slots, state.oldest_uncounted())
}
