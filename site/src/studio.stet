// What the page is being used for. Its author writes or watches, unless it's showing a link.
import router

pub table Mode | label: Str {
  write        | "Write"
  watch        | "Watch"
}

pub var mode = Mode.watch

// What follows the "#" in the address, which is empty unless someone was sent here.
pub live link_code = router.fragment()
pub live is_at_link = not @link_code.is_empty()

// The player stops while this is true, and a stroke in progress is dropped when it isn't.
pub live is_writing = @mode == :write and not @is_at_link

pub fn write() { @mode = :write }
pub fn watch() { @mode = :watch }
