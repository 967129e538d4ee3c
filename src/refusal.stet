// The wording of a line that the replay refuses.
import ./trace { Address, Event }

// Why a line of the trace changed nothing.
pub type Refusal =
  | never_allocated(Address)
  | already_freed(Address, line: Int)
  | still_live(Address)
  | no_room(size: u64)

// A realloc is refused whole, so its message also says what became of its other half.
pub fn Refusal.message(self, refused: Event) -> Text {
  :realloc(call) = refused else return @reason()
  match self {
    :never_allocated(_) | :already_freed(_, _) =>
      "{@reason()}, so the realloc of size {call.size} makes no block at 0x{call.to.hex(1)}"
    :still_live(_) | :no_room(_) => "{@reason()}, so the realloc leaves 0x{call.from.hex(1)} live"
  }
}

fn Refusal.reason(self) -> Text {
  match self {
    :never_allocated(address) => "free of 0x{address.hex(1)}, which isn't live"
    :already_freed(address, line) => "double free of 0x{address.hex(1)}, which line {line} freed"
    :still_live(address) => "alloc at 0x{address.hex(1)}, which is still live"
    :no_room(size) => "no room for {size} bytes in the address space"
  }
}
