// A terminal sends an arrow as Esc, then [ or O, then a capital from A to D. If a slow connection
// pauses among those, they arrive as separate keys, and the capital would step the wrong way.
import extra/term_ui as ui
import extra/tui { Event }

// How much of an arrow the latest keys spell.
type Spelled = nothing | escape | all_but_letter | whole

fn Spelled.after(self, event: Event) -> Spelled {
  match event {
    :key(:escape, _) => :escape
    :key(:char('[' | 'O'), :plain) if self is :escape => :all_but_letter
    :key(:char('[' | 'O'), :alt) => :all_but_letter  // Esc and a quick second key are read as Alt.
    :key(:char('A'..='D'), :plain) if self is :all_but_letter => :whole
    :key(_, _) | :paste(_) => :nothing
    else => self
  }
}

// Watches every key, and drops the capital that completes an arrow, so that it makes no move. It's
// too late to act as the arrow, since its Esc may have closed a screen that ignores arrows.
pub fn drop_slow_ones() {
  ui.with_state("arrows", "slow", Spelled.nothing, decode, encode, (edit spelled) => {
    ui.intercept_keys(event => {
      spelled = spelled.after(event)
      spelled is :whole
    })
  })
}

// The library keeps its state as bytes. `Spelled is Bytes` would write these two for us, but would
// also make it a saved type, with a history to keep up, in a game that saves nothing.
fn encode(spelled: Spelled, edit bytes: List<u8>) { bytes.extend(spelled.name) }

fn decode(bytes: [u8]) -> Spelled? { Spelled.from_name(try bytes.utf8()) }
