// The daybook as earlier builds saved it, all in one value.
import json { Json }
import ./cargo { Spill }
import ./daybook { Line, Note, Try }
import ./packets { Packet }

pub data Page { tries: List<Try> = [], floor: List<Spill> = [] }
pub Page is Json

// The pages go by their packets' names.
pub data Saved { pages: Map<Text, Page> = Map(), is_salvaged: Bool = false }
pub Saved is Json { skip is_salvaged }

pub fn read(text: Str) -> Saved {
  json.decode_strict<Saved>(text) catch _ { salvage(text) }
}

// Picks out each try and spill that's whole. It goes by names and braces, since the text may no
// longer be JSON.
fn salvage(text: Str) -> Saved {
  var saved = Saved { is_salvaged: true }, starts = List<Int>()
  var page_name = "", has_met_tries = false
  for at, byte in text.bytes {
    match byte {
      '"' => {
        word = text[at + 1..].cut('"').0
        if Packet.from_name(word) is not none {
          page_name = word
          has_met_tries = false
        } else if word == "tries" {
          // This page has lost its name, and its coins mustn't go to the order before.
          if has_met_tries { page_name = "" }
          has_met_tries = true
        }
      }
      '{' => starts.push(at)
      '}' => {
        entry = text[(starts.pop() else continue)..at + 1]
        edit page = saved.pages.get_or_insert(page_name, Page {})
        if json.try_decode<Try>(entry) is some(tried) { page.tries.push(tried) }
        if json.try_decode<Spill>(entry) is some(spill) { page.floor.push(spill) }
      }
      else => continue
    }
  }

  saved
}

pub fn Saved.is_damaged(self) -> Bool {
  @is_salvaged or @lines().size < @pages.values().sum(it => it.tries.size + it.floor.size)
}

// Each key is made from what its line says, and from how many like it came before. So it's the same
// in every tab, and in a save that began as a copy of this one, and nothing is carried over twice.
pub fn Saved.lines(self) -> Map<Text, Line> {
  var lines = Map<Text, Line>(), seen = Map<Text, Int>()
  for packet in Packet.all {
    page = @pages.get(packet.name) else continue
    for note in page.tries.map(it => Note.tried(it)) + page.floor.map(it => Note.spilled(it)) {
      line = Line { packet, time: 0, note }
      if not line.is_sound() { continue }
      name = "{packet.name} {name_of(note)}"
      seen.get_or_insert(name, 0) += 1
      lines["{name} #{seen[name]}"] = line
    }
  }

  lines
}

// These names are in players' saves. If they changed, everything would be carried over again.
fn name_of(note: Note) -> Text {
  match note {
    :tried(tried) => "try {tried.number} {tried.ticks}"
    :spilled(spill) => "{spill.coin.name} {spill.depth} {spill.across}"
  }
}
