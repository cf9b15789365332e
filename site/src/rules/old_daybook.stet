// The daybook as earlier builds saved it, all in one value.
import json { Json }
import ./cargo { Spill }
import ./daybook { Line, Note, Try }
import ./packets { Packet }

pub data Page { tries: List<Try> = [], floor: List<Spill> = [] }
pub Page is Json

// The pages go by their packets' names.
pub data Saved { pages: Map<Text, Page> = Map() }
pub Saved is Json

// Each key is made from what its line says, and from how many like it came before. So it's the same
// in every tab, and in a save that began as a copy of this one, and nothing is carried over twice.
pub fn Saved.lines(self) -> Map<Text, Line> {
  var lines = Map<Text, Line>(), seen = Map<Text, Int>()
  for packet in Packet.all {
    page = @pages.get(packet.name) else continue
    for note in page.tries.map(it => Note.tried(it)) + page.floor.map(it => Note.spilled(it)) {
      name = "{packet.name} {name_of(note)}"
      seen.get_or_insert(name, 0) += 1
      lines["{name} #{seen[name]}"] = Line { packet, time: 0, note }
    }
  }

  lines
}

// These names are in players' saves. If they changed, everything would be carried over again.
fn name_of(note: Note) -> Text {
  match note {
    :tried(tried) => "try {tried.number} {tried.ticks}"
    :spilled(spill) => "{spill.coin.name} {spill.depth} {spill.across}"
  }
}
