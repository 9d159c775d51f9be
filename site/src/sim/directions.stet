// Which section an arriving car is sent to, and how it gets there.
import ../rules/grounds { Section, Spot, lanes, road, spot_count }
import ../rules/layout { Layout }
import ../rules/routes { Distances, Move, distances }

// The prospects of one kind of space in one section.
pub data Outlook {
  section: Section,
  free: Int = 0,
  leaving: Int = 0,         // These cars' families are walking to them, or getting in.
  leaving_later: Size = 0,  // These are the first service's other cars.
  sent: Int = 0,            // These cars have been sent there, and haven't parked yet.
}

pub fn Outlook.room(self) -> Int { @free + @leaving - @sent }

// Whether it's full even after all of the first service has gone.
pub fn Outlook.stays_full(self) -> Bool { @room() + @leaving_later <= 0 }

pub fn Outlook.is_roomier_than(self, other: Outlook) -> Bool {
  if @stays_full() == other.stays_full() { @room() > other.room() } else { other.stays_full() }
}

// Picks the section that's expected to have the most room, passing over any that stays full unless
// they all do. The first of equals wins.
pub fn roomiest(choices: [Outlook]) -> Outlook? {
  claim (result is none) == choices.is_empty()
  claim if result is some(best) {
    choices.has(best) and every other in choices { not other.is_roomier_than(best) }
  }

  var best = try choices.first()
  for choice in choices {
    if choice.is_roomier_than(best) { best = choice }
  }

  best
}

// For each section, how far every spot is from the way into its aisle.
pub type Directions { to_section: List<Distances> }
  claim @to_section.size == Section.all.size

pub fn Directions.new(layout: Layout) -> Directions {
  usable = layout.moves.map(move => usable_move(layout, move))
  Directions { to_section: Section.all.map(section => distances_to(section, usable)) }
}

// Nobody is sent into a dead end, or out to the road and in by another drive.
fn usable_move(layout: Layout, entry: Move?) -> Move? {
  move = try entry
  if move.from != road and move.to != road and layout.has_way_out(move.to) { move } else { none }
}

fn distances_to(section: Section, moves: [Move?]) -> Distances {
  way_in = moves
    .filter_map(move => move)
    .first_where(move => lanes[move.to] == section.aisle and lanes[move.from] is none)
  if way_in is some(move) { distances(moves, move.to) } else { [none; spot_count] }
}

pub fn Directions.distance(self, from: Spot, section: Section) -> Int? {
  @to_section[Int(section)][from]
}
