// The state of the workshop.
import storage
import ./acoustics/beam { Clap }
import ./acoustics/vector { Vector }
import ./game
import ./workshop/layout { Layout, Plan, layout_or_start, starting_plan }

live saved = storage.slot("workshop", starting_plan, on.outside_change: follow_other_tab())

pub var layout: Layout = layout_or_start(@saved.value)

fn follow_other_tab() {
  @layout = layout_or_start(@saved.value)
  if game.is_workshop { game.drop_attempt() }
}

fn keep(take next: Layout) {
  @saved.set(next.plan)
  @layout = next
  game.drop_attempt()
}

// The game has already found them room.
pub fn place_people(stance: Clap, friend: Vector?) {
  keep(Layout(Plan { ..@layout.plan, stance, friend }) catch e { panic("{e.reason}") })
}
