import ../land/valley { Valley }
import ../rules/meeting { Dice }
import ../rules/notebook { Notebook }
import ./world { World }

test "on the screen, someone who walks east and keeps left is above the middle of the walkway" {
  west = trails.ledges.min_by(ledge => ledge.at.y)?.spot else panic("there are ledges")
  east = west + 1
  expect places[east].at.x > places[west].at.x + 0.9

  walker = Hiker { id: 0, role: :local, notebook: Notebook.from_home(:left) }
  var meeting =
    Meeting((walker, west), (Hiker { ..walker, id: 1 }, east), 0, Dice { first: 0, second: 0 })
  for _ in 0..3 { meeting.advance(100, Dice { first: 0, second: 0 }) }
  [eastbound, westbound] = of_meeting(meeting) else panic("a meeting has two hikers")
  expect eastbound.facing.x > 0.9 and eastbound.at.y < places[west].at.y - 0.3
  expect westbound.facing.x < -0.9 and westbound.at.y > places[east].at.y + 0.3
}

// The rules are proved on a straight walkway. This covers the map's bends and junctions.
test "on the real map, no two hikers ever touch, and nobody jumps" {
  set_time_limit(120s)
  var world = World(4), last_seen = Map<Int, Vec2>()
  for crossing in 0..trails.crossings.size { world.toggle_bridge(crossing) }
  tick = each(17, 50)
  for _ in 0..6000 {
    for valley in Valley.all { world.send_tour(valley, :left) }
    world.run(tick)
    everyone = of_crowd(world.crowd)
    for index, pose in everyone {
      expect everyone[..index].all(other => (other.at - pose.at).length() > 0.56)
      expect ((last_seen.get(pose.hiker.id) else pose.at) - pose.at).length() < 0.15
      last_seen[pose.hiker.id] = pose.at
    }
  }
}
