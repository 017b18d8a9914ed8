// The news that's still to be read, in the order in which it was told.

// The space between two notices, in pixels. style.css has the same.
const gap = 8

pub data Notice { key id: Int, text: Text }

// The first `shown` of the queue are in sight, and the rest wait their turn.
pub type Notices {
  pub readonly queue: List<Notice> = [],
  pub readonly shown: Size = 0,
  told: Int = 0,
}
  claim @shown <= @queue.size

  // They keep their order, and none is there twice.
  claim every notice in @queue { notice.id < @told }
  claim every later in 0..@queue.size {
    every earlier in 0..later { @queue[earlier].id < @queue[later].id }
  }

pub fn Notices.new() -> Notices { Notices {} }

pub fn Notices.tell(edit self, text: Str) {
  // It goes to the back, and pushes out nothing.
  claim @queue == old @queue + [Notice { id: old @told, text }] and @shown == old @shown

  @queue.push(Notice { id: @told, text })
  @told += 1
}

pub fn Notices.take_down(edit self, id: Int) {
  // Only that one goes, and only if it was shown.
  claim every index in 0..old @shown {
    if (old @queue)[index].id == id {
      @queue == (old @queue)[..index] + (old @queue)[index + 1..] and @shown == old @shown - 1
    }
  }

  claim if (old @queue)[..old @shown].all(notice => notice.id != id) { identical(self, old self) }

  index = @queue[..@shown].find_where(notice => notice.id == id) else return
  _ = @queue.remove(index)
  @shown -= 1
}

spec fn height_of_stack(heights: [Size]) -> Int { heights.sum() + gap * (heights.size - 1) }

// Shows as many as fit in a space of this height, given each one's own.
pub fn Notices.fit(edit self, heights: [Size], room: Size) {
  require heights.size == @queue.size

  // The oldest never waits, so nor does any other for ever.
  claim @queue == old @queue and (@queue.is_empty() or @shown >= 1)
  claim @shown <= 1 or height_of_stack(heights[..@shown]) <= room
  claim @shown == @queue.size or height_of_stack(heights[..@shown + 1]) > room

  var left: Int = room
  for index, height in heights {
    if index > 0 and height > left {
      @shown = index
      return
    }

    left -= height + gap
  }

  @shown = heights.size
}

test "two notices need room for the gap between them, and the first shows in none" {
  var notices = Notices()
  for text in ["a", "b", "c"] { notices.tell(text) }
  for (room, shown) in [(0, 1), (117, 1), (118, 2), (136, 3)] {
    notices.fit([50, 60, 10], Size(room))
    expect notices.shown == shown
  }
}
