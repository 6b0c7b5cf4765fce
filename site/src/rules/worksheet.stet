// The assessor's own workings on a bill. Nothing here knows the answer.
import json { Json }
import ./links { Link }
import ./poses { Pose }
import ./reasoning { Grid, Square, squares }

// A finding that one pose came before another.
pub data Pin { first: Pose, second: Pose }

pub fn Pin.words(self) -> Text { "{@first.title} before {@second.title}" }

pub fn Pin.is_broken_by(self, order: [Pose]) -> Bool {
  claim if order.find(@first) is some(first) and order.find(@second) is some(second) {
    result == (second <= first)
  }

  not Link { first: @first, relation: :before, second: @second }.holds_in(order)
}

fn Pin.reversed(self) -> Pin { Pin { first: @second, second: @first } }

pub data Worksheet { grid: Grid = Grid {}, pins: Set<Pin> = Set() }

Worksheet is Json

// In the order of the poses, so that a pin that's put back goes where it was.
pub fn Worksheet.pins_among(self, poses: [Pose]) -> List<Pin> {
  poses.flat_map(first => poses.map(second => Pin { first, second })).filter(pin => @pins.has(pin))
}

pub fn Worksheet.count_broken_pins(self, poses: [Pose], order: [Pose]) -> Int {
  @pins_among(poses).count(pin => pin.is_broken_by(order))
}

pub type Change =
  | cross_out(List<Square>)
  | clear(Square)
  | place(Square)
  | pin(Pin)
  | unpin(Pin)
  | wipe

// What one change did, for Undo.
pub data Revision { before: Worksheet, after: Worksheet }

pub fn Worksheet.make(edit self, change: Change, poses: [Pose]) {
  claim every pose in poses {
    every place in 0..poses.size {
      @grid.is_open(pose, place) == match change {
        :cross_out(chosen) => old @grid.is_open(pose, place) and not chosen.has((pose, place))
        :clear(square) => old @grid.is_open(pose, place) or square == (pose, place)
        :place((row, column)) if pose == row or place == column => pose == row and place == column
        :wipe => true
        else => old @grid.is_open(pose, place)
      }
    }
  }

  claim every pin: Pin {
    @pins.has(pin) == match change {
      :pin(added) => pin == added or (old @pins.has(pin) and pin != added.reversed())
      :unpin(removed) => old @pins.has(pin) and pin != removed
      :wipe => false
      else => old @pins.has(pin)
    }
  }

  match change {
    :cross_out(chosen) => @grid.struck.extend(chosen)
    :clear(square) => @grid.struck.swap_remove(square)
    :place((pose, place)) => {
      @grid.struck.extend(squares(poses).filter(((row, column)) => row == pose or column == place))
      @grid.struck.swap_remove((pose, place))
    }
    :pin(pin) => {
      @pins.swap_remove(pin.reversed())
      @pins.add(pin)
    }
    :unpin(pin) => @pins.swap_remove(pin)
    :wipe => self = Worksheet {}
  }
}

// Another tab may have changed the worksheet since the revision, and its changes are kept.
pub fn Worksheet.take_back(edit self, revision: Revision) {
  spec was = revision.before
  spec left = revision.after
  claim every square: Square {
    @grid.struck.has(square)
      == if old @grid.struck.has(square) == left.grid.struck.has(square) {
        was.grid.struck.has(square)
      } else {
        old @grid.struck.has(square)
      }
  }

  claim every pin: Pin {
    @pins.has(pin)
      == if (old self).agrees_on(pin, left) { was.pins.has(pin) } else { old @pins.has(pin) }
  }

  Revision { before, after } = revision
  @grid.struck.remove_all(after.grid.struck.difference(before.grid.struck))
  @grid.struck.add_all(before.grid.struck.difference(after.grid.struck))

  theirs = @pins.filter(pin => not @agrees_on(pin, after))
  @pins = theirs.union(before.pins.filter(pin => @agrees_on(pin, after)))
}

// Whether the two say the same of the pin's poses, either way round.
fn Worksheet.agrees_on(self, pin: Pin, other: Worksheet) -> Bool {
  @pins.has(pin) == other.pins.has(pin)
    and @pins.has(pin.reversed()) == other.pins.has(pin.reversed())
}
