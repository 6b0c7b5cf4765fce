// The grid of poses and places. It's drawn from the crosses alone, so it can't hint at the answer.
import extra/data_table/cells { Cell }
import ../art/inks { chalk }
import ../rules/poses { Pose }
import ../rules/reasoning { Grid, Square }
import ./parts { PoseName }

// Tab stops at one square, and the arrows go on from there.
pub view PencilGrid(poses: [Pose], grid: Grid, ringed: [Square], on.press: Square) {
  var cursor = Cell { line: 0, column: 0 }

  fn move_cursor(event: KeyEvent) {
    if event.alt { return }
    move = cells.move_for(event.key, event.ctrl or event.meta, false) else return
    event.prevent_default()
    @cursor = @cursor.after(move, Cell { line: poses.size - 1, column: poses.size - 1 }, poses.size)
    Window.focus("square-{@cursor.line}-{@cursor.column}")
  }

  <Ruling poses={poses} role="grid" aria-label="Poses and places" on.keydown={move_cursor(event)}>
    view cell(at) {
      square = (poses[at.line], Int(at.column))
      <button
        id="square-{at.line}-{at.column}"
        class="plain"
        tabindex={if at == @cursor { 0 } else { -1 }}
        on.focus={@cursor = at}
        on.click={on.press(square)}
      >
        <Marking square={square} poses={poses} grid={grid} is_ringed={ringed.has(square)}/>
      </button>
    }
  </Ruling>
}

pub view PrintedGrid(poses: [Pose], grid: Grid, ringed: [Square]) {
  <Ruling poses={poses}>
    view cell(at) {
      square = (poses[at.line], Int(at.column))
      <Marking square={square} poses={poses} grid={grid} is_ringed={ringed.has(square)}/>
    }
  </Ruling>
}

view Ruling(poses: [Pose], cell: view(Cell), ...table) {
  <table class="ruling" style.--rows="{poses.size}" ...>
    <thead>
      <tr>
        <td></td>
        for column in 0..poses.size { <th scope="col"><span>"{column + 1}"</span></th> }
      </tr>
    </thead>
    <tbody>
      for line, pose in poses key pose {
        <tr>
          <th scope="row"><PoseName pose={pose}/></th>
          for column in 0..poses.size { <td>cell(Cell { line, column })</td> }
        </tr>
      }
    </tbody>
  </table>
}

view Marking(square: Square, poses: [Pose], grid: Grid, is_ringed: Bool) {
  (pose, place) = square
  is_crossed = not grid.is_open(pose, place)
  is_placed = not is_crossed
    and grid.is_only_place(pose, place, poses.size)
    and grid.is_only_pose(pose, place, poses)

  <span class="square" class.crossed={is_crossed} class.placed={is_placed}>
    <svg viewBox="-12 -12 24 24" aria-hidden="true">
      if is_crossed {
        <path class="cross" d="M-5.5 -5.5 Q0 -1 5.5 6 M5.5 -6 Q-1 0 -5.5 5.5"/>
      }
      if is_placed {
        <path class="chalk" fill={chalk(pose)} d="M0 -9 L9 0 L0 9 L-9 0Z"/>
      }
      if is_ringed {
        <path class="ring" d="M3 -9.5 C-13 -12 -13 10 0 10 C13 10 13 -10 -3 -8"/>
      }
    </svg>
    <span class="sr-only">
      "{pose.title} {place + 1}"
      if is_crossed { ", crossed out" }
      if is_placed { ", placed" }
      if is_ringed { ", ringed" }
    </span>
  </span>
}
