// The help screen.
import extra/term_ui as ui
import extra/tui { Run, Style }
import ./floors { Kind }
import ./keys
import ./floor_view { Mark }

const bold = Style { bold: true }

const commands: List<(Text, Text)> = [
  ("arrows, hjkl", "move. Home, End, PgUp and PgDn move by ten"),
  ("⇧arrows, HJKL", "paint an arrow, and follow it"),
  ("1, 2, 0", "use the one-way pen, the two-way pen, the eraser"),
  ("t, m, a", "add or remove: turning spot, empty only \{·}, narrow ]·["),
  ("v", "start or end a block. Keys then apply to all of it"),
  ("d, i", "copy the block or the cell, paste it at the cursor"),
  ("x, z, y", "clear the cell, undo, redo"),
  ("n, N", "go to the next finding, the previous one"),
  ("r", "play the route of the shelf under the cursor"),
  ("o, g", "zoom out or in, resize the floor"),
  ("e, q", "export the moves, quit. The map is saved as you go"),
]

pub fn show() {
  ui.dialog("help", "Help (any key closes it)", width: :at_most(78), gap: 1, () => {
    ui.column(() => {
      for (key, meaning) in commands {
        ui.styled_text([Run { text: key.pad_end(15), style: bold }, Run { text: meaning }])
      }
    })

    ui.column(() => {
      for kinds in Kind.all.chunks(4) { stamp_legend(kinds) }
    })

    ui.styled_text(Mark.all.flat_map(mark => [
      Run { text: mark.sign, style: mark.style() },
      Run { text: " {mark.meaning}   " },
    ]))
    ui.text(
      "Robots drive forward only. A loaded one turns only on a turning spot (·) with no wall, narrow cell or other shelf beside it, and never enters an empty-only or narrow cell. A shelf needs arrows in and out."
    )
  })
}

fn stamp_legend(kinds: [Kind]) {
  ui.styled_text(kinds.flat_map(kind => [
    Run { text: "{keys.stamp_key(kind)}", style: bold },
    Run { text: " {kind.title}".pad_end(16), style: floor_view.kind_style(kind) },
  ]))
}
