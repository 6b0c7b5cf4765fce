// Lays out the paperwork around the evidence, to suit the window.
import browser
import widgets/tabs
import ../rules/case { Case }
import ./focus
import ./leaves { Leaf, leaf_to_show }
import ./parts { Warning }
import ./shape
import ./signposts { Signposts }

// What the desk is given to draw, in the order of a narrow window.
type Part = papers | evidence | worksheet

fn label_of(leaf: Leaf, case: Case) -> Str {
  match leaf {
    :memo => if case.statements.is_empty() { "Memo" } else { "Statements" }
    :grid => "Worksheet"
    :pins => "Pins"
  }
}

// `worksheet` is told which of its leaves to show.
pub view Desk(
  case: Case,
  edit leaf: Leaf,
  broken_pins: Int,
  papers: view(),
  evidence: view(),
  worksheet: view(List<Leaf>),
) {
  // A task keeps this up with the window, so that it can find the focus before the layout changes.
  var has_tabs = shape.is_wide

  live parts: List<Part> = match (@has_tabs, @leaf) {
    (false, _) => [:papers, :evidence, :worksheet]
    (true, :memo) => [:papers, :evidence]
    (true, _) => [:worksheet, :evidence]
  }

  task change_the_layout {
    run while @has_tabs != shape.is_wide

    @has_tabs = shape.is_wide
    var focused = document.active_element else return

    // The tabs or the signposts are about to go, so the focus goes on to where they lead.
    if focused.closest("#leaves") is not none { return focus.move_to(@leaf.own_id) }
    if focused.get_attribute("data-leads-to") is some(id) {
      focus.move_to(id)
      focused = document.get_element_by_id(id) else panic("a signpost leads somewhere")
    }

    @leaf = leaf_to_show(focused, @leaf)
  }

  if @has_tabs {
    <div class="file">
      <tabs.Tabs
        id="leaves"
        class="leaves"
        aria-label="Your paperwork"
        items={Leaf.all}
        selected={@leaf}
        on.select={@leaf = value}
      >
        view label(tab) {
          {label_of(tab, case)}
          if tab == :pins and broken_pins > 0 { " " <Warning>"{broken_pins} broken"</Warning> }
        }
      </tabs.Tabs>
      <tabs.Panel id="leaves" class="leaf" tabindex="-1" aria-owns={@leaf.sheet_id}/>
    </div>
  } else {
    <Signposts papers={label_of(:memo, case)} broken_pins={broken_pins}/>
  }

  // Each part keeps its elements in both layouts, and so its focus, its caret and what's being
  // typed.
  for part in @parts key part {
    match part {
      :papers => papers()
      :evidence => evidence()
      :worksheet => worksheet(if @has_tabs { [@leaf] } else { [:grid, :pins] })
    }
  }
}
