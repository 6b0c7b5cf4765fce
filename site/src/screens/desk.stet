// Lays out the paperwork around the evidence, to suit the window.
import browser
import widgets/tabs
import ../rules/case { Case }
import ./focus
import ./parts { Warning }
import ./shape
import ./signposts { Signposts }

// In a wide window these share a column, and one of them is on top. Each one's name is its id.
pub type Leaf = papers | worksheet | pins

type Part = papers | evidence | worksheet

fn Leaf.label(self, case: Case) -> Str {
  match self {
    :papers => if case.statements.is_empty() { "Memo" } else { "Statements" }
    :worksheet => "Worksheet"
    :pins => "Pins"
  }
}

// `worksheet` is told which of its leaves to show.
pub view Desk(
  case: Case,
  edit leaf: Leaf,
  broken_pins: Int,
  papers: view(),
  evidence: view(),
  worksheet: view(List<Leaf>),
) {
  // This follows by a task, so that the focus can be found before the layout changes.
  var is_wide = shape.is_wide

  live parts: List<Part> = match (@is_wide, @leaf) {
    (false, _) => [:papers, :evidence, :worksheet]
    (true, :papers) => [:papers, :evidence]
    (true, _) => [:worksheet, :evidence]
  }

  task follow_the_window {
    run while @is_wide != shape.is_wide

    @is_wide = shape.is_wide
    var focused = document.active_element else return

    // The tabs or the signposts are about to go, so the focus goes on to where they lead.
    if focused.closest("#leaves") is not none { return focus.move_to(@leaf.name) }
    if focused.get_attribute("data-leads-to") is some(id) {
      focus.move_to(id)
      focused = document.get_element_by_id(id) else panic("a signpost leads somewhere")
    }

    @leaf = leaf_to_show(focused, @leaf)
  }

  if @is_wide {
    <div class="file">
      <tabs.Tabs
        id="leaves"
        class="leaves"
        aria-label="Your paperwork"
        items={Leaf.all}
        selected={@leaf}
        on.select={@leaf = value}
      >
        view label(tab) {
          {tab.label(case)}
          if tab == :pins and broken_pins > 0 { " " <Warning>"{broken_pins} broken"</Warning> }
        }
      </tabs.Tabs>
      <tabs.Panel id="leaves" class="leaf" tabindex="-1" aria-owns={@parts[0].name}/>
    </div>
  } else {
    <Signposts papers={Leaf.papers.label(case)} broken_pins={broken_pins}/>
  }

  // Each part keeps its elements in both layouts, and so its focus, its caret and what's being
  // typed.
  for part in @parts key part {
    match part {
      :papers => papers()
      :evidence => evidence()
      :worksheet => worksheet(if @is_wide { [@leaf] } else { [:worksheet, :pins] })
    }
  }
}

// The leaf that has to be on top for this element to show. Undo and Wipe are on two of them.
fn leaf_to_show(element: Element, on_top: Leaf) -> Leaf {
  if on_top == :pins and element.matches("#worksheet > header > button") { return :pins }
  holder = element.closest("#papers, #worksheet, #pins") else return on_top
  Leaf.from_name(holder.id) else panic("each of those is a leaf")
}
