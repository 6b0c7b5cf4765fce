// Lays out the paperwork around the evidence, to suit the window.
import widgets/tabs
import ../rules/case { Case }
import ./parts { Warning }
import ./signposts { Signposts }

// In a wide window these share a column, and one of them is on top.
pub type Leaf = papers | worksheet | pins

fn Leaf.label(self, case: Case) -> Str {
  match self {
    :papers => if case.statements.is_empty() { "Memo" } else { "Statements" }
    :worksheet => "Worksheet"
    :pins => "Pins"
  }
}

// The style sheets change the layout at the same width.
fn has_three_columns() -> Bool { not Window.matches_media("(max-width: 62rem)") }

// `worksheet` is told which of its leaves to show.
pub view Desk(
  case: Case,
  edit leaf: Leaf,
  broken_pins: Int,
  papers: view(),
  evidence: view(),
  worksheet: view(List<Leaf>),
) {
  var is_wide = has_three_columns()

  task follow_the_window {
    loop {
      await Window.wait_for(["resize"])
      @is_wide = has_three_columns()
    }
  }

  if @is_wide {
    <div class="file">
      <tabs.Tabs
        id="leaves"
        class="leaves"
        aria-label="Your paperwork"
        items={Leaf.all}
        selected={@leaf}
        on.select={@leaf = value}
      >
        view label(tab) {
          {tab.label(case)}
          if tab == :pins and broken_pins > 0 { " " <Warning>"{broken_pins} broken"</Warning> }
        }
      </tabs.Tabs>
      <tabs.Panel id="leaves" class="leaf" tabindex="-1">
        if @leaf == :papers { papers() } else { worksheet([@leaf]) }
      </tabs.Panel>
    </div>
  } else {
    <Signposts papers={Leaf.papers.label(case)} broken_pins={broken_pins}/>
    papers()
  }
  evidence()
  if not @is_wide { worksheet([:worksheet, :pins]) }
}
