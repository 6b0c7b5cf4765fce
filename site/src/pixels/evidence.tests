// test/evidence-pixels.sh runs this file.
import test_tabs { browser_only, css }
import ../screens/reading { read_legend }
import ./marks { expect_man_painted, expect_swatch_painted, open_each_sample }
import ./pictures { Screenshots, photograph, picture_of }

with test_tabs
with Screenshots = process("../../../host/screenshots.mjs")

test "each mark of the evidence can be seen, in the color of its card or its shade" {
  browser_only()
  set_time_limit(120s)
  tab = open_each_sample()
  legend = read_legend(tab)
  for panel in tab.texts(css(".glass [role=tab]")) {
    tab.click(panel)
    photograph(tab, "evidence")
    expect_swatch_painted(tab, legend, ".glass .swatch", panel)
    expect_man_painted(tab, legend, ".claimant", panel)
  }

  for index, shade in legend.shades {
    expect picture_of(tab, ".scorch-chart li:nth-child({index + 1})").percent_in(shade) >= 50
  }

  for index, chalk in legend.chalks {
    expect picture_of(tab, ".cards li:nth-child({index + 1})").percent_in(chalk) >= 2
  }
}
