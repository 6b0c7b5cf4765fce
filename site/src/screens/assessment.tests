import test_tabs { css, open_tab }
import ./helpers { arrange, open_with_theory, perform }

with test_tabs

test "the clerk shows a flaw, is paid once for it, and is quiet when it's mended" {
  tab = open_tab("/?bill=1")
  tab.click("Ask the clerk")
  tab.click("Ask the clerk")
  expect tab.has_text(css(".clerk"), "So the Flamingo came before the Archer.")
  expect tab.texts(css("[aria-selected=true]")) == ["left cuff"]

  arrange(tab, ["Flamingo", "Teapot"])
  expect tab.count(css(".clerk")) == 0
  perform(tab)
  expect tab.texts(css(".tally")) == ["0 wrong theories and 1 word from the clerk."]
}

test "the clerk quotes a witness, and never looks under the waistcoat" {
  tab = open_with_theory(11, [:owl, :teapot, :bat, :concertina, :pretzel, :limbo, :flamingo])
  tab.click("Ask the clerk")
  expect tab.has_text(css(".clerk"), "The knife-thrower was quite clear.")
}

test "the clerk withdraws his approval when the theory is spoiled" {
  tab = open_with_theory(1, [:flamingo, :teapot, :archer])
  tab.click("Ask the clerk")
  expect tab.has_text(css(".clerk"), "I can find nothing against it.")
  arrange(tab, ["Archer"])
  expect tab.count(css(".clerk")) == 0
}
